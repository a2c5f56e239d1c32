// Compares the whole command with the model. The tests of its separate rules are in tests/.
import sim
import tasks
import server/scenarios { CommandResult, read_file, run_command, start_command, write_file }
import ./model
import ./samples
import ./tests/helpers {
  any_options_for, night, night_markers, night_options, old_table, result_of, with_tool,
}

type Source = file | standard_input | slow_pipe | growing_file

// Runs the tool to its end. The last two sources deliver the capture a few bytes at a time.
fn run_on(source: Source, options: Str, capture: [u8]) -> CommandResult {
  step = 1 + Sim.below(20)
  match source {
    :file => {
      write_file("any.log", capture)
      run_command("{options} any.log")
    }
    :standard_input => run_command(options, input: capture)
    :slow_pipe => {
      process = start_command(options)
      for chunk in capture.chunks(step) {
        process.type_bytes(chunk)
        _ = tasks.sleep(10ms)
      }

      process.close_input()
      result_of(process)
    }
    :growing_file => {
      write_file("any.log", "")
      process = start_command("{options} -f any.log")
      for size in 0..=capture.size by step {
        write_file("any.log", capture[..size])
        _ = tasks.sleep(250ms)
      }

      write_file("any.log", capture)
      process.signal(sim.one_of([:int, :term, :hup]))
      result_of(process)
    }
  }
}

test "any options and any capture print the model's table" (source: Source, size: u8)
    with scenarios {
  with_tool(() => {
    markers = samples.any_markers()
    times = sim.one_of(["", "", "-t", "--times"])
    save = each("", "--save table.txt")
    options = "{any_options_for(markers)} {times} {save}"
    capture = samples.any_capture(size % 30)
    trace((options, capture))
    write_file("table.txt", old_table)
    expected = model.output(markers, capture, has_times_option: times != "")
    expect run_on(source, options, capture) == CommandResult { stdout: expected }
    expect read_file("table.txt") == if save == "" { old_table } else { expected }

    // Whatever was saved is known for a table by the next run.
    expect run_command("-b U-Boot {save}").exit_code == 0
  })
}

test "line noise anywhere in a capture gives the model's table" (noise: List<(u8, u8)>)
    with scenarios {
  with_tool(() => {
    var capture = copy night.bytes
    for (at, byte) in noise { capture[Int(at) % capture.size] = byte }
    expect run_command(night_options, input: capture)
      == CommandResult { stdout: model.output(night_markers, capture) }
  })
}

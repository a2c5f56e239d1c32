// These tests run the real main on a simulated machine.
import io
import sim
import tasks
import unix
import server/scenarios {
  becomes_true, CommandResult, read_file, run_command, start_command, write_file,
}
import ./markers { Marker }
import ./model
import ./samples
import ./tests/helpers {
  any_options_for, closed_output, kernel_options, night, night_markers, night_options, night_table,
  old_table, refusal, result_of, with_disk_failing_after, with_tool,
}

fn not_a_table(path: Str) -> CommandResult {
  refusal("--save \"{path}\": it isn't a table, so it was left as it is")
}

test "a table that can't be written is reported" with scenarios {
  with_tool(() => {
    process = start_command("{night_options} night.log")
    process.close_output()
    expect process.wait_for_exit(1m) == 3
  })
}

test "following stops as soon as a row can't be written" with scenarios {
  with_tool(() => {
    process = start_command("{night_options} -f night.log")
    _ = tasks.sleep(2s)
    process.close_output()
    write_file("night.log", "{night}U-Boot")
    expect process.wait_for_exit(1s) == 3
    expect process.stderr()
      == "bootsplit: the table is incomplete: \"standard output\": it's closed\n"
  })
}

type Source = file | standard_input | slow_pipe | growing_file

// Runs the tool to its end. The last two sources deliver the capture a few bytes at a time.
fn run_on(source: Source, options: Str, capture: [u8]) -> CommandResult {
  step = 1 + Sim.below(20)
  match source {
    :file => {
      write_file("any.log", capture)
      run_command("{options} any.log")
    }
    :standard_input => run_command(options, input: capture)
    :slow_pipe => {
      process = start_command(options)
      for chunk in capture.chunks(step) {
        process.type_bytes(chunk)
        _ = tasks.sleep(10ms)
      }

      process.close_input()
      result_of(process)
    }
    :growing_file => {
      write_file("any.log", "")
      process = start_command("{options} -f any.log")
      for size in 0..=capture.size by step {
        write_file("any.log", capture[..size])
        _ = tasks.sleep(250ms)
      }

      write_file("any.log", capture)
      process.signal(sim.one_of([:int, :term, :hup]))
      result_of(process)
    }
  }
}

test "any options and any capture print the model's table" (source: Source, size: u8)
    with scenarios {
  with_tool(() => {
    markers = samples.any_markers()
    times = sim.one_of(["", "", "-t", "--times"])
    save = each("", "--save table.txt")
    options = "{any_options_for(markers)} {times} {save}"
    capture = samples.any_capture(size % 30)
    trace((options, capture))
    write_file("table.txt", old_table)
    expected = model.output(markers, capture, has_times_option: times != "")
    expect run_on(source, options, capture) == CommandResult { stdout: expected }
    expect read_file("table.txt") == if save == "" { old_table } else { expected }

    // Whatever was saved is known for a table by the next run.
    expect run_command("-b U-Boot {save}").exit_code == 0
  })
}

test "line noise anywhere in a capture gives the model's table" (noise: List<(u8, u8)>)
    with scenarios {
  with_tool(() => {
    var capture = copy night.bytes
    for (at, byte) in noise { capture[Int(at) % capture.size] = byte }
    expect run_command(night_options, input: capture)
      == CommandResult { stdout: model.output(night_markers, capture) }
  })
}

test "--save leaves the whole output in a file" with scenarios {
  with_tool(() => {
    options = "{kernel_options} -s init --save table.txt night.log"
    capture = """
      U-Boot
      [    0.000000] Linux
      [    4.250000] init
      login:
      U-Boot
      [    0.000000] Linux
      [    1.300000] Kernel panic
      U-Boot
      Kernel pa
      """
    expected = """
      ATTEMPT       START         END       ELAPSED          TOOK  OUTCOME             SEEN
            1           0          55     4.250000s     4.250000s  ready               banner "U-Boot", stage "init" at 43, ready "login:" at 48
            2          55         111     1.300000s     1.300000s  panicked            banner "U-Boot", panic "Kernel panic" at 98
            3         111         127             -             -  still running       banner "U-Boot"

      3 attempts in 127 bytes: 1 ready, 1 panicked, 0 reset before ready, 1 still running
      pending: panic "Kernel panic" at 118, cut off after 9 of its 12 bytes

       REACHED  PANICKED     RESET   RUNNING       FASTEST          MEAN       SLOWEST        IN  STEP
             3         1         0         1             -             -             -         -  banner
             1         0         0         0     4.250000s     4.250000s     4.250000s         1  stage "init"
             1         0         0         0     4.250000s     4.250000s     4.250000s         1  ready

      """
    write_file("night.log", capture)
    expect run_command(options) == CommandResult { stdout: expected }
    expect read_file("table.txt") == expected

    read_back = """
      ATTEMPT       START         END       ELAPSED  OUTCOME             SEEN
            1           0         604             -  ready               banner "ATTEMPT", ready "pending:" at 532
            2         604        1002             -  still running       banner "REACHED"

      2 attempts in 1,002 bytes: 1 ready, 0 panicked, 0 reset before ready, 1 still running

      """
    expect run_command("-b ATTEMPT -b REACHED -r pending: table.txt")
      == CommandResult { stdout: read_back }
  })
}

test "last night's table is replaced, but not by a run that's refused" with scenarios {
  with_tool(() => {
    write_file("table.txt", old_table)
    expected = "0 attempts in 9 bytes: no banner was found\n"
    expect run_command("-b U-Boot --save table.txt", input: "no boots\n")
      == CommandResult { stdout: expected }
    expect read_file("table.txt") == expected

    (mistake, message) = each(
      ("missing.log", "missing.log"),
      ("-f missing.log", "missing.log"),
      ("logs", "it's a folder"),
      ("-f logs", "it's a folder"),
      ("-p U-Boot", "also"),
      ("--tims", "unknown option"),
      ("--follow", "needs a FILE"),
    )

    for path in ["table.txt", "new.txt"] {
      result = run_command("-b U-Boot --save {path} {mistake}", input: "U-Boot\n")
      expect result.exit_code == 2 and result.stdout == "" and result.stderr.contains(message)
    }

    expect read_file("table.txt") == expected and read_file("new.txt") is none

    read_back = """
      ATTEMPT       START         END       ELAPSED  OUTCOME             SEEN
            1           0          43             -  ready               banner "0 attempts", ready "no banner" at 23

      1 attempt in 43 bytes: 1 ready, 0 panicked, 0 reset before ready, 0 still running

      """
    expect run_command("-b '0 attempts' -p 'last night' -r 'no banner' table.txt")
      == CommandResult { stdout: read_back }
  })
}

test "a PATH that can't be opened ends the run before the capture's first byte" with scenarios {
  with_tool(() => {
    (path, reason) =
      each(("nowhere/table.txt", "no such file or folder"), ("logs", "it's a folder"))
    process = start_command("-b U-Boot --save {path} {each("night.log", "-f night.log", "-")}")
    expect result_of(process) == CommandResult {
      exit_code: 3,
      stderr: "bootsplit: the table can't be saved: \"{path}\": {reason}\n",
    }
  })
}

test "the table isn't saved over the capture" with scenarios {
  with_tool(() => {
    path = each("night.log", "./night.log", "logs/../night.log")
    expect run_command("{night_options} --save {path} {each("", "--follow")} night.log")
      == refusal("--save \"{path}\": it's the same file as the capture")
    expect read_file("night.log") == night
  })
}

test "a device that's the capture is refused as PATH" with scenarios {
  with_tool(() => {
    write_file("/dev/ttyS0", night)
    device = each("/dev/null", "/dev/ttyS0")
    expect run_command("-b U-Boot --save {device} {each("", "--follow")} {device}")
      == refusal("--save \"{device}\": it's the same file as the capture")
    expect read_file("/dev/ttyS0") == night
  })
}

test "a capture that's named as PATH by mistake isn't emptied" with scenarios {
  with_tool(() => {
    capture = "U-Boot\nlogin:\nU-Boot\nKernel panic\n"
    expected = """
      ATTEMPT       START         END       ELAPSED  OUTCOME             SEEN
            1           0          14             -  ready               banner "U-Boot", ready "login:" at 7
            2          14          34             -  panicked            banner "U-Boot", panic "Kernel panic" at 21

      2 attempts in 34 bytes: 1 ready, 1 panicked, 0 reset before ready, 0 still running

      """
    write_file("night.log", capture)
    expect run_command("{kernel_options} --save night.log") == not_a_table("night.log")
    expect run_command("{kernel_options} night.log") == CommandResult { stdout: expected }

    // This one is piped in too, as by `cat`.
    soak = "ATTEMPT 1 of 500\n{capture}"
    write_file("soak.log", soak)
    expect run_command("{kernel_options} --save soak.log", input: soak) == not_a_table("soak.log")
    expect read_file("soak.log") == soak

    // Either kind of table is replaced.
    no_boots = "0 attempts in 9 bytes: no banner was found\n"
    write_file("table.txt", expected)
    for (input, output) in [("no boots\n", no_boots[..]), (capture, expected)] {
      expect run_command("{kernel_options} --save table.txt", input: input)
        == CommandResult { stdout: output }
      expect read_file("table.txt") == output
    }
  })
}

test "a file that only mentions a table is left as it is" with scenarios {
  with_tool(() => {
    write_file("table.txt", "OLD TABLE\n{"a row from last night\n".repeat(20)}")
    expect run_command("-b U-Boot --save table.txt", input: "no boots\n")
      == not_a_table("table.txt")
    expect run_command("-b '0 attempts' -p 'last night' -r 'no banner' table.txt")
      == CommandResult { stdout: "0 attempts in 450 bytes: no banner was found\n" }
  })
}

test "PATH has to be empty or have all of a table's beginning" with scenarios {
  with_tool(() => {
    beginning = each("ATTEMPT       START", "0 attempts in ")
    size = each(0..=beginning.size)
    had = "{beginning[..size]}{each("", "\n{night_table}")}"
    write_file("table.txt", had)
    result = run_command("{night_options} --save table.txt night.log")
    if had.is_empty() or size == beginning.size {
      expect result == CommandResult { stdout: night_table }
      expect read_file("table.txt") == night_table
    } else {
      expect result == not_a_table("table.txt")
      expect read_file("table.txt") == had
    }
  })
}

test "whichever call to the disk fails, a PATH that isn't a table is left as it is" with scenarios {
  with_tool(() => {
    write_file("other.log", night)
    var exit_codes = Set<Int>()
    for calls in 0..15 {
      result = with_disk_failing_after(
        calls,
        () => run_command("{night_options} --save other.log night.log"),
      )
      _ = exit_codes.add(result.exit_code)
      expect (result.exit_code == 3) == result.stderr.contains(`can't be saved: "other.log"`)
      expect result.stdout == "" and read_file("other.log") == night
    }

    expect exit_codes == Set.of([2, 3])
  })
}

test "the saved table keeps up through the night, and a signal finishes it" with scenarios {
  with_tool(() => {
    write_file("table.txt", old_table)
    write_file("live.log", "")
    (signal, signal_code) = each((unix.SignalKind.int, 130), (:term, 143), (:hup, 129))
    (source, exit_code) = each(("-", signal_code), ("-f live.log", 0))
    process = start_command("{night_options} -s init --save table.txt {source}")
    expect becomes_true(1s, () => read_file("table.txt") == "")

    process.type_text(night)
    write_file("live.log", night)
    expect becomes_true(1s, () => process.stdout().contains("reset before ready"))
    expect read_file("table.txt") == process.stdout()

    process.signal(signal)
    expect process.wait_for_exit(1s) == exit_code
    expected = model.output(night_markers + [Marker { kind: :stage, text: "init" }], night)
    expect process.stdout() == expected and read_file("table.txt") == expected
  })
}

test "a capture that's cut finishes the saved table, without the message" with scenarios {
  with_tool(() => {
    process = start_command("{night_options} --save table.txt -f night.log")
    _ = tasks.sleep(2s)
    write_file("night.log", "")
    expect result_of(process) == CommandResult {
      ..refusal(`"night.log": it was cut or rewritten while it was being read`),
      stdout: night_table,
    }

    expect read_file("table.txt") == night_table
  })
}

// As when the terminal is closed on a run that's following a file.
test "the table's end is saved even if it can't be printed" with scenarios {
  with_tool(() => {
    process = start_command("{night_options} --save table.txt -f night.log")
    _ = tasks.sleep(2s)
    process.close_output()
    process.signal(:hup)
    expect process.wait_for_exit(1s) == 129
    expect read_file("table.txt") == night_table
  })
}

test "closing the window just after a boot doesn't cost the saved table its end" with scenarios {
  with_tool(() => {
    process = start_command("{night_options} -t --save table.txt -f night.log")
    _ = tasks.sleep(2s)
    capture = "{night}U-Boot{" ".repeat(32)}"
    write_file("night.log", capture)
    process.close_output()
    process.signal(:hup)
    expect process.wait_for_exit(1s) == 129
    expect read_file("table.txt") == model.output(night_markers, capture, has_times_option: true)
    expect process.stderr() == closed_output
  })
}

// How the reading ends, and what's said of that.
table Ending  | source: Str   | message: Str {
  input_ends  | "-"           | ""
  interrupted | "-"           | "interrupted before the capture ended"
  stopped     | "-f live.log" | ""
  cut         | "-f live.log" | `"live.log": it was cut or rewritten while it was being read`
  replaced    | "-f live.log" | `"live.log": it was replaced while it was being followed`
}

// What happens to PATH at the same moment, and what's said of that.
table Mishap | message: Str {
  nothing    | ""
  removed    | `"table.txt": it was changed while the table was being saved`
  full       | `the table is incomplete: "table.txt": the disk is full`
}

// Returns the run's result and PATH. Its output is closed before that piece, or else after them
// all.
fn run_in_pieces(
  pieces: [Text],
  close_at: Int?,
  ending: Ending,
  mishap: Mishap,
) -> (CommandResult, Text?) {
  scenarios.main_host().set_disk_fault(:ok)
  write_file("table.txt", old_table)
  write_file("live.log", "")
  process = start_command("{night_options} -t --save table.txt {ending.source}")
  for i, piece in pieces {
    if close_at == i { process.close_output() }
    process.type_text(piece)
    write_file("live.log", pieces[..=i].join(""))
    _ = tasks.sleep(1s)
  }

  if close_at == pieces.size { process.close_output() }
  if mishap is :removed { io.remove("table.txt") }
  match ending {
    :input_ends => process.close_input()
    :interrupted | :stopped => process.signal(:hup)
    :cut => write_file("live.log", "")
    :replaced => io.save("live.log", "", durable: false)
  }

  if mishap is :full { scenarios.main_host().set_disk_fault(:full) }
  (result_of(process), read_file("table.txt"))
}

test "whenever standard output fails, PATH ends up as if it hadn't, and every error is reported" (
  ending: Ending,
  mishap: Mishap,
) with scenarios {
  with_tool(() => {
    pieces = List.filled_by(1 + Sim.below(4), _ => Text(night[..1 + Sim.below(night.size)]))
    (usual, usual_table) = run_in_pieces(pieces, none, ending, mishap)
    (result, saved) = run_in_pieces(pieces, Sim.below(pieces.size + 1), ending, mishap)
    expect saved == usual_table
    expect usual.stdout.starts_with(result.stdout)
    if result.stdout == usual.stdout {
      expect result == usual  // The disk was full before there was any more to print.
    } else {
      others = [ending.message, mishap.message].filter(message => message != "")
      expect result.stderr == closed_output + others.map(other => "bootsplit: {other}\n").join("")
      expect result.exit_code == if ending is :interrupted | :stopped { 129 } else { 3 }
    }
  })
}

test "a full disk stops the run, and what wasn't saved isn't printed" with scenarios {
  with_tool(() => {
    process = start_command("{night_options} --save table.txt -f night.log")
    _ = tasks.sleep(2s)
    rows = process.stdout()
    is_at_end = each(false, true)
    if not is_at_end { write_file("night.log", "{night}U-Boot") }
    scenarios.main_host().edit_disk(disk => { disk.free_bytes = 10 })
    if is_at_end { process.signal(:int) }
    expect result_of(process) == CommandResult {
      exit_code: if is_at_end { 130 } else { 3 },
      stdout: rows,
      stderr: "bootsplit: the table is incomplete: \"table.txt\": the disk is full\n",
    }
  })
}

test "whichever call to the disk fails, all that's printed is saved, or the run says so"
    with scenarios {
  with_tool(() => {
    var exit_codes = Set<Int>()
    for calls in 0..30 {
      result = with_disk_failing_after(
        calls,
        () => run_command("{night_options} --save table{calls}.txt night.log"),
      )
      saved = read_file("table{calls}.txt") else ""
      _ = exit_codes.add(result.exit_code)
      expect (result.exit_code == 3) == result.stderr.contains("table{calls}.txt")
      expect saved.starts_with(result.stdout)
      if result.exit_code != 3 { expect saved == result.stdout }
      if result.exit_code == 0 { expect saved == night_table }
    }

    expect exit_codes == Set.of([0, 2, 3])
  })
}

test "a run whose saved table was taken over by another run doesn't succeed" with scenarios {
  with_tool(() => {
    first = start_command("{night_options} --save table.txt")
    first.type_text(night)
    _ = tasks.sleep(2s)
    second = run_command("{night_options} --times --save table.txt night.log")
    expect second.exit_code == 0 and read_file("table.txt") == second.stdout

    first.close_input()
    expect result_of(first) == CommandResult {
      exit_code: 3,
      stdout: night_table,
      stderr: "bootsplit: \"table.txt\": it was changed while the table was being saved\n",
    }
  })
}

test "an empty capture's table is saved in an empty PATH" with scenarios {
  with_tool(() => {
    write_file("table.txt", "")
    write_file("empty.log", "")
    expected = "0 attempts in 0 bytes: no banner was found\n"
    expect run_command("-b U-Boot -t --save table.txt empty.log")
      == CommandResult { stdout: expected }
    expect read_file("table.txt") == expected
  })
}

test "a write that stops the run is reported in place of the capture's error" with scenarios {
  with_tool(() => {
    is_saved = each(false, true)
    save = if is_saved { "--save table.txt" } else { "" }
    process = start_command("{night_options} {save} -f night.log")
    _ = tasks.sleep(2s)
    write_file("night.log", "")
    if is_saved { scenarios.main_host().set_disk_fault(:full) } else { process.close_output() }
    expect process.wait_for_exit(1s) == 3
    expect process.stderr()
      == if is_saved { "bootsplit: {Mishap.full.message}\n" } else { closed_output }
  })
}

test "standard output only has to be looked at for a regular file or a PATH" with scenarios {
  with_tool(() => {
    scenarios.main_host().edit_disk(disk => { disk.denied = ["/dev/stdout"] })
    expect run_command(night_options, input: night) == CommandResult { stdout: night_table }
    expect run_command("{night_options} {each("night.log", "--save table.txt")}", input: night)
      == refusal(`"/dev/stdout": access is denied`)
    expect read_file("table.txt") is none
  })
}

// What happens when standard output fails, with --save and without, and which errors are reported.
import io
import sim
import tasks
import server/scenarios { CommandResult, read_file, start_command, write_file }
import ../model
import ./helpers {
  closed_output, night, night_markers, night_options, night_table, old_table, result_of, with_tool,
}

with scenarios

// How the reading ends, and what's said of that.
table Ending  | source: Str   | message: Str {
  input_ends  | "-"           | ""
  interrupted | "-"           | "interrupted before the capture ended"
  stopped     | "-f live.log" | ""
  cut         | "-f live.log" | `"live.log": it was cut or rewritten while it was being read`
  replaced    | "-f live.log" | `"live.log": it was replaced while it was being followed`
}

// What happens to PATH at the same moment, and what's said of that.
table Mishap | message: Str {
  nothing    | ""
  removed    | `"table.txt": it was changed while the table was being saved`
  full       | `the table is incomplete: "table.txt": the disk is full`
}

// Returns the run's result and PATH. Its output is closed before that piece, or else after them
// all.
fn run_in_pieces(
  pieces: [Text],
  close_at: Int?,
  ending: Ending,
  mishap: Mishap,
) -> (CommandResult, Text?) {
  scenarios.main_host().set_disk_fault(:ok)
  write_file("table.txt", old_table)
  write_file("live.log", "")
  process = start_command("{night_options} -t --save table.txt {ending.source}")
  for i, piece in pieces {
    if close_at == i { process.close_output() }
    process.type_text(piece)
    write_file("live.log", pieces[..=i].join(""))
    _ = tasks.sleep(1s)
  }

  if close_at == pieces.size { process.close_output() }
  if mishap is :removed { io.remove("table.txt") }
  match ending {
    :input_ends => process.close_input()
    :interrupted | :stopped => process.signal(:hup)
    :cut => write_file("live.log", "")
    :replaced => io.save("live.log", "", durable: false)
  }

  if mishap is :full { scenarios.main_host().set_disk_fault(:full) }
  (result_of(process), read_file("table.txt"))
}

test "a table that can't be written is reported" {
  with_tool(() => {
    process = start_command("{night_options} night.log")
    process.close_output()
    expect process.wait_for_exit(1m) == 3
  })
}

test "following stops as soon as a row can't be written" {
  with_tool(() => {
    process = start_command("{night_options} -f night.log")
    _ = tasks.sleep(2s)
    process.close_output()
    write_file("night.log", "{night}U-Boot")
    expect process.wait_for_exit(1s) == 3
    expect process.stderr()
      == "bootsplit: the table is incomplete: \"standard output\": it's closed\n"
  })
}

test "a write that stops the run is reported in place of the capture's error" {
  with_tool(() => {
    is_saved = each(false, true)
    save = if is_saved { "--save table.txt" } else { "" }
    process = start_command("{night_options} {save} -f night.log")
    _ = tasks.sleep(2s)
    write_file("night.log", "")
    if is_saved { scenarios.main_host().set_disk_fault(:full) } else { process.close_output() }
    expect process.wait_for_exit(1s) == 3
    expect process.stderr()
      == if is_saved { "bootsplit: {Mishap.full.message}\n" } else { closed_output }
  })
}

// As when the terminal is closed on a run that's following a file.
test "the table's end is saved even if it can't be printed" {
  with_tool(() => {
    process = start_command("{night_options} --save table.txt -f night.log")
    _ = tasks.sleep(2s)
    process.close_output()
    process.signal(:hup)
    expect process.wait_for_exit(1s) == 129
    expect read_file("table.txt") == night_table
  })
}

test "closing the window just after a boot doesn't cost the saved table its end" {
  with_tool(() => {
    process = start_command("{night_options} -t --save table.txt -f night.log")
    _ = tasks.sleep(2s)
    capture = "{night}U-Boot{" ".repeat(32)}"
    write_file("night.log", capture)
    process.close_output()
    process.signal(:hup)
    expect process.wait_for_exit(1s) == 129
    expect read_file("table.txt") == model.output(night_markers, capture, has_times_option: true)
    expect process.stderr() == closed_output
  })
}

test "whenever standard output fails, PATH ends up as if it hadn't, and every error is reported" (
  ending: Ending,
  mishap: Mishap,
) {
  with_tool(() => {
    pieces = List.filled_by(1 + Sim.below(4), _ => Text(night[..1 + Sim.below(night.size)]))
    (usual, usual_table) = run_in_pieces(pieces, none, ending, mishap)
    (result, saved) = run_in_pieces(pieces, Sim.below(pieces.size + 1), ending, mishap)
    expect saved == usual_table
    expect usual.stdout.starts_with(result.stdout)
    if result.stdout == usual.stdout {
      expect result == usual  // The disk was full before there was any more to print.
    } else {
      others = [ending.message, mishap.message].filter(message => message != "")
      expect result.stderr == closed_output + others.map(other => "bootsplit: {other}\n").join("")
      expect result.exit_code == if ending is :interrupted | :stopped { 129 } else { 3 }
    }
  })
}

// Following a file as it grows, and as it is cut, started over or replaced.
import io
import tasks
import server/scenarios { becomes_true, CommandResult, read_file, start_command, write_file }
import ../model
import ./helpers {
  night, night_markers, night_options, night_table, refusal, result_of, with_disk_failing_after,
  with_tool,
}

with scenarios

test "a followed file gives the finished file's table, wherever its writer pauses" (pause: u8) {
  with_tool(() => {
    write_file("live.log", night[..Int(pause) % night.size])
    process = start_command("{night_options} -f live.log")
    _ = tasks.sleep(2s)

    // The signal comes before the next poll, and these bytes still count.
    write_file("live.log", night)
    process.signal(:int)
    expect process.wait_for_exit(1s) == 0
    expect process.stdout() == night_table
  })
}

test "a followed file's rows appear as it grows, and it mustn't shrink" {
  with_tool(() => {
    write_file("live.log", "U-Boot Oops U-B")
    process = start_command("{night_options} -f live.log")
    _ = tasks.sleep(2s)
    expect process.stdout() == ""
    write_file("live.log", "U-Boot Oops U-Boot")
    expect becomes_true(1s, () => process.stdout().contains("panicked"))

    write_file("live.log", "")
    expect process.wait_for_exit(1s) == 2
    expect process.stdout().contains("2 attempts in 18 bytes")
    expect process.stderr()
      == "bootsplit: \"live.log\": it was cut or rewritten while it was being read\n"
  })
}

test "a file is followed through long silences, and bursts that take several reads" {
  with_tool(() => {
    var capture = ""
    write_file("live.log", capture)
    process = start_command("{night_options} -f live.log")
    for _ in 0..3 {
      capture.add("{night}{"U".repeat(70_000)}")
      write_file("live.log", capture)
      _ = tasks.sleep(1m)
      expect process.exit_code() is none
    }

    process.signal(:int)
    expect result_of(process) == CommandResult { stdout: model.output(night_markers, capture) }
  })
}

test "a followed file that's started over isn't read on from the old offset" {
  with_tool(() => {
    write_file("live.log", "U-Boot Oops ")
    process = start_command("{night_options} -f live.log")
    _ = tasks.sleep(2s)

    // By the next poll, the new capture is already longer than the old one.
    write_file("live.log", "U-Boot U-Boot login: U-Boot")
    _ = tasks.sleep(2s)
    if process.exit_code() is none { process.signal(:int) }
    result = result_of(process)
    expect result.stdout == model.output(night_markers, "U-Boot Oops ")
    expect result.exit_code == 2
  })
}

test "a followed file that's replaced ends the run, with the old file's table" {
  with_tool(() => {
    process = start_command("{night_options} --save table.txt -f night.log")
    _ = tasks.sleep(2s)
    write_file("night.log", "{night}n:")
    io.remove("night.log")
    write_file("night.log", "U-Boot\n".repeat(9))

    // A signal comes before the next poll, so only the last look can notice.
    is_stopped = each(false, true)
    if is_stopped { process.signal(:int) }
    expect result_of(process) == CommandResult {
      exit_code: if is_stopped { 130 } else { 2 },
      stdout: model.output(night_markers, "{night}n:"),
      stderr: "bootsplit: \"night.log\": it was replaced while it was being followed\n",
    }

    expect read_file("table.txt") == process.stdout()
  })
}

test "a disk that fails while a file is followed finishes the table" {
  with_tool(() => {
    process = start_command("{night_options} -f night.log")
    _ = tasks.sleep(2s)
    write_file("night.log", "{night}n:")
    expect with_disk_failing_after(0, () => result_of(process)) == CommandResult {
      ..refusal(`"night.log": the system reported an error`),
      stdout: night_table,
    }
  })
}

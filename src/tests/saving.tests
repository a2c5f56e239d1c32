// What --save leaves at PATH, and what happens when that can't be written.
import tasks
import unix
import server/scenarios {
  becomes_true, CommandResult, read_file, run_command, start_command, write_file,
}
import ../markers { Marker }
import ../model
import ./helpers {
  kernel_options, night, night_markers, night_options, night_table, old_table, refusal, result_of,
  with_disk_failing_after, with_tool,
}

with scenarios

test "--save leaves the whole output in a file" {
  with_tool(() => {
    options = "{kernel_options} -s init --save table.txt night.log"
    capture = """
      U-Boot
      [    0.000000] Linux
      [    4.250000] init
      login:
      U-Boot
      [    0.000000] Linux
      [    1.300000] Kernel panic
      U-Boot
      Kernel pa
      """
    expected = """
      ATTEMPT       START         END       ELAPSED          TOOK  OUTCOME             SEEN
            1           0          55     4.250000s     4.250000s  ready               banner "U-Boot", stage "init" at 43, ready "login:" at 48
            2          55         111     1.300000s     1.300000s  panicked            banner "U-Boot", panic "Kernel panic" at 98
            3         111         127             -             -  still running       banner "U-Boot"

      3 attempts in 127 bytes: 1 ready, 1 panicked, 0 reset before ready, 1 still running
      pending: panic "Kernel panic" at 118, cut off after 9 of its 12 bytes

       REACHED  PANICKED     RESET   RUNNING       FASTEST          MEAN       SLOWEST        IN  STEP
             3         1         0         1             -             -             -         -  banner
             1         0         0         0     4.250000s     4.250000s     4.250000s         1  stage "init"
             1         0         0         0     4.250000s     4.250000s     4.250000s         1  ready

      """
    write_file("night.log", capture)
    expect run_command(options) == CommandResult { stdout: expected }
    expect read_file("table.txt") == expected

    read_back = """
      ATTEMPT       START         END       ELAPSED  OUTCOME             SEEN
            1           0         604             -  ready               banner "ATTEMPT", ready "pending:" at 532
            2         604        1002             -  still running       banner "REACHED"

      2 attempts in 1,002 bytes: 1 ready, 0 panicked, 0 reset before ready, 1 still running

      """
    expect run_command("-b ATTEMPT -b REACHED -r pending: table.txt")
      == CommandResult { stdout: read_back }
  })
}

test "an empty capture's table is saved in an empty PATH" {
  with_tool(() => {
    write_file("table.txt", "")
    write_file("empty.log", "")
    expected = "0 attempts in 0 bytes: no banner was found\n"
    expect run_command("-b U-Boot -t --save table.txt empty.log")
      == CommandResult { stdout: expected }
    expect read_file("table.txt") == expected
  })
}

test "last night's table is replaced, but not by a run that's refused" {
  with_tool(() => {
    write_file("table.txt", old_table)
    expected = "0 attempts in 9 bytes: no banner was found\n"
    expect run_command("-b U-Boot --save table.txt", input: "no boots\n")
      == CommandResult { stdout: expected }
    expect read_file("table.txt") == expected

    (mistake, message) = each(
      ("missing.log", "missing.log"),
      ("-f missing.log", "missing.log"),
      ("logs", "it's a folder"),
      ("-f logs", "it's a folder"),
      ("-p U-Boot", "also"),
      ("--tims", "unknown option"),
      ("--follow", "needs a FILE"),
    )

    for path in ["table.txt", "new.txt"] {
      result = run_command("-b U-Boot --save {path} {mistake}", input: "U-Boot\n")
      expect result.exit_code == 2 and result.stdout == "" and result.stderr.contains(message)
    }

    expect read_file("table.txt") == expected and read_file("new.txt") is none

    read_back = """
      ATTEMPT       START         END       ELAPSED  OUTCOME             SEEN
            1           0          43             -  ready               banner "0 attempts", ready "no banner" at 23

      1 attempt in 43 bytes: 1 ready, 0 panicked, 0 reset before ready, 0 still running

      """
    expect run_command("-b '0 attempts' -p 'last night' -r 'no banner' table.txt")
      == CommandResult { stdout: read_back }
  })
}

test "the saved table keeps up through the night, and a signal finishes it" {
  with_tool(() => {
    write_file("table.txt", old_table)
    write_file("live.log", "")
    (signal, signal_code) = each((unix.SignalKind.int, 130), (:term, 143), (:hup, 129))
    (source, exit_code) = each(("-", signal_code), ("-f live.log", 0))
    process = start_command("{night_options} -s init --save table.txt {source}")
    expect becomes_true(1s, () => read_file("table.txt") == "")

    process.type_text(night)
    write_file("live.log", night)
    expect becomes_true(1s, () => process.stdout().contains("reset before ready"))
    expect read_file("table.txt") == process.stdout()

    process.signal(signal)
    expect process.wait_for_exit(1s) == exit_code
    expected = model.output(night_markers + [Marker { kind: :stage, text: "init" }], night)
    expect process.stdout() == expected and read_file("table.txt") == expected
  })
}

test "a capture that's cut finishes the saved table, without the message" {
  with_tool(() => {
    process = start_command("{night_options} --save table.txt -f night.log")
    _ = tasks.sleep(2s)
    write_file("night.log", "")
    expect result_of(process) == CommandResult {
      ..refusal(`"night.log": it was cut or rewritten while it was being read`),
      stdout: night_table,
    }

    expect read_file("table.txt") == night_table
  })
}

test "a PATH that can't be opened ends the run before the capture's first byte" {
  with_tool(() => {
    (path, reason) =
      each(("nowhere/table.txt", "no such file or folder"), ("logs", "it's a folder"))
    process = start_command("-b U-Boot --save {path} {each("night.log", "-f night.log", "-")}")
    expect result_of(process) == CommandResult {
      exit_code: 3,
      stderr: "bootsplit: the table can't be saved: \"{path}\": {reason}\n",
    }
  })
}

test "a full disk stops the run, and what wasn't saved isn't printed" {
  with_tool(() => {
    process = start_command("{night_options} --save table.txt -f night.log")
    _ = tasks.sleep(2s)
    rows = process.stdout()
    is_at_end = each(false, true)
    if not is_at_end { write_file("night.log", "{night}U-Boot") }
    scenarios.main_host().edit_disk(disk => { disk.free_bytes = 10 })
    if is_at_end { process.signal(:int) }
    expect result_of(process) == CommandResult {
      exit_code: if is_at_end { 130 } else { 3 },
      stdout: rows,
      stderr: "bootsplit: the table is incomplete: \"table.txt\": the disk is full\n",
    }
  })
}

test "whichever call to the disk fails, all that's printed is saved, or the run says so" {
  with_tool(() => {
    var exit_codes = Set<Int>()
    for calls in 0..30 {
      result = with_disk_failing_after(
        calls,
        () => run_command("{night_options} --save table{calls}.txt night.log"),
      )
      saved = read_file("table{calls}.txt") else ""
      _ = exit_codes.add(result.exit_code)
      expect (result.exit_code == 3) == result.stderr.contains("table{calls}.txt")
      expect saved.starts_with(result.stdout)
      if result.exit_code != 3 { expect saved == result.stdout }
      if result.exit_code == 0 { expect saved == night_table }
    }

    expect exit_codes == Set.of([0, 2, 3])
  })
}

test "a run whose saved table was taken over by another run doesn't succeed" {
  with_tool(() => {
    first = start_command("{night_options} --save table.txt")
    first.type_text(night)
    _ = tasks.sleep(2s)
    second = run_command("{night_options} --times --save table.txt night.log")
    expect second.exit_code == 0 and read_file("table.txt") == second.stdout

    first.close_input()
    expect result_of(first) == CommandResult {
      exit_code: 3,
      stdout: night_table,
      stderr: "bootsplit: \"table.txt\": it was changed while the table was being saved\n",
    }
  })
}

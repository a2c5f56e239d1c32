// The files that --save refuses to empty.
import server/scenarios { CommandResult, read_file, run_command, write_file }
import ./helpers {
  kernel_options, night, night_options, night_table, refusal, with_disk_failing_after, with_tool,
}

with scenarios

fn not_a_table(path: Str) -> CommandResult {
  refusal("--save \"{path}\": it isn't a table, so it was left as it is")
}

test "the table isn't saved over the capture" {
  with_tool(() => {
    path = each("night.log", "./night.log", "logs/../night.log")
    expect run_command("{night_options} --save {path} {each("", "--follow")} night.log")
      == refusal("--save \"{path}\": it's the same file as the capture")
    expect read_file("night.log") == night
  })
}

test "a device that's the capture is refused as PATH" {
  with_tool(() => {
    write_file("/dev/ttyS0", night)
    device = each("/dev/null", "/dev/ttyS0")
    expect run_command("-b U-Boot --save {device} {each("", "--follow")} {device}")
      == refusal("--save \"{device}\": it's the same file as the capture")
    expect read_file("/dev/ttyS0") == night
  })
}

test "standard output only has to be looked at for a regular file or a PATH" {
  with_tool(() => {
    scenarios.main_host().edit_disk(disk => { disk.denied = ["/dev/stdout"] })
    expect run_command(night_options, input: night) == CommandResult { stdout: night_table }
    expect run_command("{night_options} {each("night.log", "--save table.txt")}", input: night)
      == refusal(`"/dev/stdout": access is denied`)
    expect read_file("table.txt") is none
  })
}

test "a capture that's named as PATH by mistake isn't emptied" {
  with_tool(() => {
    capture = "U-Boot\nlogin:\nU-Boot\nKernel panic\n"
    expected = """
      ATTEMPT       START         END       ELAPSED  OUTCOME             SEEN
            1           0          14             -  ready               banner "U-Boot", ready "login:" at 7
            2          14          34             -  panicked            banner "U-Boot", panic "Kernel panic" at 21

      2 attempts in 34 bytes: 1 ready, 1 panicked, 0 reset before ready, 0 still running

      """
    write_file("night.log", capture)
    expect run_command("{kernel_options} --save night.log") == not_a_table("night.log")
    expect run_command("{kernel_options} night.log") == CommandResult { stdout: expected }

    // This one is piped in too, as by `cat`.
    soak = "ATTEMPT 1 of 500\n{capture}"
    write_file("soak.log", soak)
    expect run_command("{kernel_options} --save soak.log", input: soak) == not_a_table("soak.log")
    expect read_file("soak.log") == soak

    // Either kind of table is replaced.
    no_boots = "0 attempts in 9 bytes: no banner was found\n"
    write_file("table.txt", expected)
    for (input, output) in [("no boots\n", no_boots[..]), (capture, expected)] {
      expect run_command("{kernel_options} --save table.txt", input: input)
        == CommandResult { stdout: output }
      expect read_file("table.txt") == output
    }
  })
}

test "a file that only mentions a table is left as it is" {
  with_tool(() => {
    write_file("table.txt", "OLD TABLE\n{"a row from last night\n".repeat(20)}")
    expect run_command("-b U-Boot --save table.txt", input: "no boots\n")
      == not_a_table("table.txt")
    expect run_command("-b '0 attempts' -p 'last night' -r 'no banner' table.txt")
      == CommandResult { stdout: "0 attempts in 450 bytes: no banner was found\n" }
  })
}

test "PATH has to be empty or have all of a table's beginning" {
  with_tool(() => {
    beginning = each("ATTEMPT       START", "0 attempts in ")
    size = each(0..=beginning.size)
    had = "{beginning[..size]}{each("", "\n{night_table}")}"
    write_file("table.txt", had)
    result = run_command("{night_options} --save table.txt night.log")
    if had.is_empty() or size == beginning.size {
      expect result == CommandResult { stdout: night_table }
      expect read_file("table.txt") == night_table
    } else {
      expect result == not_a_table("table.txt")
      expect read_file("table.txt") == had
    }
  })
}

test "whichever call to the disk fails, a PATH that isn't a table is left as it is" {
  with_tool(() => {
    write_file("other.log", night)
    var exit_codes = Set<Int>()
    for calls in 0..15 {
      result = with_disk_failing_after(
        calls,
        () => run_command("{night_options} --save other.log night.log"),
      )
      _ = exit_codes.add(result.exit_code)
      expect (result.exit_code == 3) == result.stderr.contains(`can't be saved: "other.log"`)
      expect result.stdout == "" and read_file("other.log") == night
    }

    expect exit_codes == Set.of([2, 3])
  })
}

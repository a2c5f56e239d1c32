// What counts as a timestamp, and the times that come from them.
import server/scenarios { CommandResult, run_command }
import ./helpers { kernel_options, with_tool }

with scenarios

test "elapsed time comes from the kernel's timestamps, and not from a logger's" {
  with_tool(() => {
    capture = """
      [2027-01-06 23:59:50.100] U-Boot
      [2027-01-06 23:59:58.600] login:
      [2027-01-07 00:01:00.000] U-Boot
      [2027-01-07 00:01:03.000] [    0.000000] Linux
      [2027-01-07 00:01:09.000] [    4.250000] Kernel panic

      """
    expected = """
      ATTEMPT       START         END       ELAPSED  OUTCOME             SEEN
            1          26          92             -  ready               banner "U-Boot", ready "login:" at 59
            2          92         200     4.250000s  panicked            banner "U-Boot", panic "Kernel panic" at 187

      2 attempts in 200 bytes: 1 ready, 1 panicked, 0 reset before ready, 0 still running

      """
    expect run_command(kernel_options, input: capture) == CommandResult { stdout: expected }
  })
}

test "a time of day in seconds since 1970 isn't a timestamp" {
  with_tool(() => {
    capture = """
      U-Boot
      [    0.000000] Linux
      [    5.100000] NetworkManager[412]: <info>  [1799312405.1234] starting
      [    9.000000] login:
      U-Boot
      [    0.000000] Linux
      [   30.000000] login:

      """
    expected = """
      ATTEMPT       START         END       ELAPSED          TOOK  OUTCOME             SEEN
            1           0         121     9.000000s     9.000000s  ready               banner "U-Boot", ready "login:" at 114
            2         121         171    30.000000s    30.000000s  ready               banner "U-Boot", ready "login:" at 164

      2 attempts in 171 bytes: 2 ready, 0 panicked, 0 reset before ready, 0 still running

       REACHED  PANICKED     RESET   RUNNING       FASTEST          MEAN       SLOWEST        IN  STEP
             2         0         0         0             -             -             -         -  banner
             2         0         0         0     9.000000s    19.500000s    30.000000s         2  ready

      """
    expect run_command("-b U-Boot -r login: --times", input: capture)
      == CommandResult { stdout: expected }
  })
}

test "a timestamp has at most 8 digits before its point, counting zeros" {
  with_tool(() => {
    capture = """
      U-Boot
      [0.000]
      [99999999.999999]
      login:
      U-Boot
      [946684805.1234] <info>
      [000000001.000]
      login:
      U-Boot
      [1799312420.000000] [    0.000000] Linux
      [1799312448.000000] [    9.000000] login:

      """
    expected = """
      ATTEMPT       START         END       ELAPSED          TOOK  OUTCOME             SEEN
            1           0          40  99999999.999999s  99999999.999999s  ready               banner "U-Boot", ready "login:" at 33
            2          40          94             -             -  ready               banner "U-Boot", ready "login:" at 87
            3          94         184     9.000000s     9.000000s  ready               banner "U-Boot", ready "login:" at 177

      3 attempts in 184 bytes: 3 ready, 0 panicked, 0 reset before ready, 0 still running

       REACHED  PANICKED     RESET   RUNNING       FASTEST          MEAN       SLOWEST        IN  STEP
             3         0         0         0             -             -             -         -  banner
             3         0         0         0     9.000000s  50000004.499999s  99999999.999999s         1  ready

      """
    expect run_command("-b U-Boot -r login: -t", input: capture)
      == CommandResult { stdout: expected }
  })
}

test "times come from well-formed timestamps in the attempt's range, even a stale one" {
  with_tool(() => {
    options = "-b U-Boot -r login: -t"
    capture = """
      U-Boot [2024.01]
      [1.250] a
      [2.0000019] login:
      [    7.000000] U-Boot
      [                         1.000]
      [                          9.000]
      [3.0123456789]
      [2.500000999] login:
      U-Boot
      [ 5000.000000] last crash
      [    0.000000] Linux
      [    9.000000] login:

      """
    expected = """
      ATTEMPT       START         END       ELAPSED          TOOK  OUTCOME             SEEN
            1           0          61     5.750000s     0.750001s  ready               banner "U-Boot", ready "login:" at 39
            2          61         171     1.500000s     1.500000s  ready               banner "U-Boot", ready "login:" at 164
            3         171         247     0.000000s     0.000000s  ready               banner "U-Boot", ready "login:" at 240

      3 attempts in 247 bytes: 3 ready, 0 panicked, 0 reset before ready, 0 still running

       REACHED  PANICKED     RESET   RUNNING       FASTEST          MEAN       SLOWEST        IN  STEP
             3         0         0         0             -             -             -         -  banner
             3         0         0         0     0.000000s     0.750000s     1.500000s         2  ready

      """
    expect run_command(options, input: capture) == CommandResult { stdout: expected }
  })
}

test "TOOK stops at the deciding string, and the summary's mean is rounded down" {
  with_tool(() => {
    options = "{kernel_options} --times"
    capture = """
      U-Boot
      login:
      [    9.000000] late
      U-Boot
      [    1.000000] a
      [    5.000000] b
      [    3.000000] c
      login:
      [   60.000000] Kernel panic
      U-Boot
      [    0.000000] a
      [   30.000000] Kernel panic
      login:
      U-Boot
      [    0.000000] a
      [    4.000000] login:
      U-Boot
      [    2.000000] login:

      """
    expected = """
      ATTEMPT       START         END       ELAPSED          TOOK  OUTCOME             SEEN
            1           0          34     0.000000s             -  ready               banner "U-Boot", ready "login:" at 7
            2          34         127    59.000000s     4.000000s  ready               banner "U-Boot", ready "login:" at 92, panic "Kernel panic" at 114
            3         127         186    30.000000s    30.000000s  panicked            banner "U-Boot", panic "Kernel panic" at 166, ready "login:" at 179
            4         186         232     4.000000s     4.000000s  ready               banner "U-Boot", ready "login:" at 225
            5         232         261     0.000000s     0.000000s  ready               banner "U-Boot", ready "login:" at 254

      5 attempts in 261 bytes: 4 ready, 1 panicked, 0 reset before ready, 0 still running

       REACHED  PANICKED     RESET   RUNNING       FASTEST          MEAN       SLOWEST        IN  STEP
             5         1         0         0             -             -             -         -  banner
             4         0         0         0     0.000000s     2.666666s     4.000000s         2  ready

      """
    expect run_command(options, input: capture) == CommandResult { stdout: expected }
  })
}

// The heading and the rows of 20 boots that each have this size and time, and end with "login:\n".
fn twenty_ready_rows(size: Int, time: Str) -> Text {
  var rows =
    "ATTEMPT       START         END       ELAPSED          TOOK  OUTCOME             SEEN\n"
  for number in 1..=20 {
    end = number * size
    range = [end - size, end].map(offset => "{offset}".pad_start(10)).join("  ")
    rows.add("{"{number}".pad_start(7)}  {range}  {time}  {time}  ready               ")
    rows.add("banner \"U-Boot\", ready \"login:\" at {end - 7}\n")
  }

  rows
}

test "the mean of the longest times is exact, and wide times push the columns along" {
  with_tool(() => {
    capture = "U-Boot\n[0.000]\n[99999999.999999]\nlogin:\n".repeat(20)
    expected = """
      {twenty_ready_rows(40, "99999999.999999s")}
      20 attempts in 800 bytes: 20 ready, 0 panicked, 0 reset before ready, 0 still running

       REACHED  PANICKED     RESET   RUNNING       FASTEST          MEAN       SLOWEST        IN  STEP
            20         0         0         0             -             -             -         -  banner
            20         0         0         0  99999999.999999s  99999999.999999s  99999999.999999s         1  ready

      """
    expect run_command("{kernel_options} -t", input: capture) == CommandResult { stdout: expected }
  })
}

test "times with 12 digits before the point are ordinary text" {
  with_tool(() => {
    capture = "U-Boot\n[0.000]\n[999999999999.999999]\nlogin:\n".repeat(20)
    expected = """
      {twenty_ready_rows(44, "   0.000000s")}
      20 attempts in 880 bytes: 20 ready, 0 panicked, 0 reset before ready, 0 still running

       REACHED  PANICKED     RESET   RUNNING       FASTEST          MEAN       SLOWEST        IN  STEP
            20         0         0         0             -             -             -         -  banner
            20         0         0         0     0.000000s     0.000000s     0.000000s         1  ready

      """
    expect run_command("{kernel_options} -t", input: capture) == CommandResult { stdout: expected }
  })
}

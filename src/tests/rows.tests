// Which markers count, and what the rows, the totals and the pending lines say of them.
import shlex
import server/scenarios { CommandResult, run_command }
import ./helpers { kernel_options, night_options, with_tool }

with scenarios

test "a capture with no banner has no table" {
  with_tool(() => {
    expect run_command(night_options).stdout == "0 attempts in 0 bytes: no banner was found\n"
    expect run_command(night_options, input: [0xff, 0, 'U']).stdout == """
      0 attempts in 3 bytes: no banner was found
      pending: banner "U-Boot" at 2, cut off after 1 of its 6 bytes

      """
  })
}

test "a panic string that's only a part of a hang string isn't a panic" {
  with_tool(() => {
    options = "-b U-Boot -p 'Kernel panic' --hang 'Kernel panic - not syncing: hung_task'"
    result = run_command(options, input: "U-Boot Kernel panic - not syncing: hung_task U-Boot")
    expect result.stdout.ends_with(
      ": 0 ready, 0 panicked, 1 reset before ready, 1 still running (1 with a hang string)\n"
    )
  })
}

test "a hang string makes an exception to a panic string inside it, and decides nothing" {
  with_tool(() => {
    options = "-b U-Boot -p BUG: --hang 'BUG: soft lockup' -r login:"
    capture = """
      U-Boot
      watchdog: BUG: soft lockup - CPU#0
      login:
      U-Boot
      BUG: unable to handle page fault
      U-Boot
      watchdog: BUG: soft lockup - CPU#1

      """
    expected = """
      ATTEMPT       START         END       ELAPSED  OUTCOME             SEEN
            1           0          49             -  ready               banner "U-Boot", hang "BUG: soft lockup" at 17, ready "login:" at 42
            2          49          89             -  panicked            banner "U-Boot", panic "BUG:" at 56
            3          89         131             -  still running       banner "U-Boot", hang "BUG: soft lockup" at 106

      3 attempts in 131 bytes: 1 ready, 1 panicked, 0 reset before ready, 1 still running (2 with a hang string)

      """
    expect run_command(options, input: capture) == CommandResult { stdout: expected }
  })
}

test "a boot whose only panic string is inside a hang string didn't panic" {
  with_tool(() => {
    options = "{kernel_options} --hang 'Kernel panic - not syncing: hung_task'"
    capture = """
      U-Boot
      [    0.000000] Linux
      [  242.500000] Kernel panic - not syncing: hung_task: blocked tasks
      U-Boot
      login:

      """
    expected = """
      ATTEMPT       START         END       ELAPSED  OUTCOME             SEEN
            1           0          96   242.500000s  reset before ready  banner "U-Boot", hang "Kernel panic - not syncing: hung_task" at 43
            2          96         110             -  ready               banner "U-Boot", ready "login:" at 103

      2 attempts in 110 bytes: 1 ready, 0 panicked, 1 reset before ready, 0 still running (1 with a hang string)

      """
    expect run_command(options, input: capture) == CommandResult { stdout: expected }
  })
}

test "a hang string and a panic string both count if neither is inside the other" {
  with_tool(() => {
    options = "{kernel_options} --hang 'not syncing: hung_task'"
    capture = """
      U-Boot
      [    0.000000] Linux
      [  242.500000] Kernel panic - not syncing: hung_task: blocked tasks
      U-Boot
      login:

      """
    expected = """
      ATTEMPT       START         END       ELAPSED  OUTCOME             SEEN
            1           0          96   242.500000s  panicked            banner "U-Boot", panic "Kernel panic" at 43, hang "not syncing: hung_task" at 58
            2          96         110             -  ready               banner "U-Boot", ready "login:" at 103

      2 attempts in 110 bytes: 1 ready, 1 panicked, 0 reset before ready, 0 still running (1 with a hang string)

      """
    expect run_command(options, input: capture) == CommandResult { stdout: expected }
  })
}

test "markers that partly overlap both count, except for a banner that overlaps the last one" {
  with_tool(() => {
    options = "-b ==== -b BOOT -r USB -"
    capture = "noise\n=======\nUSBOOT\n========\n"
    expected = """
      ATTEMPT       START         END       ELAPSED  OUTCOME             SEEN
            1           6          16             -  ready               banner "====", ready "USB" at 14
            2          16          21             -  reset before ready  banner "BOOT"
            3          21          25             -  reset before ready  banner "===="
            4          25          30             -  still running       banner "===="

      4 attempts in 30 bytes: 1 ready, 0 panicked, 2 reset before ready, 1 still running

      """
    expect run_command(options, input: capture) == CommandResult { stdout: expected }
  })
}

test "a whole marker at the end counts, even inside a longer one that's pending" {
  with_tool(() => {
    options = "-b U-Boot -p BUG: --hang 'BUG: soft lockup' -r login:"
    capture = "U-Boot\nBUG: soft lockup\nU-Boot\nBUG: soft lo"
    expected = """
      ATTEMPT       START         END       ELAPSED  OUTCOME             SEEN
            1           0          24             -  reset before ready  banner "U-Boot", hang "BUG: soft lockup" at 7
            2          24          43             -  panicked            banner "U-Boot", panic "BUG:" at 31

      2 attempts in 43 bytes: 0 ready, 1 panicked, 1 reset before ready, 0 still running (1 with a hang string)
      pending: hang "BUG: soft lockup" at 31, cut off after 12 of its 16 bytes
      pending: ready "login:" at 41, cut off after 2 of its 6 bytes

      """
    expect run_command(options, input: capture) == CommandResult { stdout: expected }
  })
}

test "a prompt hides the banner inside it, and one byte leaves several markers pending" {
  with_tool(() => {
    options = "-b U-Boot -p 'Unable to' -r 'U-Boot> '"
    capture = "U-Boot\nU-Boot> reset\nU-Boot\nU"
    expected = """
      ATTEMPT       START         END       ELAPSED  OUTCOME             SEEN
            1           0          21             -  ready               banner "U-Boot", ready "U-Boot> " at 7
            2          21          29             -  still running       banner "U-Boot"

      2 attempts in 29 bytes: 1 ready, 0 panicked, 0 reset before ready, 1 still running
      pending: banner "U-Boot" at 28, cut off after 1 of its 6 bytes
      pending: panic "Unable to" at 28, cut off after 1 of its 9 bytes
      pending: ready "U-Boot> " at 28, cut off after 1 of its 8 bytes

      """
    expect run_command(options, input: capture) == CommandResult { stdout: expected }
  })
}

test "a marker is shown with escapes, and a short option keeps its =" {
  with_tool(() => {
    options =
      shlex.join(["--banner", "\nBoot \"é\"", "--panic=---[ end", "-r=> ", "--hang", `C:\wait`])
    capture = "x\r\nBoot \"é\"\r\n---[ end\r\nBoot \"é\"\r\nC:\\wait\r\n=> "
    expected = """
      ATTEMPT       START         END       ELAPSED  OUTCOME             SEEN
            1           2          23             -  panicked            banner "\\nBoot \\"é\\"", panic "---[ end" at 14
            2          23          47             -  ready               banner "\\nBoot \\"é\\"", hang "C:\\\\wait" at 35, ready "=> " at 44

      2 attempts in 47 bytes: 1 ready, 1 panicked, 0 reset before ready, 0 still running (1 with a hang string)

      """
    expect run_command(options, input: capture) == CommandResult { stdout: expected }
  })
}

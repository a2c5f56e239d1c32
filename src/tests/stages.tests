// How far each boot got, in its row and in the summary.
import server/scenarios { CommandResult, run_command, write_file }
import ./helpers { kernel_options, with_tool }

with scenarios

test "a night's rows and summary say how far each boot got, and how long it took" {
  with_tool(() => {
    options = "{kernel_options} "
      + "-s 'U-Boot 2024' -s 'Starting kernel' --stage 'Run /sbin/init' night.log"
    capture = """
      U-Boot SPL
      U-Boot 2024.01
      Starting kernel
      [    0.000000] Linux
      [    2.000000] Run /sbin/init
      [    7.500000] eth0 up
      login:
      [  300.100000] reboot
      U-Boot SPL
      U-Boot SPL
      U-Boot 2024.01
      Starting kernel
      [    0.000000] Linux
      [    1.300000] Kernel panic
      [    1.400000] Rebooting
      U-Boot SPL
      U-Boot 2024.01
      Starting kernel
      [    0.000000] Linux
      [   21.000000] Run /sbin/init
      [   26.000001] eth0 up
      login:
      U-Boot SPL
      U-Boot 2024.01
      Starting kernel
      [    0.000000] Linux
      [    2.500000] Run /sbin/init
      U-Boot SPL
      U-Boot 2024.01

      """
    expected = """
      ATTEMPT       START         END       ELAPSED          TOOK  OUTCOME             SEEN
            1           0         145   300.100000s     7.500000s  ready               banner "U-Boot", stage "Run /sbin/init" at 78, ready "login:" at 116
            2         145         156             -             -  reset before ready  banner "U-Boot"
            3         156         272     1.400000s     1.300000s  panicked            banner "U-Boot", stage "Starting kernel" at 182, panic "Kernel panic" at 234
            4         272         395    26.000001s    26.000001s  ready               banner "U-Boot", stage "Run /sbin/init" at 350, ready "login:" at 388
            5         395         488     2.500000s             -  reset before ready  banner "U-Boot", stage "Run /sbin/init" at 473
            6         488         514             -             -  still running       banner "U-Boot", stage "U-Boot 2024" at 499

      6 attempts in 514 bytes: 2 ready, 1 panicked, 2 reset before ready, 1 still running

       REACHED  PANICKED     RESET   RUNNING       FASTEST          MEAN       SLOWEST        IN  STEP
             6         0         1         0             -             -             -         -  banner
             5         0         0         1             -             -             -         -  stage "U-Boot 2024"
             4         1         0         0             -             -             -         -  stage "Starting kernel"
             3         0         1         0     2.000000s     8.500000s    21.000000s         4  stage "Run /sbin/init"
             2         0         0         0     7.500000s    16.750000s    26.000001s         4  ready

      """
    write_file("night.log", capture)
    expect run_command(options) == CommandResult { stdout: expected }
  })
}

test "stages may be missing, repeated or out of order, and don't count after the deciding string" {
  with_tool(() => {
    options = "{kernel_options} --hang 'soft lockup' "
      + "-s 'Linux version' -s 'Mounted root' -s 'Started sshd'"
    capture = """
      U-Boot
      [    0.000000] Linux version
      [    1.000000] Kernel panic
      [    2.000000] Mounted root
      U-Boot
      [    0.000000] Linux vers#on
      [    3.000000] Started sshd
      [    4.000000] Mounted root
      [    5.000000] Started sshd
      U-Boot
      [    0.000000] Linux version
      [   22.000000] soft lockup
      [   23.000000] Mounted root
      login:
      [   24.000000] Started sshd

      """
    expected = """
      ATTEMPT       START         END       ELAPSED          TOOK  OUTCOME             SEEN
            1           0          92     2.000000s     1.000000s  panicked            banner "U-Boot", stage "Linux version" at 22, panic "Kernel panic" at 51
            2          92         212     5.000000s             -  reset before ready  banner "U-Boot", stage "Started sshd" at 143
            3         212         338    24.000000s    23.000000s  ready               banner "U-Boot", hang "soft lockup" at 263, stage "Mounted root" at 290, ready "login:" at 303

      3 attempts in 338 bytes: 1 ready, 1 panicked, 1 reset before ready, 0 still running (1 with a hang string)

       REACHED  PANICKED     RESET   RUNNING       FASTEST          MEAN       SLOWEST        IN  STEP
             3         0         0         0             -             -             -         -  banner
             2         1         0         0     0.000000s     0.000000s     0.000000s         1  stage "Linux version"
             2         0         0         0     4.000000s    13.500000s    23.000000s         3  stage "Mounted root"
             1         0         1         0     3.000000s     3.000000s     3.000000s         2  stage "Started sshd"
             1         0         0         0    23.000000s    23.000000s    23.000000s         3  ready

      """
    expect run_command(options, input: capture) == CommandResult { stdout: expected }
  })
}

test "a repeated stage keeps its first place, and is pending after the ready strings" {
  with_tool(() => {
    options = "-s 'Starting kernel' -s 'DDR ok' -s 'Starting kernel' -s 'never seen' "
      + "{kernel_options} -r Started"
    capture = """
      Starting kernel
      U-Boot
      DDR ok
      Starting kernel
      U-Boot
      Start
      """
    expected = """
      ATTEMPT       START         END       ELAPSED          TOOK  OUTCOME             SEEN
            1          16          46             -             -  reset before ready  banner "U-Boot", stage "DDR ok" at 23
            2          46          58             -             -  still running       banner "U-Boot"

      2 attempts in 58 bytes: 0 ready, 0 panicked, 1 reset before ready, 1 still running
      pending: ready "Started" at 53, cut off after 5 of its 7 bytes
      pending: stage "Starting kernel" at 53, cut off after 5 of its 15 bytes

       REACHED  PANICKED     RESET   RUNNING       FASTEST          MEAN       SLOWEST        IN  STEP
             2         0         0         1             -             -             -         -  banner
             1         0         0         0             -             -             -         -  stage "Starting kernel"
             1         0         1         0             -             -             -         -  stage "DDR ok"
             0         0         0         0             -             -             -         -  stage "never seen"
             0         0         0         0             -             -             -         -  ready

      """
    expect run_command(options, input: capture) == CommandResult { stdout: expected }
  })
}

test "a timestamp at a stage's first byte counts toward its time" {
  with_tool(() => {
    options = "{kernel_options} -t -s '[    2.500000] init'"
    capture = """
      U-Boot
      [    0.500000] Linux
      [    2.500000] init
      [    2.600000] Kernel panic
      U-Boot
      [    2.500000] init

      """
    expected = """
      ATTEMPT       START         END       ELAPSED          TOOK  OUTCOME             SEEN
            1           0          76     2.100000s     2.100000s  panicked            banner "U-Boot", stage "[    2.500000] init" at 28, panic "Kernel panic" at 63
            2          76         103     0.000000s             -  still running       banner "U-Boot", stage "[    2.500000] init" at 83

      2 attempts in 103 bytes: 0 ready, 1 panicked, 0 reset before ready, 1 still running

       REACHED  PANICKED     RESET   RUNNING       FASTEST          MEAN       SLOWEST        IN  STEP
             2         0         0         0             -             -             -         -  banner
             2         1         0         1     0.000000s     1.000000s     2.000000s         1  stage "[    2.500000] init"
             0         0         0         0             -             -             -         -  ready

      """
    expect run_command(options, input: capture) == CommandResult { stdout: expected }
  })
}

test "with no attempts there's no summary" {
  with_tool(() => {
    options = "{kernel_options} -s 'Starting kernel'"
    capture = """
      Starting kernel
      login:
      Starting k
      """
    expected = """
      0 attempts in 33 bytes: no banner was found
      pending: stage "Starting kernel" at 23, cut off after 10 of its 15 bytes

      """
    expect run_command(options, input: capture) == CommandResult { stdout: expected }
  })
}

// These tests run the real main on a simulated machine.
import shlex
import sim
import tasks
import unix
import server/scenarios { becomes_true, CommandResult, run_command, start_command, write_file }
import ./model
import ./samples

const marker_options = "-b U-Boot -p Oops --hang lockup -r login:"

const night_markers: List<Marker> = [
  Marker { kind: :banner, text: "U-Boot" },
  Marker { kind: :panic, text: "Oops" },
  Marker { kind: :hang, text: "lockup" },
  Marker { kind: :ready, text: "login:" },
]

const night = """
  noise
  U-Boot
  [    0.000000] Linux
  [    4.250000] init
  login: [    9.500000] Oops
  U-Boot
  [    0.100000] Linux
  [    1.300000] Oops
  U-Boot
  [   22.000000] soft lockup
  U-Boot
  logi
  """

const night_table = """
  ATTEMPT       START         END       ELAPSED  OUTCOME             SEEN
        1           6          81     9.500000s  ready               banner "U-Boot", ready "login:" at 54, panic "Oops" at 76
        2          81         129     1.200000s  panicked            banner "U-Boot", panic "Oops" at 124
        3         129         163     0.000000s  reset before ready  banner "U-Boot", hang "lockup" at 156
        4         163         174             -  still running       banner "U-Boot"

  4 attempts in 174 bytes: 1 ready, 1 panicked, 1 reset before ready, 1 still running (1 with a hang string)
  pending: ready "login:" at 170, cut off after 4 of its 6 bytes

  """

fn with_tool(scene: fn()) {
  scenarios.run(main, autostart: false, files: [("night.log", night), ("logs/a", "")], scene)
}

fn refusal(message: Str) -> CommandResult {
  CommandResult { exit_code: 2, stderr: "bootsplit: {message}\n" }
}

fn result_of(process: scenarios.HostProcess) -> CommandResult {
  exit_code = process.wait_for_exit(1m) else panic("the tool should have ended")
  CommandResult { exit_code, stdout: process.stdout(), stderr: process.stderr() }
}

test "a capture is read from a file or from standard input" with scenarios {
  with_tool(() => {
    expected = CommandResult { stdout: night_table }
    expect run_command("{marker_options} night.log") == expected
    expect run_command("{marker_options} -", input: night) == expected
    expect run_command(marker_options, input: night) == expected
  })
}

test "a capture with no banner has no table" with scenarios {
  with_tool(() => {
    expect run_command(marker_options).stdout == "0 attempts in 0 bytes: no banner was found\n"
    expect run_command(marker_options, input: [0xff, 0, 'U']).stdout == """
      0 attempts in 3 bytes: no banner was found
      pending: banner "U-Boot" at 2, cut off after 1 of its 6 bytes

      """
  })
}

test "a panic string that's only a part of a hang string isn't a panic" with scenarios {
  with_tool(() => {
    options = "-b U-Boot -p 'Kernel panic' --hang 'Kernel panic - not syncing: hung_task'"
    result = run_command(options, input: "U-Boot Kernel panic - not syncing: hung_task U-Boot")
    expect result.stdout.ends_with(
      ": 0 ready, 0 panicked, 1 reset before ready, 1 still running (1 with a hang string)\n"
    )
  })
}

test "a hang string makes an exception to a panic string inside it, and decides nothing"
    with scenarios {
  with_tool(() => {
    options = "-b U-Boot -p BUG: --hang 'BUG: soft lockup' -r login:"
    capture = """
      U-Boot
      watchdog: BUG: soft lockup - CPU#0
      login:
      U-Boot
      BUG: unable to handle page fault
      U-Boot
      watchdog: BUG: soft lockup - CPU#1

      """
    expected = """
      ATTEMPT       START         END       ELAPSED  OUTCOME             SEEN
            1           0          49             -  ready               banner "U-Boot", hang "BUG: soft lockup" at 17, ready "login:" at 42
            2          49          89             -  panicked            banner "U-Boot", panic "BUG:" at 56
            3          89         131             -  still running       banner "U-Boot", hang "BUG: soft lockup" at 106

      3 attempts in 131 bytes: 1 ready, 1 panicked, 0 reset before ready, 1 still running (2 with a hang string)

      """
    expect run_command(options, input: capture) == CommandResult { stdout: expected }
  })
}

test "a boot whose only panic string is inside a hang string didn't panic" with scenarios {
  with_tool(() => {
    options = "-b U-Boot -p 'Kernel panic' -r login: --hang 'Kernel panic - not syncing: hung_task'"
    capture = """
      U-Boot
      [    0.000000] Linux
      [  242.500000] Kernel panic - not syncing: hung_task: blocked tasks
      U-Boot
      login:

      """
    expected = """
      ATTEMPT       START         END       ELAPSED  OUTCOME             SEEN
            1           0          96   242.500000s  reset before ready  banner "U-Boot", hang "Kernel panic - not syncing: hung_task" at 43
            2          96         110             -  ready               banner "U-Boot", ready "login:" at 103

      2 attempts in 110 bytes: 1 ready, 0 panicked, 1 reset before ready, 0 still running (1 with a hang string)

      """
    expect run_command(options, input: capture) == CommandResult { stdout: expected }
  })
}

test "a hang string and a panic string both count if neither is inside the other" with scenarios {
  with_tool(() => {
    options = "-b U-Boot -p 'Kernel panic' -r login: --hang 'not syncing: hung_task'"
    capture = """
      U-Boot
      [    0.000000] Linux
      [  242.500000] Kernel panic - not syncing: hung_task: blocked tasks
      U-Boot
      login:

      """
    expected = """
      ATTEMPT       START         END       ELAPSED  OUTCOME             SEEN
            1           0          96   242.500000s  panicked            banner "U-Boot", panic "Kernel panic" at 43, hang "not syncing: hung_task" at 58
            2          96         110             -  ready               banner "U-Boot", ready "login:" at 103

      2 attempts in 110 bytes: 1 ready, 1 panicked, 0 reset before ready, 0 still running (1 with a hang string)

      """
    expect run_command(options, input: capture) == CommandResult { stdout: expected }
  })
}

test "elapsed time comes from the kernel's timestamps, and not from a logger's" with scenarios {
  with_tool(() => {
    options = "-b U-Boot -p 'Kernel panic' -r login:"
    capture = """
      [2027-01-06 23:59:50.100] U-Boot
      [2027-01-06 23:59:58.600] login:
      [2027-01-07 00:01:00.000] U-Boot
      [2027-01-07 00:01:03.000] [    0.000000] Linux
      [2027-01-07 00:01:09.000] [    4.250000] Kernel panic

      """
    expected = """
      ATTEMPT       START         END       ELAPSED  OUTCOME             SEEN
            1          26          92             -  ready               banner "U-Boot", ready "login:" at 59
            2          92         200     4.250000s  panicked            banner "U-Boot", panic "Kernel panic" at 187

      2 attempts in 200 bytes: 1 ready, 1 panicked, 0 reset before ready, 0 still running

      """
    expect run_command(options, input: capture) == CommandResult { stdout: expected }
  })
}

test "0x04 is an ordinary byte in a file or a pipe" with scenarios {
  with_tool(() => {
    options = "-b U-Boot -p 'Kernel panic' -r login:"
    capture = "U-Boot\nlogin:\n\x04U-Boot\nKernel panic\n"
    expected = """
      ATTEMPT       START         END       ELAPSED  OUTCOME             SEEN
            1           0          15             -  ready               banner "U-Boot", ready "login:" at 7
            2          15          35             -  panicked            banner "U-Boot", panic "Kernel panic" at 22

      2 attempts in 35 bytes: 1 ready, 1 panicked, 0 reset before ready, 0 still running

      """
    write_file("noisy.log", capture)
    expect run_command("{options} noisy.log") == CommandResult { stdout: expected }
    expect run_command(options, input: capture) == CommandResult { stdout: expected }
  })
}

test "markers that make no sense are refused" with scenarios {
  with_tool(() => {
    expect run_command("-r ok").stderr.contains("at least one --banner is required")
    expect run_command("--banner=").stderr.contains("can't be empty")
    expect run_command(each("-r ok", "--banner=")).exit_code == 2
    expect run_command("-b x -p ok -r ok") == refusal(`panic "ok" is also a ready string`)
    expect run_command("-b x --stage=").stderr.contains("can't be empty")
    expect run_command("-b U-Boot -p 'Kernel panic' -r login: -s login:", input: "U-Boot\nlogin:\n")
      == refusal(`ready "login:" is also a stage string`)
  })
}

test "markers that would need over 4 GB of tables are refused" with scenarios {
  with_tool(() => {
    every_byte = system.decode_file_name(List.filled_by(255, i => u8(i + 1)))
    expect run_command(shlex.join(["-b", every_byte.repeat(17_000)]))
      == refusal("the markers are too long to search for")
  })
}

test "a capture that can't be read is refused" with scenarios {
  with_tool(() => {
    expect run_command("-b x missing") == refusal(`"missing": no such file or folder`)
    expect run_command("-b x logs") == refusal(`"logs": it's a folder`)
  })
}

// Standard input that delivers its bytes and then fails, like a serial adapter that's unplugged.
shared type UnpluggedInput { input: List<u8> }

UnpluggedInput is Stdin {
  fn read(edit self, max_bytes: Int) -> Stdin.read {
    if @input.is_empty() { return :failed(:other) }
    chunk = copy @input.first_items(min(max_bytes, 50))
    @input.remove_range(0, chunk.size)
    :ok(chunk)
  }

  fn read_into(edit self, edit into: [u8]) -> Stdin.read_into {
    :ok(chunk) = @read(into.size) else return :failed(:other)
    for i, byte in chunk { into[i] = byte }
    :ok(chunk.size)
  }

  fn open_file(self) -> Stdin.open_file { :stream }
  fn stat_file(self) -> Stdin.stat_file { :stream }
}

test "a read that fails after any byte finishes the table for the bytes before it"
    with Stdout = system.FakeStdout.new(), Fs, Disk, FileInfo, FileControl = system.FakeDisk.new() {
  received = night.bytes[..each(1..=night.size)]
  times = each(false, true)
  options = Options {
    file: none,
    banners: ["U-Boot"],
    panics: ["Oops"],
    hangs: ["lockup"],
    readies: ["login:"],
    stages: [],
    times,
    follow: false,
  }

  with Stdin = UnpluggedInput { input: received } {
    expect run(options) fails :read_failed(`"standard input": the system reported an error`)
  }

  expect Stdout.out.utf8() == model.output(night_markers, received, has_times_option: times)
}

// Lets this many calls to the disk succeed, and fails the next. Asking a file's size doesn't count.
fn fail_disk_after(calls: Int) {
  scenarios.main_host().edit_disk(disk => { disk.failing_calls = [calls] })
}

// Returns the number of bytes that the totals say were read.
fn reported_size(output: Str) -> Int? {
  totals = try output.cut_text(" bytes: ").0.cut_last(' ').1
  totals.replace(",", "").to_int()
}

test "a disk that fails partway through a file finishes the table for what was read"
    with scenarios {
  with_tool(() => {
    capture = "{night}{"U".repeat(20_000)}".repeat(7)
    write_file("long.log", capture)
    follow = each("", "--follow")
    var sizes = List<Int>()
    for calls in 0..6 {
      fail_disk_after(calls)
      result = result_of(start_command("{marker_options} {follow} long.log"))
      size = reported_size(result.stdout) else 0
      sizes.push(size)

      // The two calls after the one that opens the capture look at standard output.
      name = if calls is 1 | 2 { "/dev/stdout" } else { "long.log" }
      expect result == CommandResult {
        ..refusal("\"{name}\": the system reported an error"),
        stdout: if size == 0 { "" } else { model.output(night_markers, capture.bytes[..size]) },
      }
    }

    expect sizes.is_sorted() and sizes.any(size => 0 < size < capture.size)
  })
}

test "a disk that fails while a file is followed finishes the table" with scenarios {
  with_tool(() => {
    process = start_command("{marker_options} -f night.log")
    _ = tasks.sleep(2s)
    write_file("night.log", "{night}n:")
    fail_disk_after(0)
    expect result_of(process) == CommandResult {
      ..refusal(`"night.log": the system reported an error`),
      stdout: night_table,
    }
  })
}

test "a table that can't be written is reported" with scenarios {
  with_tool(() => {
    process = start_command("{marker_options} night.log")
    process.close_output()
    expect process.wait_for_exit(1m) == 3
  })
}

test "rows are printed as a pipe delivers them, and a signal finishes the table" with scenarios {
  with_tool(() => {
    process = start_command(marker_options)
    process.type_text(night)
    expect becomes_true(1s, () => process.stdout().contains("reset before ready"))
    expect not process.stdout().contains("still running")
    (signal, exit_code) = each((unix.SignalKind.int, 130), (:term, 143), (:hup, 129))
    process.signal(signal)
    expect process.wait_for_exit(1s) == exit_code
    expect process.stdout() == night_table
    expect process.stderr() == "bootsplit: interrupted before the capture ended\n"
  })
}

test "a signal finishes the summary too" with scenarios {
  with_tool(() => {
    (source, exit_code) = each(("-", 130), ("-f night.log", 0))
    process = start_command("{marker_options} -s init {source}")
    process.type_text(night)
    _ = tasks.sleep(2s)
    expect not process.stdout().contains("REACHED")
    process.signal(:int)
    expect process.wait_for_exit(1s) == exit_code
    expect process.stdout()
      == model.output(night_markers + [Marker { kind: :stage, text: "init" }], night)
  })
}

test "a followed file gives the finished file's table, wherever its writer pauses" (pause: u8)
    with scenarios {
  with_tool(() => {
    write_file("live.log", night[..Int(pause) % night.size])
    process = start_command("{marker_options} -f live.log")
    _ = tasks.sleep(2s)

    // The signal comes before the next poll, and these bytes still count.
    write_file("live.log", night)
    process.signal(:int)
    expect process.wait_for_exit(1s) == 0
    expect process.stdout() == night_table
  })
}

test "a followed file's rows appear as it grows, and it mustn't shrink" with scenarios {
  with_tool(() => {
    write_file("live.log", "U-Boot Oops U-B")
    process = start_command("{marker_options} -f live.log")
    _ = tasks.sleep(2s)
    expect process.stdout() == ""
    write_file("live.log", "U-Boot Oops U-Boot")
    expect becomes_true(1s, () => process.stdout().contains("panicked"))

    write_file("live.log", "")
    expect process.wait_for_exit(1s) == 2
    expect process.stdout().contains("2 attempts in 18 bytes")
    expect process.stderr()
      == "bootsplit: \"live.log\": it was cut or rewritten while it was being read\n"
  })
}

test "a followed file that's started over isn't read on from the old offset" with scenarios {
  with_tool(() => {
    write_file("live.log", "U-Boot Oops ")
    process = start_command("{marker_options} -f live.log")
    _ = tasks.sleep(2s)

    // By the next poll, the new capture is already longer than the old one.
    write_file("live.log", "U-Boot U-Boot login: U-Boot")
    _ = tasks.sleep(2s)
    if process.exit_code() is none { process.signal(:int) }
    result = result_of(process)
    expect result.stdout == model.output(night_markers, "U-Boot Oops ")
    expect result.exit_code == 2
  })
}

test "a file is followed through long silences, and bursts that take several reads" with scenarios {
  with_tool(() => {
    var capture = ""
    write_file("live.log", capture)
    process = start_command("{marker_options} -f live.log")
    for _ in 0..3 {
      capture.add("{night}{"U".repeat(70_000)}")
      write_file("live.log", capture)
      _ = tasks.sleep(1m)
      expect process.exit_code() is none
    }

    process.signal(:int)
    expect result_of(process) == CommandResult { stdout: model.output(night_markers, capture) }
  })
}

test "following stops as soon as a row can't be written" with scenarios {
  with_tool(() => {
    process = start_command("{marker_options} -f night.log")
    _ = tasks.sleep(2s)
    process.close_output()
    write_file("night.log", "{night}U-Boot")
    expect process.wait_for_exit(1s) == 3
    expect process.stderr()
      == "bootsplit: the table is incomplete: \"standard output\": it's closed\n"
  })
}

test "only a file can be followed" with scenarios {
  with_tool(() => {
    result = run_command(each("-b x --follow", "-b x --follow -"))
    expect result.exit_code == 2 and result.stderr.contains("--follow needs a FILE")
    expect run_command("-b x --follow logs") == refusal(`"logs": it's a folder`)
  })
}

// Spells the markers as options, by long and short names. The kinds are mixed together, with each
// kind's markers still in order, and some are then given again.
fn any_options_for(markers: [Marker]) -> Text {
  var left = copy markers, given = List<Marker>()
  while not left.is_empty() {
    kind = sim.one_of(left).kind
    given.push(left.remove(left.find_where(marker => marker.kind == kind) else panic("it's there")))
    if Sim.below(4) == 0 { given.push(sim.one_of(given)) }
  }

  given
    .map(marker => {
      name = match marker.kind {
        :banner => sim.one_of(["-b ", "--banner ", "--banner="])
        :panic => sim.one_of(["-p ", "--panic ", "--panic="])
        :hang => sim.one_of(["--hang ", "--hang="])
        :ready => sim.one_of(["-r ", "--ready ", "--ready="])
        :stage => sim.one_of(["-s ", "--stage ", "--stage="])
      }

      "{name}{shlex.join([system.decode_file_name(marker.text)])}"
    })
    .join(" ")
}

type Source = file | standard_input | slow_pipe | growing_file

// Runs the tool to its end. The last two sources deliver the capture a few bytes at a time.
fn run_on(source: Source, options: Str, capture: [u8]) -> CommandResult {
  step = 1 + Sim.below(20)
  match source {
    :file => {
      write_file("any.log", capture)
      run_command("{options} any.log")
    }
    :standard_input => run_command(options, input: capture)
    :slow_pipe => {
      process = start_command(options)
      for chunk in capture.chunks(step) {
        process.type_bytes(chunk)
        _ = tasks.sleep(10ms)
      }

      process.close_input()
      result_of(process)
    }
    :growing_file => {
      write_file("any.log", "")
      process = start_command("{options} -f any.log")
      for size in 0..=capture.size by step {
        write_file("any.log", capture[..size])
        _ = tasks.sleep(250ms)
      }

      write_file("any.log", capture)
      process.signal(sim.one_of([:int, :term, :hup]))
      result_of(process)
    }
  }
}

test "any options and any capture print the model's table" (source: Source, size: u8)
    with scenarios {
  with_tool(() => {
    markers = samples.any_markers()
    times = sim.one_of(["", "", "-t", "--times"])
    options = "{any_options_for(markers)} {times}"
    capture = samples.any_capture(size % 30)
    trace((options, capture))
    expect run_on(source, options, capture)
      == CommandResult { stdout: model.output(markers, capture, has_times_option: times != "") }
  })
}

type DeviceSource = named | followed | redirected | terminal

// Runs the tool on a device that gives the capture and then reports an end.
fn run_on_device(source: DeviceSource, options: Str, capture: [u8]) -> CommandResult {
  write_file("/dev/ttyS0", capture)
  match source {
    :named => run_command("{options} /dev/ttyS0")
    :followed => run_command("{options} -f /dev/ttyS0")
    :redirected => {
      // The simulated /dev/stdin isn't linked to the input, but it's a device like all of /dev.
      write_file("/dev/stdin", "")
      run_command(options, input: capture)
    }
    :terminal => run_command(options, input: capture, has_terminal: true)
  }
}

test "a device's end is only a success before its first byte" (source: DeviceSource, size: u8)
    with scenarios {
  with_tool(() => {
    markers = samples.any_markers()
    capture = samples.any_capture(size % 30)
    result = run_on_device(source, any_options_for(markers), capture)
    expect result.stdout == model.output(markers, capture)
    expect result.exit_code == if capture.is_empty() { 0 } else { 2 }
    expect result.stderr.contains("the device stopped giving input") == not capture.is_empty()
  })
}

test "line noise anywhere in a capture gives the model's table" (noise: List<(u8, u8)>)
    with scenarios {
  with_tool(() => {
    var capture = copy night.bytes
    for (at, byte) in noise { capture[Int(at) % capture.size] = byte }
    expect run_command(marker_options, input: capture)
      == CommandResult { stdout: model.output(night_markers, capture) }
  })
}

test "a marker of any kind may have any bytes that an argument can" (drawn: List<u8>)
    with scenarios {
  with_tool(() => {
    tail = drawn.filter(byte => byte != 0)
    typed = system.decode_file_name(tail)
    options = shlex.join(["-bB{typed}", "-pP{typed}", "--hang=H{typed}", "-rR{typed}"])
    capture = ["B", "P", "B", "H", "R"].flat_map(letter => concat([letter, tail, [u8(0)]]))
    expect run_command(options, input: capture).stdout.ends_with(
      ": 1 ready, 1 panicked, 0 reset before ready, 0 still running (1 with a hang string)\n"
    )
  })
}

// Reading a file or a pipe, and what happens when an error or a signal ends that early.
import system
import tasks
import unix
import server/scenarios { becomes_true, CommandResult, run_command, start_command, write_file }
import ../command_line { Options }
import ../job
import ../markers { Marker }
import ../model
import ../problems { Problem }
import ./helpers {
  kernel_options, night, night_markers, night_options, night_table, refusal, result_of,
  with_disk_failing_after, with_tool,
}

// Standard input that delivers its bytes and then fails, like a serial adapter that's unplugged.
shared type UnpluggedInput { input: List<u8> }

UnpluggedInput is Stdin {
  fn read(edit self, max_bytes: Int) -> Stdin.read {
    if @input.is_empty() { return :failed(:other) }
    chunk = copy @input.first_items(min(max_bytes, 50))
    @input.remove_range(0, chunk.size)
    :ok(chunk)
  }

  fn read_into(edit self, edit into: [u8]) -> Stdin.read_into {
    :ok(chunk) = @read(into.size) else return :failed(:other)
    for i, byte in chunk { into[i] = byte }
    :ok(chunk.size)
  }

  fn open_file(self) -> Stdin.open_file { :stream }
  fn stat_file(self) -> Stdin.stat_file { :stream }
}

// Returns the number of bytes that the totals say were read.
fn reported_size(output: Str) -> Int? {
  totals = try output.cut_text(" bytes: ").0.cut_last(' ').1
  totals.replace(",", "").to_int()
}

test "a capture is read from a file or from standard input" with scenarios {
  with_tool(() => {
    expected = CommandResult { stdout: night_table }
    expect run_command("{night_options} night.log") == expected
    expect run_command("{night_options} -", input: night) == expected
    expect run_command(night_options, input: night) == expected
  })
}

test "a capture that can't be read is refused" with scenarios {
  with_tool(() => {
    expect run_command("-b x missing") == refusal(`"missing": no such file or folder`)
    expect run_command("-b x logs") == refusal(`"logs": it's a folder`)
  })
}

test "0x04 is an ordinary byte in a file or a pipe" with scenarios {
  with_tool(() => {
    capture = "U-Boot\nlogin:\n\x04U-Boot\nKernel panic\n"
    expected = """
      ATTEMPT       START         END       ELAPSED  OUTCOME             SEEN
            1           0          15             -  ready               banner "U-Boot", ready "login:" at 7
            2          15          35             -  panicked            banner "U-Boot", panic "Kernel panic" at 22

      2 attempts in 35 bytes: 1 ready, 1 panicked, 0 reset before ready, 0 still running

      """
    write_file("noisy.log", capture)
    expect run_command("{kernel_options} noisy.log") == CommandResult { stdout: expected }
    expect run_command(kernel_options, input: capture) == CommandResult { stdout: expected }
  })
}

test "rows are printed as a pipe delivers them, and a signal finishes the table" with scenarios {
  with_tool(() => {
    process = start_command(night_options)
    process.type_text(night)
    expect becomes_true(1s, () => process.stdout().contains("reset before ready"))
    expect not process.stdout().contains("still running")
    (signal, exit_code) = each((unix.SignalKind.int, 130), (:term, 143), (:hup, 129))
    process.signal(signal)
    expect process.wait_for_exit(1s) == exit_code
    expect process.stdout() == night_table
    expect process.stderr() == "bootsplit: interrupted before the capture ended\n"
  })
}

test "a signal finishes the summary too" with scenarios {
  with_tool(() => {
    (source, exit_code) = each(("-", 130), ("-f night.log", 0))
    process = start_command("{night_options} -s init {source}")
    process.type_text(night)
    _ = tasks.sleep(2s)
    expect not process.stdout().contains("REACHED")
    process.signal(:int)
    expect process.wait_for_exit(1s) == exit_code
    expect process.stdout()
      == model.output(night_markers + [Marker { kind: :stage, text: "init" }], night)
  })
}

test "a read that fails after any byte finishes the table for the bytes before it"
    with Stdout = system.FakeStdout.new(), Fs, Disk, FileInfo, FileControl = system.FakeDisk.new() {
  received = night.bytes[..each(1..=night.size)]
  times = each(false, true)
  options = Options {
    file: none,
    banners: ["U-Boot"],
    panics: ["Oops"],
    hangs: ["lockup"],
    readies: ["login:"],
    stages: [],
    times,
    follow: false,
    save: none,
  }

  with Stdin = UnpluggedInput { input: received } {
    expect job.run(options).reported()
      == [Problem { cause: :input, message: `"standard input": the system reported an error` }]
  }

  expect Stdout.out.utf8() == model.output(night_markers, received, has_times_option: times)
}

test "a disk that fails partway through a file finishes the table for what was read"
    with scenarios {
  with_tool(() => {
    capture = "{night}{"U".repeat(20_000)}".repeat(7)
    write_file("long.log", capture)
    follow = each("", "--follow")
    var sizes = List<Int>()
    for calls in 0..6 {
      result = with_disk_failing_after(
        calls,
        () => result_of(start_command("{night_options} {follow} long.log")),
      )
      size = reported_size(result.stdout) else 0
      sizes.push(size)

      // The two calls after the one that opens the capture look at standard output.
      name = if calls is 1 | 2 { "/dev/stdout" } else { "long.log" }
      expect result == CommandResult {
        ..refusal("\"{name}\": the system reported an error"),
        stdout: if size == 0 { "" } else { model.output(night_markers, capture.bytes[..size]) },
      }
    }

    expect sizes.is_sorted() and sizes.any(size => 0 < size < capture.size)
  })
}

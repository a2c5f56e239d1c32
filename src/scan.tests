import ./attempts { Outcome }
import ./markers { Marker }

fn example_markers() -> Markers {
  Markers.new([
    Marker { kind: :banner, text: "BOOT" },
    Marker { kind: :banner, text: "BOOT SPL" },
    Marker { kind: :banner, text: "====" },
    Marker { kind: :panic, text: "Oops" },
    Marker { kind: :panic, text: "not ready" },
    Marker { kind: :hang, text: "lockup" },
    Marker { kind: :ready, text: "ready" },
    Marker { kind: :ready, text: "BOOT>" },
    Marker { kind: :ready, text: "USB" },
    Marker { kind: :ready, text: "[9.000] up" },
    Marker { kind: :ready, text: "up [9.000]" },
    Marker { kind: :stage, text: "BOOT 2" },
    Marker { kind: :stage, text: "kernel" },
    Marker { kind: :stage, text: "init" },
  ])
}

fn attempts_in(capture: [u8]) -> List<Attempt> {
  window = Window { text: capture, offset: 0 }
  var progress = scan_bytes(example_markers(), window, capture.size, Tracker {})
  if progress.tracker.last_attempt(capture.size) is some(last) { progress.ended.push(last) }
  progress.ended
}

fn ranges(capture: [u8]) -> List<(Int, Int)> {
  attempts_in(capture).map(attempt => (Int(attempt.start()), Int(attempt.end)))
}

fn outcomes(capture: [u8]) -> List<Outcome> { attempts_in(capture).map(each => each.outcome()) }

fn elapsed(capture: [u8]) -> List<Int> { attempts_in(capture).map(each => each.elapsed() else -1) }

test "attempts run from one banner to the next" {
  expect ranges("") == []
  expect ranges("Oops ready") == []
  expect ranges("..BOOT..BOOTBOOT.") == [(2, 8), (8, 12), (12, 17)]
}

test "each outcome" {
  expect outcomes("BOOT ready BOOT Oops BOOT BOOT") == [:ready, :panicked, :reset, :running]
  expect outcomes("BOOT ready") == [:ready]
  expect outcomes("BOOT Oops") == [:panicked]
  expect outcomes("Oops ready BOOT") == [:running]
}

test "the first of a panic and a ready string decides" {
  expect outcomes("BOOT Oops ready Oops") == [:panicked]
  expect outcomes("BOOT ready Oops ready") == [:ready]
}

test "a hang is recorded, and decides nothing" {
  capture = "BOOT lockup BOOT lockup ready BOOT lockup"
  expect outcomes(capture) == [:reset, :ready, :running]
  expect attempts_in(capture).all(attempt => attempt.boot.hang is not none)
}

test "a marker inside a longer one doesn't count" {
  expect ranges("BOOT SPL") == [(0, 8)]
  expect outcomes("BOOT BOOT>") == [:ready]
  expect attempts_in("BOOT not ready")[0].boot.ready is none
}

test "an outcome string that runs into a banner doesn't hide it" {
  expect ranges("BOOT USBOOT") == [(0, 7), (7, 11)]
  expect outcomes("BOOT USBOOT") == [:ready, :running]
}

test "banners that overlap begin one attempt" {
  expect ranges("=======") == [(0, 7)]
  expect ranges("========") == [(0, 4), (4, 8)]
}

test "the elapsed time runs from an attempt's first timestamp to its highest" {
  expect elapsed("[9.000] BOOT [1.000] [3.500] BOOT BOOT [7.000]") == [2_500_000, -1, 0]
  expect elapsed("BOOT [1.000] [3.000] [0.000]") == [2_000_000]
}

fn took(capture: [u8]) -> List<Int> { attempts_in(capture).map(each => each.boot.took else -1) }

test "a boot took as long as its timestamps up to the deciding string say" {
  expect took("BOOT [1.000] [5.000] [3.000] ready [60.000] Oops ready") == [4_000_000]
  expect took("BOOT [1.000] [2.000] Oops [3.000] ready") == [1_000_000]
  expect took("[1.000] BOOT ready [2.000] Oops BOOT [1.000] [2.000] lockup") == [-1, -1]
}

test "a timestamp in a deciding string only counts at its first byte" {
  expect took("BOOT [1.000] [9.000] up") == [8_000_000]
  expect took("BOOT [9.000] up") == [0]
  expect took("BOOT [1.000] up [9.000]") == [0]
}

// Returns where the first attempt reached each stage, and how long that took.
fn stages(capture: [u8]) -> List<(Int, Int)> {
  reached = attempts_in(capture)[0].boot.stages.list
  reached.map(stage => (Int(stage.sighting.start), stage.time else -1))
}

test "a stage is reached where it first appears, if that's before the deciding string" {
  expect stages("init BOOT kernel [1.000] [3.000] init [4.000] kernel init")
    == [(10, -1), (33, 2_000_000)]
  expect stages("BOOT lockup kernel ready init") == [(12, -1)]
  expect stages("BOOT Oops kernel") == []
}

test "the furthest stage is the latest in the list, and not in the capture" {
  expect attempts_in("BOOT init kernel")[0].boot.stages.furthest()?.start == 5
  expect attempts_in("BOOT kernel BOOT")[1].boot.stages.furthest() is none
}

test "a stage hides a banner inside it, and decides nothing" {
  expect ranges("BOOT BOOT 2") == [(0, 11)]
  expect outcomes("BOOT init BOOT init") == [:reset, :running]
}

// Pieces that join up into markers, parts of markers, overlaps and timestamps.
table Piece | text: Str {
  boot      | "BOOT"
  spl       | " SPL"
  prompt    | ">"
  rule      | "==="
  oops      | "Oops"
  negation  | "not "
  ready     | "ready"
  lockup    | "lockup"
  us        | "US"
  version   | " 2"
  kernel    | "kernel"
  init      | "init"
  early     | "[ 1.000]"
  late      | "[2.500000]"
  bracket   | "["
}

test "a whole chunk gives what its single bytes do" (pieces: List<Piece>, left_over: u8) {
  capture = pieces.map(piece => piece.text).join("")
  window = Window { text: capture, offset: 1000 }
  count = capture.size - Int(left_over) % (capture.size + 1)
  markers = example_markers()
  expect scan_chunk(markers, window, count, Tracker {})
    == scan_bytes(markers, window, count, Tracker {})
}

// A slow model of the rules, which looks at the whole capture at once and shares no code with the
// splitter or the report.
import ./markers { Marker }

pub data Occurrence { marker: Marker, start: Int, end: Int }

// An attempt, with its times in microseconds. It has seen its banner, its furthest stage and its
// first string of each other kind.
pub data Row {
  start: Int,
  end: Int,
  elapsed: Int?,
  took: Int?,
  outcome: Text,
  seen: List<Occurrence>,
  stages: List<(Marker, Int?)>,  // These were reached, at these times. They're in the user's order.
}

// Returns every occurrence of a marker that isn't inside a longer one, in order.
fn occurrences(markers: [Marker], capture: [u8]) -> List<Occurrence> {
  var all = List<Occurrence>()
  for start in 0..capture.size {
    for marker in markers {
      end = start + marker.text.size
      if end <= capture.size and capture[start..end] == marker.text {
        all.push(Occurrence { marker, start, end })
      }
    }
  }

  all.filter(a => not all.any(b => b != a and b.start <= a.start and a.end <= b.end))
}

// Returns the microseconds in the timestamp that the text begins with, if it begins with one.
pub fn leading_time(text: [u8]) -> Int? {
  (inside, some(_)) = (try text.first_items(32).strip_prefix("[")).cut(']') else return none
  var whole = "", decimals = "", has_point = false
  for byte in inside {
    match byte {
      ' ' if whole.is_empty() and not has_point => {}
      '.' if not has_point => has_point = true
      '0'..='9' => if has_point { decimals.push(byte) } else { whole.push(byte) }
      else => return none
    }
  }

  if not 1 <= whole.size <= 8 or not 3 <= decimals.size <= 9 { return none }
  "{whole}{decimals.pad_end(6, '0').first_bytes(6)}".to_int()
}

// A timestamp belongs to the range that its first byte is in.
fn elapsed(capture: [u8], start: Int, end: Int) -> Int? {
  times = List.filled_by(end - start, i => leading_time(capture[start + i..])).filter_map(t => t)
  (try times.max()) - (try times.first())
}

pub fn rows(markers: [Marker], capture: [u8]) -> List<Row> {
  all = occurrences(markers, capture)
  var banners = List<Occurrence>()
  for found in all {
    if found.marker.kind is :banner and banners.all(earlier => earlier.end <= found.start) {
      banners.push(found)
    }
  }

  List.filled_by(banners.size, i => {
    start = banners[i].start
    end = banners.get(i + 1)?.start else capture.size
    inside = all.filter(found => start <= found.start < end)
    deciding = inside.first_where(found => found.marker.kind is :panic | :ready)
    outcome = match deciding {
      some(found) => if found.marker.kind is :panic { "panicked" } else { "ready" }
      none => if i + 1 < banners.size { "reset before ready" } else { "still running" }
    }

    undecided = inside.filter(found => found.start < (deciding?.start else end))
    reached = markers
      .filter(marker => marker.kind is :stage)
      .filter_map(marker => undecided.first_where(found => found.marker == marker))
    seen = inside.filter(found => {
      if found.marker.kind is :stage { return reached.last() == found }
      inside.first_where(other => other.marker.kind == found.marker.kind) == found
    })

    stages = reached.map(found => (found.marker, elapsed(capture, start, found.start + 1)))
    took = if deciding is some(found) { elapsed(capture, start, found.start + 1) } else { none }
    Row { start, end, elapsed: elapsed(capture, start, end), took, outcome, seen, stages }
  })
}

// Returns the markers whose beginning, but not the whole, is how the capture ends, each with the
// size of the longest such beginning.
pub fn pending(markers: [Marker], capture: [u8]) -> List<(Marker, Int)> {
  var all = List<(Marker, Int)>()
  for marker in markers {
    for size in reverse 1..marker.text.size {
      if capture.ends_with(marker.text[..size]) {
        all.push((marker, size))
        break
      }
    }
  }

  all
}

// This leaves out escapes, so it only suits plain text.
fn label(marker: Marker) -> Text { "{marker.kind.name} \"{marker.text.utf8_lossy()}\"" }

fn time_columns(times: [Text]) -> Text { times.map(time => time.pad_start(12)).join("  ") }

fn line(number: Str, start: Str, end: Str, times: [Text], outcome: Str, seen: Str) -> Text {
  numbers = "{number.pad_start(7)}  {start.pad_start(10)}  {end.pad_start(10)}"
  "{numbers}  {time_columns(times)}  {outcome.pad_end(18)}  {seen}\n"
}

fn seconds(time: Int?) -> Text {
  digits = (time else return "-").zero_pad(7)
  "{digits.first_bytes(digits.size - 6)}.{digits.last_bytes(6)}s"
}

fn row_line(number: Int, row: Row, time_count: Int) -> Text {
  times = [row.elapsed, row.took].map(time => seconds(time))
  strings = row.seen[1..].map(found => ", {label(found.marker)} at {found.start}")
  seen = label(row.seen[0].marker) + strings.join("")
  line("{number}", "{row.start}", "{row.end}", times[..time_count], row.outcome, seen)
}

fn totals(all: [Row]) -> Text {
  if all.is_empty() { return "no banner was found" }
  counts = ["ready", "panicked", "reset before ready", "still running"].map(outcome => {
    "{all.count(row => row.outcome == outcome).with_commas()} {outcome}"
  })

  hangs = all.count(row => row.seen.any(found => found.marker.kind is :hang))
  counts.join(", ") + if hangs > 0 { " ({hangs.with_commas()} with a hang string)" } else { "" }
}

// An attempt's number, and its time for a step that it reached.
data Arrival { number: Int, time: Int? }

fn summary_line(counts: [Int], times: [Text], slowest_number: Str, step: Str) -> Text {
  count_columns = counts.map(count => "{count}".pad_start(8)).join("  ")
  "{count_columns}  {time_columns(times)}  {slowest_number.pad_start(8)}  {step}\n"
}

// `ended` has the attempts that got no further than this step.
fn step_line(step: Str, arrivals: [Arrival], ended: [Row]) -> Text {
  counts = [Int(arrivals.size)]
    + ["panicked", "reset before ready", "still running"].map(outcome => {
      Int(ended.count(row => row.outcome == outcome))
    })

  times = arrivals.filter_map(arrival => arrival.time)
  slowest = times.max() else return summary_line(counts, ["-", "-", "-"], "-", step)
  mean = Int(times.sum(time => i128(time)) / times.size)
  number = arrivals.filter(arrival => arrival.time == slowest)[0].number
  summary_line(counts, [seconds(times.min()), seconds(mean), seconds(slowest)], "{number}", step)
}

fn summary(markers: [Marker], all: [Row]) -> Text {
  var out = "\n REACHED  PANICKED     RESET   RUNNING  "
  out.add("{time_columns(["FASTEST", "MEAN", "SLOWEST"])}        IN  STEP\n")
  begun = List.filled_by(all.size, i => Arrival { number: i + 1, time: none })
  out.add(step_line("banner", begun, all.filter(row => row.stages.is_empty())))
  for marker in markers.filter(marker => marker.kind is :stage) {
    var arrivals = List<Arrival>()
    for i, row in all {
      for (stage, time) in row.stages {
        if stage == marker { arrivals.push(Arrival { number: i + 1, time }) }
      }
    }

    ended = all.filter(row => row.stages.last() is some((furthest, _)) and furthest == marker)
    out.add(step_line(label(marker), arrivals, ended))
  }

  var readies = List<Arrival>()
  for i, row in all {
    if row.outcome == "ready" { readies.push(Arrival { number: i + 1, time: row.took }) }
  }

  out + step_line("ready", readies, [])
}

// Returns all that the program should print for this capture.
pub fn output(markers: [Marker], capture: [u8], has_times_option: Bool = false) -> Text {
  all = rows(markers, capture)
  is_timed = has_times_option or markers.any(marker => marker.kind is :stage)
  time_names: List<Text> = if is_timed { ["ELAPSED", "TOOK"] } else { ["ELAPSED"] }
  var out = ""
  if not all.is_empty() {
    out.add(line("ATTEMPT", "START", "END", time_names, "OUTCOME", "SEEN"))
    for i, row in all { out.add(row_line(i + 1, row, time_names.size)) }
    out.add("\n")
  }

  out.add("{all.size.with_noun("attempt")} in {capture.size.with_noun("byte")}: {totals(all)}\n")
  for (marker, size) in pending(markers, capture) {
    out.add("pending: {label(marker)} at {capture.size - size}, ")
    out.add("cut off after {size} of its {marker.text.size} bytes\n")
  }

  if is_timed and not all.is_empty() { out.add(summary(markers, all)) }
  out
}

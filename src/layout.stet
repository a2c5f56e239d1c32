// What the printed table has to say, for the report's claims. None of this is ever run.
import ./attempts { Attempt, Outcome, Sighting }
import ./figures
import ./markers { Marker }
import ./report
import ./splitter { Pending }
import ./summary { Step }

pub spec fn escaped(point: Int) -> [u8] {
  code = u32.of(point) else return []
  char = Char.of(code) else return []
  if char == '\n' { return `\n` }
  if char == '\r' { return `\r` }
  if char == '"' or char == '\\' { return "\\{char}" }
  if char.is_unsafe_to_print() { "\\u\{{Int(char).hex(1)}}" } else { "{char}" }
}

pub spec fn quoted_text(text: [u8]) -> [u8] { utf8_chars(text).flat_map(point => escaped(point)) }

spec fn escaped_byte(byte: u8) -> [u8] {
  if byte < 0x80 { escaped(byte) } else { "\\x{Int(byte).hex(2)}" }
}

// A marker that isn't UTF-8 is shown byte by byte.
pub spec fn quoted_bytes(text: [u8]) -> [u8] { text.flat_map(byte => escaped_byte(byte)) }

// A marker's kind and its quoted text.
pub spec fn label(marker: Marker) -> [u8] {
  opaque
  quoted = if marker.text.utf8() is none {
    quoted_bytes(marker.text)
  } else {
    quoted_text(marker.text)
  }

  marker.kind.name.bytes + " \"" + quoted + "\""
}

pub spec fn name(markers: [Marker], index: Int) -> [u8] {
  marker = markers.get(index) else return []
  label(marker)
}

pub spec fn time_cell(time: Int?) -> [u8] {
  micros = time else return "-"
  decimal(micros / 1_000_000) + "." + zero_padded(micros % 1_000_000, 6) + "s"
}

pub spec fn outcome_words(outcome: Outcome) -> [u8] {
  match outcome {
    :ready => "ready"
    :panicked => "panicked"
    :reset => "reset before ready"
    :running => "still running"
  }
}

pub spec fn strings_cell(markers: [Marker], strings: [Sighting]) -> [u8] {
  strings.flat_map(seen => ", " + name(markers, seen.marker) + " at " + decimal(seen.start))
}

pub spec fn column(cell: [u8], width: Int) -> [u8] {
  opaque
  cell.pad_start(width, ' ') + "  "
}

// ATTEMPT, START, END, ELAPSED and, if times were asked for, TOOK.
pub spec fn number_columns(is_timed: Bool, number: Int, attempt: Attempt) -> [u8] {
  took: [u8] = if is_timed { column(time_cell(attempt.boot.took), 12) } else { "" }
  column(decimal(number), 7)
    + column(decimal(attempt.boot.banner.start), 10)
    + column(decimal(attempt.end), 10)
    + column(time_cell(attempt.elapsed()), 12)
    + took
}

pub spec fn row(markers: [Marker], is_timed: Bool, number: Int, attempt: Attempt) -> [u8] {
  number_columns(is_timed, number, attempt)
    + outcome_words(attempt.outcome()).pad_end(18, ' ')
    + "  "
    + name(markers, attempt.boot.banner.marker)
    + strings_cell(markers, report.strings_in_order(attempt))
    + "\n"
}

pub spec fn heading(is_timed: Bool) -> [u8] {
  if is_timed {
    "ATTEMPT       START         END       ELAPSED          TOOK  OUTCOME             SEEN\n"
  } else {
    "ATTEMPT       START         END       ELAPSED  OUTCOME             SEEN\n"
  }
}

// The heading, if there are any attempts, and then a row for each, numbered from 1.
pub spec fn rows(markers: [Marker], is_timed: Bool, attempts: [Attempt]) -> [u8] {
  last = attempts.last() else return []
  above: [u8] = if attempts.size == 1 {
    heading(is_timed)
  } else {
    rows(markers, is_timed, attempts[..attempts.size - 1])
  }

  above + row(markers, is_timed, attempts.size, last)
}

pub spec fn outcome_count(attempts: [Attempt], outcome: Outcome) -> Int {
  attempts.count(attempt => attempt.outcome() == outcome)
}

pub spec fn hang_count(attempts: [Attempt]) -> Int {
  attempts.count(attempt => attempt.boot.hang is not none)
}

spec fn total(attempts: [Attempt], outcome: Outcome) -> [u8] {
  decimal_with_commas(outcome_count(attempts, outcome)) + " " + outcome_words(outcome)
}

pub spec fn totals(attempts: [Attempt]) -> [u8] {
  if attempts.size == 0 { return "no banner was found" }
  counts = total(attempts, :ready)
    + ", "
    + total(attempts, :panicked)
    + ", "
    + total(attempts, :reset)
    + ", "
    + total(attempts, :running)
  hangs = hang_count(attempts)
  if hangs == 0 {
    counts
  } else {
    counts + " (" + decimal_with_commas(hangs) + " with a hang string)"
  }
}

spec fn counted(count: Int, noun: [u8]) -> [u8] {
  decimal_with_commas(count) + " " + if count == 1 { noun } else { noun + "s" }
}

// The line of totals, which is set apart from any rows.
pub spec fn totals_line(attempts: [Attempt], capture_size: Int) -> [u8] {
  gap: [u8] = if attempts.size > 0 { "\n" } else { "" }
  gap
    + counted(attempts.size, "attempt")
    + " in "
    + counted(capture_size, "byte")
    + ": "
    + totals(attempts)
    + "\n"
}

pub spec fn pending_line(pending: Pending, capture_size: Int) -> [u8] {
  opaque
  "pending: "
    + label(pending.marker)
    + " at "
    + decimal(pending.start)
    + ", cut off after "
    + signed_decimal(capture_size - pending.start)
    + " of its "
    + decimal(pending.marker.text.size)
    + " bytes\n"
}

// REACHED, PANICKED, RESET and RUNNING.
pub spec fn count_columns(attempts: [Attempt], step: Step) -> [u8] {
  column(decimal(figures.reached_count(attempts, step)), 8)
    + column(decimal(figures.ended_count(attempts, step, :panicked)), 8)
    + column(decimal(figures.ended_count(attempts, step, :reset)), 8)
    + column(decimal(figures.ended_count(attempts, step, :running)), 8)
}

// FASTEST, MEAN, SLOWEST and IN.
pub spec fn time_columns(attempts: [Attempt], step: Step) -> [u8] {
  slowest = figures.slowest(attempts, step)
  number: [u8] = if slowest is some(found) { signed_decimal(found.number) } else { "-" }
  column(time_cell(figures.fastest_time(attempts, step)), 12)
    + column(time_cell(figures.mean_time(attempts, step)), 12)
    + column(time_cell(slowest?.time), 12)
    + column(number, 8)
}

pub spec fn step_name(markers: [Marker], step: Step) -> [u8] {
  match step {
    :banner => "banner"
    :stage(index) => name(markers, index)
    :ready => "ready"
  }
}

pub spec fn step_line(markers: [Marker], attempts: [Attempt], step: Step) -> [u8] {
  opaque
  count_columns(attempts, step) + time_columns(attempts, step) + step_name(markers, step) + "\n"
}

pub spec fn step_lines(markers: [Marker], attempts: [Attempt], steps: [Step]) -> [u8] {
  steps.flat_map(step => step_line(markers, attempts, step))
}

pub spec fn summary_lines(markers: [Marker], attempts: [Attempt]) -> [u8] {
  "\n REACHED  PANICKED     RESET   RUNNING       FASTEST          MEAN       SLOWEST        IN  STEP\n"
    + step_lines(markers, attempts, figures.steps_in_order(markers))
}

// All that's printed for a capture.
pub spec fn whole_table(
  markers: [Marker],
  is_timed: Bool,
  attempts: [Attempt],
  pending: [Pending],
  capture_size: Int,
) -> [u8] {
  rows(markers, is_timed, attempts)
    + totals_line(attempts, capture_size)
    + pending.flat_map(one => pending_line(one, capture_size))
    + if is_timed and attempts.size > 0 { summary_lines(markers, attempts) } else { "" }
}

// The table of attempts, its totals and its summary. Columns have fixed widths, so that each row
// can be printed as soon as its attempt ends.
import ./attempts { Attempt, Outcome, OutcomeCounts, Sighting, no_outcomes }
import ./figures
import ./layout
import ./markers { Marker }
import ./splitter { Ending, Pending }
import ./summary { Step, Summary, Tally }
import ./timestamps { Micros }

// A table begins with its heading, or with its totals if it has no rows. `--save` knows last
// night's table by these, so it would refuse every table that was saved before one of them changed.
pub const heading_start = "ATTEMPT       START"
pub const empty_table_start = totals_start(0)

const summary_heading = " REACHED  PANICKED     RESET   RUNNING       FASTEST          MEAN       SLOWEST        IN  STEP\n"

pub type Report {
  labels: List<Text>,  // This has each marker as it's printed.
  pub readonly is_timed: Bool,
  attempt_count: Size = 0,
  by_outcome: OutcomeCounts = no_outcomes,
  hang_count: Size = 0,
  steps: List<Step>,
  summary: Summary,  // This is only kept up if the report is timed.
  pub readonly markers: ProofOnly<List<Marker>>,
  pub readonly shown: ProofOnly<List<Attempt>> = proof_only([]),
}
  claim @labels.size == @markers.size
    and every i in 0..@labels.size { @labels[i].bytes == layout.label(@markers[i]) }
  claim @steps == figures.steps_in_order(@markers)
  claim if @is_timed { @summary.is_of(@markers.size, @shown) }
  claim @attempt_count == @shown.size and @hang_count == layout.hang_count(@shown)
  claim every outcome: Outcome {
    @by_outcome[Int(outcome)] == layout.outcome_count(@shown, outcome)
  }

pub fn Report.new(markers: [Marker], is_timed: Bool) -> Report {
  claim result.markers == markers and result.is_timed == is_timed and result.shown.size == 0

  Report {
    labels: markers.map(label),
    is_timed,
    steps: summary.steps_of(markers),
    summary: Summary.new(markers),
    markers: proof_only(markers),
  }
}

// Returns the rows for the next attempts. The heading comes with the first row.
pub fn Report.rows(edit self, attempts: [Attempt]) -> Text {
  claim @markers == old @markers and @is_timed == old @is_timed and @shown == old @shown + attempts
  claim layout.rows(@markers, @is_timed, @shown)
    == layout.rows(@markers, @is_timed, old @shown) + result.bytes

  var out = ""
  for index, attempt in attempts {
    invariant @shown == old @shown + attempts[..index] and @attempt_count == @shown.size
    invariant layout.rows(@markers, @is_timed, @shown)
      == layout.rows(@markers, @is_timed, old @shown) + out.bytes

    if @attempt_count == 0 { out.add(heading(@is_timed)) }
    @attempt_count += 1
    @by_outcome[Int(attempt.outcome())] += 1
    if attempt.boot.hang is not none { @hang_count += 1 }
    if @is_timed {
      spec before = @summary
      @summary.add(@attempt_count, attempt)
      proof summary.one_more_attempt(before, @summary, @markers.size, @shown, attempt)
    }

    @shown = proof_only(@shown + [attempt])
    @add_row(attempt, edit out)
  }

  out
}

// Returns the last rows, the totals, the pending markers and any summary.
pub fn Report.finish(edit self, ending: Ending) -> Text {
  claim layout.rows(old @markers, old @is_timed, old @shown) + result.bytes == layout.whole_table(
    old @markers,
    old @is_timed,
    old @shown + ending.attempts,
    ending.pending,
    ending.capture_size,
  )

  var out = @rows(ending.attempts)
  if @attempt_count > 0 { out.add("\n") }
  out.add(totals_start(@attempt_count))
  out.add("{ending.capture_size.with_noun("byte", "bytes")}: {@totals()}\n")
  for pending in ending.pending { out.add(pending_line(pending, ending.capture_size)) }
  if @is_timed and @attempt_count > 0 { out.add(@summary_text()) }
  out
}

fn heading(is_timed: Bool) -> Text {
  claim result.bytes == layout.heading(is_timed)

  took = if is_timed { "        TOOK  " } else { "" }
  "{heading_start}         END       ELAPSED  {took}OUTCOME             SEEN\n"
}

fn Report.add_row(self, attempt: Attempt, edit out: Text) {
  claim out.bytes == (old out).bytes + layout.row(@markers, @is_timed, @attempt_count, attempt)

  add_column("{@attempt_count}", 7, edit out)
  add_column("{attempt.start()}", 10, edit out)
  add_column("{attempt.end}", 10, edit out)
  add_column(time_cell(attempt.elapsed()), 12, edit out)
  if @is_timed { add_column(time_cell(attempt.boot.took), 12, edit out) }
  prove out.bytes == (old out).bytes + layout.number_columns(@is_timed, @attempt_count, attempt)
  out.add("{attempt.outcome().label.pad_end(18)}  {@label_of(attempt.boot.banner.marker)}")
  spec before_strings = out.bytes
  strings = strings_in_order(attempt)
  for index, sighting in strings {
    invariant out.bytes == before_strings + layout.strings_cell(@markers, strings[..index])

    out.add(", {@label_of(sighting.marker)} at {sighting.start}")
  }

  out.add("\n")
}

fn Report.label_of(self, marker: Size) -> Str {
  claim result.bytes == layout.name(@markers, marker)

  @labels.get(marker) else panic("the report and the splitter have the same markers")
}

fn add_column(cell: Str, width: Size, edit out: Text) {
  claim out.bytes == (old out).bytes + layout.column(cell.bytes, width)

  out.add("{cell.pad_start(width)}  ")
}

fn time_cell(time: Micros?) -> Text {
  claim result.bytes == layout.time_cell(time)

  micros = time else return "-"
  "{micros / 1_000_000}.{(micros % 1_000_000).zero_pad(6)}s"
}

pub fn strings_in_order(attempt: Attempt) -> List<Sighting> {
  claim never panics
  claim terminates
  claim is_permutation(
    result,
    [
      attempt.boot.panic,
      attempt.boot.hang,
      attempt.boot.ready,
      attempt.boot.stages.furthest(),
    ].filter_map(seen => seen),
  )
  claim every i in 1..result.size { result[i - 1].start <= result[i].start }

  boot = attempt.boot
  strings = [boot.panic, boot.hang, boot.ready, boot.stages.furthest()].filter_map(seen => seen)
  strings.sorted_by(seen => seen.start)
}

fn totals_start(attempt_count: Size) -> Text {
  "{attempt_count.with_noun("attempt", "attempts")} in "
}

fn Report.totals(self) -> Text {
  claim result.bytes == layout.totals(@shown)

  if @attempt_count == 0 { return "no banner was found" }
  counts = Outcome.all.map(outcome => "{@by_outcome[Int(outcome)].with_commas()} {outcome.label}")
  hangs = if @hang_count > 0 { " ({@hang_count.with_commas()} with a hang string)" } else { "" }
  "{counts.join(", ")}{hangs}"
}

fn pending_line(pending: Pending, capture_size: Size) -> Text {
  claim result.bytes == layout.pending_line(pending, capture_size)

  progress = "{capture_size - pending.start} of its {pending.marker.text.size} bytes"
  "pending: {label(pending.marker)} at {pending.start}, cut off after {progress}\n"
}

fn Report.summary_text(self) -> Text {
  require @is_timed
  claim result.bytes == layout.summary_lines(@markers, @shown)

  var out = "\n{summary_heading}"
  spec top = out.bytes
  for index, step in @steps {
    invariant out.bytes == top + layout.step_lines(@markers, @shown, @steps[..index])

    out.add(@step_line(step))
  }

  out
}

fn Report.step_line(self, step: Step) -> Text {
  require @is_timed
  claim result.bytes == layout.step_line(@markers, @shown, step)

  tally = @summary.tally(step)
  prove tally.is_of(@shown, step)
  "{count_columns(tally)}{time_columns(tally)}{@step_name(step)}\n"
}

fn count_columns(tally: Tally) -> Text {
  claim every attempts: [Attempt], step: Step {
    if tally.is_of(attempts, step) { result.bytes == layout.count_columns(attempts, step) }
  }

  var out = ""
  add_column("{tally.reached}", 8, edit out)
  add_column("{tally.by_outcome[Int(Outcome.panicked)]}", 8, edit out)
  add_column("{tally.by_outcome[Int(Outcome.reset)]}", 8, edit out)
  add_column("{tally.by_outcome[Int(Outcome.running)]}", 8, edit out)
  out
}

fn time_columns(tally: Tally) -> Text {
  claim every attempts: [Attempt], step: Step {
    if tally.is_of(attempts, step) { result.bytes == layout.time_columns(attempts, step) }
  }

  var out = ""
  add_column(time_cell(tally.spread?.fastest), 12, edit out)
  add_column(time_cell(tally.spread?.mean()), 12, edit out)
  add_column(time_cell(tally.spread?.slowest), 12, edit out)
  add_column(tally.spread.map(spread => "{spread.slowest_attempt}") else "-", 8, edit out)
  out
}

fn Report.step_name(self, step: Step) -> Str {
  match step {
    :banner => "banner"
    :stage(index) => @label_of(index)
    :ready => "ready"
  }
}

// Returns a marker's kind and its quoted text, on one line even if the text has a line break.
pub fn label(marker: Marker) -> Text {
  claim result.bytes == layout.label(marker)

  quoted = if marker.text.utf8() is some(text) {
    quote_text(text)
  } else {
    quote_bytes(marker.text)
  }

  "{marker.kind.name} \"{quoted}\""
}

fn quote_text(text: Str) -> Text {
  claim result.bytes == layout.quoted_text(text.bytes)

  var out = ""
  for char in text.chars {
    invariant out.bytes + layout.quoted_text(_rest.bytes) == layout.quoted_text(text.bytes)

    add_escaped(char, edit out)
  }

  out
}

fn quote_bytes(bytes: [u8]) -> Text {
  claim result.bytes == layout.quoted_bytes(bytes)

  var out = ""
  for byte in bytes {
    if byte < 0x80 { add_escaped(Char(byte), edit out) } else { out.add("\\x{Int(byte).hex(2)}") }
  }

  out
}

fn add_escaped(char: Char, edit out: Text) {
  claim out.bytes == (old out).bytes + layout.escaped(Int(char))

  match char {
    '\n' => out.add(`\n`)
    '\r' => out.add(`\r`)
    '"' | '\\' => out.add("\\{char}")
    _ if char.is_unsafe_to_print() => out.add("\\u\{{Int(char).hex(1)}}")
    else => out.push_char(char)
  }
}

expect label(Marker { kind: :ready, text: "\r\n\"é\\\u{1b}" }) == `ready "\r\n\"é\\\u{1b}"`

expect label(Marker { kind: :banner, text: [0xa9, ' ', '\n', 0xc3, 0xa9] })
  == `banner "\xa9 \n\xc3\xa9"`

// Joins the splitter to the report, so a capture's bytes go in and its table's text comes out.
import ./layout
import ./markers { Markers }
import ./report { Report }
import ./scan
import ./splitter { Pending, Splitter, are_pending }

pub type Pipeline {
  pub readonly splitter: Splitter,
  pub readonly report: Report,
  pub readonly written: ProofOnly<List<u8>> = proof_only([]),
}
  claim @report.markers == @splitter.markers.list and @report.shown == @splitter.returned
  claim @written == layout.rows(@report.markers, @report.is_timed, @report.shown)

pub fn Pipeline.new(take markers: Markers, is_timed: Bool) -> Pipeline {
  claim identical(result.splitter.markers, old markers)
    and result.report.is_timed == is_timed
    and result.splitter.pushed.size == 0
    and result.written.size == 0

  report = Report.new(markers.list, is_timed)
  Pipeline { splitter: Splitter.new(markers), report }
}

// Takes the capture's next bytes, and returns the rows of the attempts that they end.
pub fn Pipeline.push(edit self, chunk: [u8]) -> Text {
  claim identical(@splitter.markers, old @splitter.markers)
    and @report.is_timed == old @report.is_timed
  claim @splitter.pushed == old @splitter.pushed + chunk and @written == old @written + result.bytes

  rows = @report.rows(@splitter.push(chunk))
  @written = proof_only(@written + rows.bytes)
  rows
}

pub fn Pipeline.is_empty(self) -> Bool {
  claim result == (@splitter.pushed.size == 0)

  @splitter.capture_size() == 0
}

// Ends the capture, and returns the rest of the table.
pub fn Pipeline.finish(take self) -> Text {
  claim (old self).is_completed_by(result.bytes)

  var report = take @report
  report.finish(@splitter.finish())
}

// With `rest`, the text that was returned makes up the table of all the bytes that were pushed.
pub spec fn Pipeline.is_completed_by(self, rest: [u8]) -> Bool {
  @splitter.pushed.size > Size.max_items()
    or is_table_of(@written + rest, @splitter.markers, @report.is_timed, @splitter.pushed)
}

pub spec fn is_table_of(text: [u8], markers: Markers, is_timed: Bool, capture: [u8]) -> Bool {
  require capture.size <= Size.max_items()

  attempts = scan.attempts_of(markers, capture)
  any pending: List<Pending> {
    are_pending(pending, markers.list, capture)
      and text == layout.whole_table(markers.list, is_timed, attempts, pending, capture.size)
  }
}

// A capture has only one table, so not a byte of it depends on how the capture was read.
pub proof fn one_table_per_capture(
  a: [u8],
  b: [u8],
  markers: Markers,
  is_timed: Bool,
  capture: [u8],
) {
  require capture.size <= Size.max_items()
  require is_table_of(a, markers, is_timed, capture), is_table_of(b, markers, is_timed, capture)
  claim a == b  // Only the pending markers could differ, and they have one answer too.
}

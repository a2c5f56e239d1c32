// Splits a capture that arrives a read at a time. It keeps only the attempt that's under way, and
// the few bytes whose meaning depends on the next read.
import ./attempts { Attempt, Tracker }
import ./markers { Marker, Markers }
import ./scan { Window }
import ./timestamps

pub type Splitter {
  pub readonly markers: Markers,
  tracker: Tracker = Tracker {},
  scanned: Size = 0,    // This many bytes have been scanned,
  held: List<u8> = [],  // and these came after them.
}

// The capture ends, from `start` on, with only the beginning of this marker.
pub data Pending { marker: Marker, start: Size }

// What's left to report when the capture ends.
pub data Ending { attempts: List<Attempt>, pending: List<Pending>, capture_size: Size }

pub fn Splitter.new(take markers: Markers) -> Splitter { Splitter { markers } }

// Takes the capture's next bytes, and returns the attempts that they end.
pub fn Splitter.push(edit self, chunk: [u8]) -> List<Attempt> {
  @held.extend(chunk)
  count = settled_size(@markers, @held)
  progress = scan.scan_chunk(@markers, Window { text: @held, offset: @scanned }, count, @tracker)
  @tracker = progress.tracker
  @scanned += count
  @held.remove_range(0, count)
  progress.ended
}

// Ends the capture. No more bytes can come, so the held ones mean what they say now.
pub fn Splitter.finish(self) -> Ending {
  var progress =
    scan.scan_chunk(@markers, Window { text: @held, offset: @scanned }, @held.size, @tracker)
  capture_size = @scanned + @held.size
  if progress.tracker.last_attempt(capture_size) is some(last) { progress.ended.push(last) }
  Ending { attempts: progress.ended, pending: @pending(), capture_size }
}

fn Splitter.pending(self) -> List<Pending> {
  var pending = List<Pending>()
  for marker in @markers.list {
    start = marker.cut_off_start(@held)
    if start < @held.size { pending.push(Pending { marker, start: @scanned + start }) }
  }

  pending
}

// Returns how many bytes come before the first marker or timestamp that the text's end cuts off.
fn settled_size(markers: Markers, text: [u8]) -> Size {
  var size = timestamps.cut_off_start(text)
  for marker in markers.list { size = min(size, marker.cut_off_start(text)) }
  size
}

// Splits a capture that arrives a read at a time. It keeps only the attempt that's under way, and
// the few bytes whose meaning depends on the next read.
import ./attempts { Attempt, Tracker }
import ./markers { Marker, Markers }
import ./scan { Window }
import ./timestamps

part proofs/splitter

pub type Splitter {
  pub readonly markers: Markers,
  tracker: Tracker = Tracker {},
  scanned: Size = 0,    // This many bytes have been scanned,
  held: List<u8> = [],  // and these came after them.
  pub readonly pushed: ProofOnly<List<u8>> = proof_only([]),
  pub readonly returned: ProofOnly<List<Attempt>> = proof_only([]),
}
  claim @pushed.size == @scanned + @held.size <= Size.largest()
  claim appears_at(@pushed, @held, @scanned)

  // However the capture goes on, the splitter is where the plain scan of all of it would be.
  claim every capture: [u8] {
    if capture.size <= Size.max_items() and appears_at(capture, @pushed, 0) {
      scan.scan_capture(@markers, capture, @scanned).tracker == @tracker
        and scan.scan_capture(@markers, capture, @scanned).ended == @returned
    }
  }

  // A marker that's cut off is all in the held bytes.
  claim every marker in @markers.list {
    every at in 0..@scanned { not marker.is_cut_off_at(@pushed, at) }
  }

  // Bytes are held only while their meaning is open, so no row is late and memory doesn't grow.
  claim @held.size == 0 or not scan.is_settled(@markers, @held, 0)
  claim @held.size < 32 or any marker in @markers.list { @held.size < marker.text.size }

// The capture ends, from `start` on, with only the beginning of this marker.
pub data Pending { marker: Marker, start: Size }

// What's left to report when the capture ends.
pub data Ending { attempts: List<Attempt>, pending: List<Pending>, capture_size: Size }

pub fn Splitter.new(take markers: Markers) -> Splitter {
  claim identical(result.markers, old markers)
    and result.pushed.size == 0
    and result.returned.size == 0

  Splitter { markers }
}

// Takes the capture's next bytes, and returns the attempts that they end.
pub fn Splitter.push(edit self, chunk: [u8]) -> List<Attempt> {
  claim identical(@markers, old @markers)
  claim @pushed == old @pushed + chunk and @returned == old @returned + result

  if @scanned + @held.size + chunk.size > Size.largest() { panic("a capture is under 64 PiB") }
  @held.extend(chunk)
  @pushed = proof_only(@pushed + chunk)
  count = settled_size(@markers, @held)
  window = Window { text: @held, offset: @scanned }
  progress = scan.scan_chunk(@markers, window, count, @tracker)
  proof {
    scan_goes_on(@markers, @pushed, window, count)
    nothing_settled_is_cut_off(@markers, old @pushed, @pushed, window, count)
  }

  @returned = proof_only(@returned + progress.ended)
  @tracker = progress.tracker
  @scanned += count
  @held.remove_range(0, count)
  progress.ended
}

// Returns how many bytes have been pushed.
pub fn Splitter.capture_size(self) -> Size { @scanned + @held.size }

// Ends the capture. No more bytes can come, so the held ones mean what they say now.
pub fn Splitter.finish(self) -> Ending {
  // The answer depends on the bytes that were pushed, and not on how they were cut into chunks.
  claim if @pushed.size <= Size.max_items() {
    @returned + result.attempts == scan.attempts_of(@markers, @pushed)
  }

  claim result.capture_size == @pushed.size
  claim are_pending(result.pending, @markers.list, @pushed)

  window = Window { text: @held, offset: @scanned }
  var progress = scan.scan_chunk(@markers, window, @held.size, @tracker)
  proof if @pushed.size <= Size.max_items() {
    scan.window_continues(@markers, @pushed, window, @held.size)
  }

  capture_size = @capture_size()
  if progress.tracker.last_attempt(capture_size) is some(last) { progress.ended.push(last) }
  Ending { attempts: progress.ended, pending: @pending(), capture_size }
}

// These are just the markers that the capture's end cuts off, each from as early as it's cut off.
// They're listed once each, in the markers' order.
pub spec fn are_pending(pending: [Pending], markers: [Marker], capture: [u8]) -> Bool {
  (every one in pending {
    markers.has(one.marker) and one.marker.is_first_cut_off_at(capture, one.start)
  })
    and (every marker in markers {
      every at in 0..capture.size {
        if marker.is_cut_off_at(capture, at) {
          any one in pending { one.marker == marker and one.start <= at }
        }
      }
    })
    and pending.map(one => one.marker) == markers.filter(marker => marker.is_cut_off(capture))
}

// That leaves no choice, so the pending markers don't depend on the reads either.
pub proof fn pending_has_one_answer(a: [Pending], b: [Pending], markers: [Marker], capture: [u8]) {
  require are_pending(a, markers, capture), are_pending(b, markers, capture)
  claim a == b
}

// No marker is listed twice.
pub proof fn pending_has_no_repeats(pending: [Pending], markers: Markers, capture: [u8]) {
  require are_pending(pending, markers.list, capture)
  claim every j in 0..pending.size {
    every i in 0..j { pending[i].marker.text != pending[j].marker.text }
  }
}

fn Splitter.pending(self) -> List<Pending> {
  claim are_pending(result, @markers.list, @pushed)

  var pending = List<Pending>()
  for index, marker in @markers.list {
    invariant are_pending(pending, @markers.list[..index], @pushed)

    start = marker.cut_off_start(@held)
    proof cut_off_in_suffix(marker, @pushed, @held, @scanned)
    if start < @held.size { pending.push(Pending { marker, start: @scanned + start }) }
  }

  pending
}

// Returns how many bytes come before the first marker or timestamp that the text's end cuts off.
fn settled_size(markers: Markers, text: [u8]) -> Size {
  claim result <= text.size and every at in 0..result { scan.is_settled(markers, text, at) }
  claim result == text.size or not scan.is_settled(markers, text[result..], 0)

  var size = timestamps.cut_off_start(text)
  for marker in markers.list { size = min(size, marker.cut_off_start(text)) }
  size
}

// Takes the tracker through a piece of the capture.
import ./attempts { Attempt, Sighting, Times, Tracker }
import ./markers { Markers }
import ./timestamps { Micros }

part proofs/scan

// Part of a capture, which begins `offset` bytes into it.
pub data Window { text: [u8], offset: Size } where offset + text.size <= Size.largest()

// The tracker, and the attempts that have ended on its way.
pub data Progress { tracker: Tracker, ended: List<Attempt> = [] }

// The plain version, which handles what starts at each of the window's first `count` bytes, one
// byte at a time. The bytes after those are only there to complete a marker or a timestamp.
pub fn scan_bytes(markers: Markers, window: Window, count: Size, tracker: Tracker) -> Progress {
  require count <= window.text.size
  claim never panics
  claim terminates

  var progress = Progress { tracker }
  for at in 0..count {
    stamp = timestamps.time_at(window.text, at)
    if markers.longest_at(window.text, at) is some(index) {
      progress.see_marker(sighting_of(markers, index, window.offset + at), stamp)
    }

    if stamp is some(time) { progress.tracker.see_time(time) }
  }

  progress
}

// The plain version, run from the start of a whole capture.
pub fn scan_capture(markers: Markers, capture: [u8], count: Size) -> Progress {
  require count <= capture.size

  scan_bytes(markers, Window { text: capture, offset: 0 }, count, Tracker {})
}

// A whole capture's attempts, as the plain version finds them.
pub spec fn attempts_of(markers: Markers, capture: [u8]) -> [Attempt] {
  require capture.size <= Size.max_items()

  progress = scan_capture(markers, capture, capture.size)
  last = progress.tracker.last_attempt(capture.size) else return progress.ended
  progress.ended + [last]
}

// No later byte can change what starts at `at`.
pub spec fn is_settled(markers: Markers, text: [u8], at: Int) -> Bool {
  not timestamps.is_cut_off_at(text, at)
    and every marker in markers.list { not marker.is_cut_off_at(text, at) }
}

// The fast version, which jumps from marker to marker, and from "[" to "[" between them.
pub fn scan_chunk(markers: Markers, window: Window, count: Size, tracker: Tracker) -> Progress {
  require count <= window.text.size
  claim same as scan_bytes

  text = window.text
  var progress = Progress { tracker }, at: Size = 0, found = markers.find(text, 0)
  while at < count {
    invariant at <= count and progress == scan_bytes.after(at).progress
    invariant if found is some(marker) {
      at <= marker.start and markers.is_longest_at(marker.index, text, marker.start)
    }

    invariant every i in at..(found?.start else text.size) { markers.has_none_at(text, i) }

    stop = min(found?.start else count, count)
    next = at + text[at..stop].find_or_end('[')

    // The plain version finds nothing in the bytes that are jumped over.
    prove every i in at..next + 1 { scan_bytes.after(i).progress == progress }

    if next == count { break }

    stamp = timestamps.time_at(text, next)
    if found is some(marker) and marker.start == next {
      progress.see_marker(sighting_of(markers, marker.index, window.offset + next), stamp)
      found = markers.find(text, next + 1)  // Markers may overlap.
    }

    if stamp is some(time) { progress.tracker.see_time(time) }
    at = next + 1
  }

  progress
}

fn sighting_of(markers: Markers, index: Size, start: Size) -> Sighting {
  require index < markers.list.size, start + markers.list[index].text.size <= Size.largest()
  claim never panics

  marker = markers.list[index]
  Sighting { marker: index, kind: marker.kind, start, end: start + marker.text.size }
}

fn Progress.see_marker(edit self, sighting: Sighting, stamp: Micros?) {
  if @tracker.ended_by(sighting) is some(attempt) { @ended.push(attempt) }
  @tracker.see_marker(sighting, stamp)
}

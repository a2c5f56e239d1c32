// Takes the tracker through a piece of the capture.
import ./attempts { Attempt, Sighting, Tracker }
import ./markers { Markers }
import ./timestamps

// Part of a capture, which begins `offset` bytes into it.
pub data Window { text: [u8], offset: Size }

// The tracker, and the attempts that have ended on its way.
pub data Progress { tracker: Tracker = Tracker {}, ended: List<Attempt> = [] }

// The plain version, which handles what starts at each of the window's first `count` bytes, one
// byte at a time. The bytes after those are only there to complete a marker or a timestamp.
pub fn scan_bytes(markers: Markers, window: Window, count: Size, edit progress: Progress) {
  require count <= window.text.size

  for at in 0..count {
    if markers.longest_at(window.text, at) is some(index) {
      progress.see_marker(sighting_of(markers, index, window.offset + at))
    }

    if timestamps.time_at(window.text, at) is some(time) { progress.tracker.see_time(time) }
  }
}

// The fast version, which jumps from marker to marker, and from "[" to "[" between them.
pub fn scan_chunk(markers: Markers, window: Window, count: Size, edit progress: Progress) {
  require count <= window.text.size
  tested claim same as scan_bytes

  text = window.text
  var at: Size = 0, found = markers.find(text, 0)
  while at < count {
    stop = min(found?.start else count, count)
    next = at + text[at..stop].find_or_end('[')
    if next == count { return }

    if found is some(marker) and marker.start == next {
      progress.see_marker(sighting_of(markers, marker.index, window.offset + next))
      found = markers.find(text, next + 1)  // Markers may overlap.
    }

    if timestamps.time_at(text, next) is some(time) { progress.tracker.see_time(time) }
    at = next + 1
  }
}

fn sighting_of(markers: Markers, index: Size, start: Size) -> Sighting {
  require index < markers.list.size

  marker = markers.list[index]
  Sighting { marker: index, kind: marker.kind, start, end: start + marker.text.size }
}

fn Progress.see_marker(edit self, sighting: Sighting) {
  if @tracker.ended_by(sighting) is some(attempt) { @ended.push(attempt) }
  @tracker = @tracker.after_marker(sighting)
}

// Why scanning a capture a window at a time is the same as scanning all of it.
part of scan

proof fn same_marker_in_piece(
  markers: Markers,
  capture: [u8],
  piece: [u8],
  offset: Size,
  at: Size,
) {
  require capture.size <= Size.max_items(), appears_at(capture, piece, offset), at < piece.size
  require offset + piece.size == capture.size or is_settled(markers, piece, at)
  claim markers.longest_at(piece, at) == markers.longest_at(capture, offset + at)

  // The same markers are there in both, so the same one is the longest.
  prove every index in 0..markers.list.size {
    markers.is_at(index, piece, at) == markers.is_at(index, capture, offset + at)
  }
}

// Scanning a window's settled bytes carries the scan of the whole capture on by as many bytes.
pub proof fn window_continues(markers: Markers, capture: [u8], window: Window, count: Size) {
  require capture.size <= Size.max_items(), appears_at(capture, window.text, window.offset)
  require count <= window.text.size
  require window.offset + window.text.size == capture.size
    or every at in 0..count { is_settled(markers, window.text, at) }

  spec before = scan_capture(markers, capture, window.offset)
  spec step = scan_bytes(markers, window, count, before.tracker)
  spec after = scan_capture(markers, capture, window.offset + count)
  claim after.tracker == step.tracker and after.ended == before.ended + step.ended

  spec whole = Window { text: capture, offset: 0 }
  spec offset = window.offset
  prove every i in 0..count {
    markers.longest_at(window.text, i) == markers.longest_at(capture, offset + i)
  } by {
    same_marker_in_piece(markers, capture, window.text, offset, i)
  }

  prove every i in 0..count {
    timestamps.time_at(window.text, i) == timestamps.time_at(capture, offset + i)
  } by {
    timestamps.same_in_piece(capture, window.text, offset, i)
  }

  prove every i in 0..offset + 1 {
    scan_bytes.given(markers, whole, offset + count, Tracker {}).after(i).progress
      == scan_bytes.given(markers, whole, offset, Tracker {}).after(i).progress
  }

  prove scan_bytes.given(markers, whole, offset + count, Tracker {}).after(offset).progress
    == before
  prove every i in 0..count + 1 {
    scan_bytes.given(markers, whole, offset + count, Tracker {}).after(offset + i).progress.tracker
        == scan_bytes.given(markers, window, count, before.tracker).after(i).progress.tracker
      and scan_bytes.given(markers, whole, offset + count, Tracker {})
          .after(offset + i).progress.ended
        == before.ended
          + scan_bytes.given(markers, window, count, before.tracker).after(i).progress.ended
  }
}

// The plain scan's tracker once it has seen any marker at `at`, but not yet any timestamp there.
pub spec fn after_marker_at(markers: Markers, capture: [u8], at: Size) -> Tracker {
  require at < capture.size <= Size.max_items()

  tracker = scan_capture(markers, capture, at).tracker
  index = markers.longest_at(capture, at) else return tracker
  after_marker(tracker, sighting_of(markers, index, at), timestamps.time_at(capture, at))
}

fn after_marker(tracker: Tracker, sighting: Sighting, stamp: Micros?) -> Tracker {
  claim never panics
  claim terminates

  var next = copy tracker
  next.see_marker(sighting, stamp)
  next
}

pub spec fn adds_timestamp(before: Times?, seen: Int?, after: Times?) -> Bool {
  time = seen else return after == before
  after is some(times)
    and times.first == (before?.first else time)
    and times.highest == max(before?.highest else time, time)
}

// What the plain scan does with the byte at `at`.
pub proof fn one_more_byte(markers: Markers, capture: [u8], at: Size) {
  require at < capture.size <= Size.max_items()

  spec before = scan_capture(markers, capture, at)
  spec after = scan_capture(markers, capture, at + 1)
  claim if markers.longest_at(capture, at) is some(index) {
    spec sighting = sighting_of(markers, index, at)
    differ_only_in_times(after.tracker, after_marker_at(markers, capture, at))
      and after.ended
        == if before.tracker.ended_by(sighting) is some(attempt) {
          before.ended + [attempt]
        } else {
          before.ended
        }
  } else {
    differ_only_in_times(after.tracker, before.tracker) and after.ended == before.ended
  }

  claim if after.tracker.boot is some(boot) {
    spec earlier = after_marker_at(markers, capture, at).boot?.times
    adds_timestamp(earlier, timestamps.time_at(capture, at), boot.times)
  }

  spec whole = Window { text: capture, offset: 0 }
  prove every i in 0..at + 1 {
    scan_bytes.given(markers, whole, at + 1, Tracker {}).after(i).progress
      == scan_bytes.given(markers, whole, at, Tracker {}).after(i).progress
  }

  prove scan_bytes.given(markers, whole, at + 1, Tracker {}).after(at).progress == before
  prove scan_bytes.given(markers, whole, at + 1, Tracker {}).after(at + 1).progress == after
}

pub spec fn differ_only_in_times(a: Tracker, b: Tracker) -> Bool {
  a.markers_end == b.markers_end and match (a.boot, b.boot) {
    (some(x), some(y)) => x.banner == y.banner
      and x.panic == y.panic
      and x.hang == y.hang
      and x.ready == y.ready
      and x.stages == y.stages
      and x.took == y.took
    (none, none) => true
    else => false
  }
}

// The rules hold after each byte of the plain scan.
part of rules

// `end` is the furthest that any marker that starts before `count` reaches.
spec fn is_furthest_end(markers: Markers, capture: [u8], count: Int, end: Int) -> Bool {
  (end == 0 or is_enclosed(markers, capture, count, end))
    and not is_enclosed(markers, capture, count, end + 1)
}

spec fn is_right_so_far(
  markers: Markers,
  capture: [u8],
  count: Int,
  progress: scan.Progress,
) -> Bool {
  ended = progress.ended
  boot = progress.tracker.boot
    else return ended.size == 0 and has_none(markers, capture, :banner, 0, count)
  is_right(markers, capture, boot, count)
    and boot.banner.start < count
    and has_none(
      markers,
      capture,
      :banner,
      0,
      ended.first()?.boot.banner.start else boot.banner.start,
    )
    and every i in 0..ended.size {
      is_right(markers, capture, ended[i].boot, ended[i].end)
        and not ended[i].is_last
        and ended[i].boot.banner.end <= ended[i].end < count
        and ended[i].end == (ended.get(i + 1)?.boot.banner.start else boot.banner.start)
    }
}

proof fn markers_end_is_right(markers: Markers, capture: [u8], count: Size) {
  require count <= capture.size <= Size.max_items()
  claim is_furthest_end(
    markers,
    capture,
    count,
    scan.scan_capture(markers, capture, count).tracker.markers_end,
  )
  decreases count

  if count > 0 {
    markers_end_is_right(markers, capture, count - 1)
    scan.one_more_byte(markers, capture, count - 1)
  }
}

// `after` is `before`, unless that's none and a marker of this kind counts at `at`.
spec fn keeps_first(
  markers: Markers,
  capture: [u8],
  kind: Kind,
  before: Sighting?,
  after: Sighting?,
  at: Int,
) -> Bool {
  if before is not none {
    after == before
  } else {
    is_first(markers, capture, kind, after, at, at + 1)
  }
}

// A marker counts just when it's the longest at its place, and reaches past all the earlier ones.
proof fn what_counts_at(markers: Markers, capture: [u8], at: Size) {
  require at < capture.size <= Size.max_items()
  claim every index in 0..markers.list.size {
    counts_at(markers, capture, index, at)
      == (markers.longest_at(capture, at) == index
        and scan.scan_capture(markers, capture, at).tracker.markers_end
          < at + markers.list[index].text.size)
  }

  markers_end_is_right(markers, capture, at)
}

proof fn one_more_string(markers: Markers, capture: [u8], at: Size) {
  require at < capture.size <= Size.max_items()

  require scan.scan_capture(markers, capture, at).tracker.boot?.banner.start != at

  spec before = scan.scan_capture(markers, capture, at).tracker
  spec after = scan.scan_capture(markers, capture, at + 1).tracker
  claim if after.boot is some(boot) {
    spec earlier: Boot? = if boot.banner.start == at { none } else { before.boot }
    keeps_first(markers, capture, :panic, earlier?.panic, boot.panic, at)
      and keeps_first(markers, capture, :hang, earlier?.hang, boot.hang, at)
      and keeps_first(markers, capture, :ready, earlier?.ready, boot.ready, at)
  }

  what_counts_at(markers, capture, at)
  scan.one_more_byte(markers, capture, at)
}

proof fn scan_is_right(markers: Markers, capture: [u8], count: Size) {
  require count <= capture.size <= Size.max_items()
  claim is_right_so_far(markers, capture, count, scan.scan_capture(markers, capture, count))
  decreases count

  if count > 0 {
    scan_is_right(markers, capture, count - 1)
    what_counts_at(markers, capture, count - 1)
    one_more_string(markers, capture, count - 1)
    scan.one_more_byte(markers, capture, count - 1)
  }
}

proof fn one_more_time(capture: [u8], before: Times?, after: Times?, from: Size, at: Size) {
  require from <= at < capture.size <= Size.max_items()
  require are_times_in(capture, before, from, at)
  require scan.adds_timestamp(before, timestamps.time_at(capture, at), after)
  claim are_times_in(capture, after, from, at + 1)
}

proof fn times_are_right(markers: Markers, capture: [u8], count: Size) {
  require count <= capture.size <= Size.max_items()

  spec progress = scan.scan_capture(markers, capture, count)
  claim if progress.tracker.boot is some(boot) {
    boot.banner.start < count and are_times_in(capture, boot.times, boot.banner.start, count)
  }

  claim every attempt in progress.ended {
    attempt.end <= count and are_times_in(capture, attempt.boot.times, attempt.start(), attempt.end)
  }

  decreases count

  if count > 0 {
    spec at = count - 1
    times_are_right(markers, capture, at)
    scan.one_more_byte(markers, capture, at)
    if progress.tracker.boot is some(boot) {
      spec before = scan.after_marker_at(markers, capture, at).boot?.times
      one_more_time(capture, before, boot.times, boot.banner.start, at)
    }
  }
}

// The rules hold after each byte of the plain scan.
part of rules

// `end` is the furthest that any marker that starts before `count` reaches.
spec fn is_furthest_end(markers: Markers, capture: [u8], count: Int, end: Int) -> Bool {
  (end == 0 or is_enclosed(markers, capture, count, end))
    and not is_enclosed(markers, capture, count, end + 1)
}

spec fn is_right_so_far(
  markers: Markers,
  capture: [u8],
  count: Int,
  progress: scan.Progress,
) -> Bool {
  ended = progress.ended
  boot = progress.tracker.boot
    else return ended.size == 0 and has_none(markers, capture, :banner, 0, count)
  is_right(markers, capture, boot, count)
    and boot.banner.start < count
    and has_none(
      markers,
      capture,
      :banner,
      0,
      ended.first()?.boot.banner.start else boot.banner.start,
    )
    and every i in 0..ended.size {
      is_right(markers, capture, ended[i].boot, ended[i].end)
        and not ended[i].is_last
        and ended[i].boot.banner.end <= ended[i].end < count
        and ended[i].end == (ended.get(i + 1)?.boot.banner.start else boot.banner.start)
    }
}

proof fn markers_end_is_right(markers: Markers, capture: [u8], count: Size) {
  require count <= capture.size <= Size.max_items()
  claim is_furthest_end(
    markers,
    capture,
    count,
    scan.scan_capture(markers, capture, count).tracker.markers_end,
  )
  decreases count

  if count > 0 {
    markers_end_is_right(markers, capture, count - 1)
    scan.one_more_byte(markers, capture, count - 1)
  }
}

proof fn scan_is_right(markers: Markers, capture: [u8], count: Size) {
  require count <= capture.size <= Size.max_items()
  claim is_right_so_far(markers, capture, count, scan.scan_capture(markers, capture, count))
  decreases count

  if count > 0 {
    scan_is_right(markers, capture, count - 1)
    markers_end_is_right(markers, capture, count - 1)
    scan.one_more_byte(markers, capture, count - 1)
  }
}

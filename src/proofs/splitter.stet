// Why a splitter's claims still hold once it has scanned the settled bytes of its window.
part of splitter

proof fn cut_off_in_suffix(marker: Marker, capture: [u8], suffix: [u8], offset: Int) {
  require appears_at(capture, suffix, offset), offset + suffix.size == capture.size
  claim every at in offset..capture.size {
    marker.is_cut_off_at(capture, at) == marker.is_cut_off_at(suffix, at - offset)
  }
}

// The window is the end of what has been pushed, and its first `count` bytes are settled.
spec fn is_settled_up_to(markers: Markers, pushed: [u8], window: Window, count: Int) -> Bool {
  appears_at(pushed, window.text, window.offset)
    and window.offset + window.text.size == pushed.size
    and count <= window.text.size
    and every at in 0..count { scan.is_settled(markers, window.text, at) }
}

proof fn scan_goes_on(markers: Markers, pushed: [u8], window: Window, count: Size) {
  require is_settled_up_to(markers, pushed, window, count)
  claim every capture: [u8] {
    if capture.size <= Size.max_items() and appears_at(capture, pushed, 0) {
      spec before = scan.scan_capture(markers, capture, window.offset)
      spec step = scan.scan_bytes(markers, window, count, before.tracker)
      spec after = scan.scan_capture(markers, capture, window.offset + count)
      after.tracker == step.tracker and after.ended == before.ended + step.ended
    }
  } by {
    scan.window_continues(markers, capture, window, count)
  }
}

proof fn nothing_settled_is_cut_off(
  markers: Markers,
  earlier: [u8],
  pushed: [u8],
  window: Window,
  count: Size,
) {
  require is_settled_up_to(markers, pushed, window, count)
  require appears_at(pushed, earlier, 0), window.offset <= earlier.size
  require every marker in markers.list {
    every at in 0..window.offset { not marker.is_cut_off_at(earlier, at) }
  }

  claim every marker in markers.list {
    every at in 0..window.offset + count { not marker.is_cut_off_at(pushed, at) }
  }
}

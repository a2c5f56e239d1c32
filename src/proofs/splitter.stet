// How a marker that a capture cuts off looks in a part of that capture.
part of splitter

proof fn cut_off_in_suffix(marker: Marker, capture: [u8], suffix: [u8], offset: Int) {
  require appears_at(capture, suffix, offset), offset + suffix.size == capture.size
  claim every at in offset..capture.size {
    marker.is_cut_off_at(capture, at) == marker.is_cut_off_at(suffix, at - offset)
  }
}

proof fn cut_off_in_prefix(marker: Marker, capture: [u8], prefix: [u8]) {
  require appears_at(capture, prefix, 0)
  claim every at in 0..prefix.size {
    if marker.is_cut_off_at(capture, at) { marker.is_cut_off_at(prefix, at) }
  }
}

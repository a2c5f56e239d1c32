// The kernel's timestamps, such as "[   12.345678]".

pub type Micros = Int where it >= 0

// The most bytes that a timestamp has, with its brackets. This bounds how far the meaning of a "["
// can depend on bytes that haven't arrived yet.
const max_size = 32

const inner_bytes = ascii_set(" 0123456789.")

// Returns the time in the timestamp whose "[" is at `at`, if there's a whole one there.
pub fn time_at(text: [u8], at: Size) -> Micros? {
  require at < text.size

  if text[at] != '[' { return none }
  close = inner_end(text, at)
  if close == text.size or text[close] != ']' { return none }
  parse_seconds(text[at + 1..close])
}

// Returns where the bytes that could be inside a timestamp's brackets end.
fn inner_end(text: [u8], open: Size) -> Size {
  require open < text.size

  text[..min(open + max_size - 1, text.size)].skip(open + 1, inner_bytes)
}

// Reads seconds that are padded with spaces. Asking for three decimals or more keeps out version
// numbers such as "[2024.01]". Any past the sixth are dropped.
fn parse_seconds(text: [u8]) -> Micros? {
  (whole, some(decimals)) = text.trim_start().cut('.') else return none
  if whole.size > 12 or not 3 <= decimals.size <= 9 { return none }
  seconds = try whole.parse_digits_max(10, 999_999_999_999)
  fraction = try decimals.parse_digits_max(10, 999_999_999)
  seconds * 1_000_000 + fraction * nanos_per_unit[decimals.size - 3] / 1000
}

// What the last decimal is worth, in a timestamp with three of them, four of them and so on.
const nanos_per_unit: [u32; 7] = [1_000_000, 100_000, 10_000, 1000, 100, 10, 1]

// More bytes could still make a timestamp of what starts at `at`.
pub spec fn is_cut_off_at(text: [u8], at: Int) -> Bool {
  0 <= at < text.size < at + max_size
    and text[at] == '['
    and every i in at + 1..text.size { inner_bytes.has(text[i]) }
}

// A timestamp that isn't cut off in a piece of a capture reads the same there as in the whole.
pub proof fn same_in_piece(capture: [u8], piece: [u8], offset: Size, at: Size) {
  require capture.size <= Size.max_items(), appears_at(capture, piece, offset), at < piece.size
  require offset + piece.size == capture.size or not is_cut_off_at(piece, at)
  claim time_at(piece, at) == time_at(capture, offset + at)
}

// Returns the first place where the end of the text cuts a timestamp off, or else the text's size.
pub fn cut_off_start(text: [u8]) -> Size {
  claim result == text.size or is_cut_off_at(text, result)
  claim result <= text.size and every at in 0..result { not is_cut_off_at(text, at) }

  for at in max(text.size - max_size + 1, 0)..text.size {
    if text[at] == '[' and inner_end(text, at) == text.size { return at }
  }

  text.size
}

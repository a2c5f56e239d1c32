// The kernel's timestamps, such as "[   12.345678]".
part proofs/timestamps

pub type Micros = Int where it >= 0

// The most bytes that a timestamp has, with its brackets. This bounds how far the meaning of a "["
// can depend on bytes that haven't arrived yet.
const max_size = 32

const inner_bytes = ascii_set(" 0123456789.")

// Where a timestamp's "[", first digit, point and "]" are.
pub data Positions { open: Size, digits: Size, point: Size, close: Size }

// The format in NOTES.md. Its limits are written out again here, so that it can judge the code's.
pub spec fn Positions.is_timestamp(self, text: [u8]) -> Bool {
  @open < @digits
    and 1 <= @point - @digits <= 8
    and 3 <= @close - @point - 1 <= 9
    and @close - @open + 1 <= 32
    and @close < text.size
    and text[@open] == '['
    and text[@point] == '.'
    and text[@close] == ']'
    and (every i in @open + 1..@digits { text[i] == ' ' })
    and (every i in @digits..@point { '0' <= text[i] <= '9' })
    and every i in @point + 1..@close { '0' <= text[i] <= '9' }
}

// The timestamp's seconds in whole microseconds, rounded down.
pub spec fn Positions.micros(self, text: [u8]) -> Int {
  require @is_timestamp(text)

  decimals = text[@point + 1..@close]
  value_of_digits(text[@digits..@point], 10) * 1_000_000
    + value_of_digits(decimals, 10) * 1_000_000 / 10.power(decimals.size)
}

// Every timestamp is read, and with the right value.
pub proof fn timestamps_are_read(text: [u8], positions: Positions) {
  require text.size <= Size.max_items(), positions.is_timestamp(text)
  claim time_at(text, positions.open) is some(time) and time == positions.micros(text)

  spec inside = text[positions.open + 1..positions.close]
  spec whole = text[positions.digits..positions.point]
  spec decimals = text[positions.point + 1..positions.close]
  seconds_are_read(inside, whole, decimals)
}

// Nothing else is taken for a timestamp.
pub proof fn only_timestamps_are_read(text: [u8], at: Size) {
  require at < text.size <= Size.max_items(), time_at(text, at) is not none
  claim any positions: Positions { positions.open == at and positions.is_timestamp(text) }

  // These are the places where `time_at` cuts the text.
  spec close = inner_end(text, at)
  spec inside = text[at + 1..close]
  spec digits = close - inside.trim_start().size
  spec point = digits + (text[digits..close].find('.') else 0)
  prove Positions { open: at, digits, point, close }.is_timestamp(text)
}

// A clock that counts from 1970 passed this in 1973, so no later reading of one is taken for the
// time since a boot. A time of day that's a smaller number can be.
pub proof fn times_are_under_100_million_seconds(text: [u8], at: Size) {
  require at < text.size <= Size.max_items()
  claim if time_at(text, at) is some(time) { time < 100_000_000 * 1_000_000 }
}

// Returns the time in the timestamp whose "[" is at `at`, if there's a whole one there.
pub fn time_at(text: [u8], at: Size) -> Micros? {
  require at < text.size

  if text[at] != '[' { return none }
  close = inner_end(text, at)
  if close == text.size or text[close] != ']' { return none }
  parse_seconds(text[at + 1..close])
}

// Returns where the bytes that could be inside a timestamp's brackets end.
fn inner_end(text: [u8], open: Size) -> Size {
  require open < text.size

  text[..min(open + max_size - 1, text.size)].skip(open + 1, inner_bytes)
}

// Reads seconds that are padded with spaces. Asking for three decimals or more keeps out version
// numbers such as "[2024.01]". Any past the sixth are dropped. Allowing only eight digits before
// the point keeps out times of day such as "[1799312405.1234]".
fn parse_seconds(text: [u8]) -> Micros? {
  (whole, some(decimals)) = text.trim_start().cut('.') else return none
  if whole.size > 8 or not 3 <= decimals.size <= 9 { return none }
  seconds = try whole.parse_digits_max(10, 99_999_999)
  fraction = try decimals.parse_digits_max(10, 999_999_999)
  seconds * 1_000_000 + fraction * nanos_per_unit[decimals.size - 3] / 1000
}

// What the last decimal is worth, in a timestamp with three of them, four of them and so on.
const nanos_per_unit: [u32; 7] = [1_000_000, 100_000, 10_000, 1000, 100, 10, 1]

// More bytes could still make a timestamp of what starts at `at`.
pub spec fn is_cut_off_at(text: [u8], at: Int) -> Bool {
  0 <= at < text.size < at + max_size
    and text[at] == '['
    and every i in at + 1..text.size { inner_bytes.has(text[i]) }
}

// A timestamp that isn't cut off in a piece of a capture reads the same there as in the whole.
pub proof fn same_in_piece(capture: [u8], piece: [u8], offset: Size, at: Size) {
  require capture.size <= Size.max_items(), appears_at(capture, piece, offset), at < piece.size
  require offset + piece.size == capture.size or not is_cut_off_at(piece, at)
  claim time_at(piece, at) == time_at(capture, offset + at)
}

// Returns the first place where the end of the text cuts a timestamp off, or else the text's size.
pub fn cut_off_start(text: [u8]) -> Size {
  claim result == text.size or is_cut_off_at(text, result)
  claim result <= text.size and every at in 0..result { not is_cut_off_at(text, at) }

  for at in max(text.size - max_size + 1, 0)..text.size {
    if text[at] == '[' and inner_end(text, at) == text.size { return at }
  }

  text.size
}

import ./model
import ./samples

test "timestamps are read to the microsecond" {
  expect time_at("[    0.000000] Linux", 0) == 0
  expect time_at("login: [   12.345678] Oops", 7) == 12_345_678
  expect time_at("[0001.250]", 0) == 1_250_000
  expect time_at("[   1.0000019]", 0) == 1_000_001
  expect time_at("[99999999.999999999]", 0) == 99_999_999_999_999
}

test "other text in brackets isn't a timestamp" {
  text = each(
    "[]",
    "[ OK ]",
    "[12]",
    "[2024.01]",
    "[.123]",
    "[1.]",
    "[1.2.345]",
    "[1 2.345]",
    "[1.234 ]",
    "[-1.234]",
    "[1.0123456789]",
    "[100000000.000]",
    "[000000001.000]",
    "[999999999999.999999999]",
    "[1000000000000.000]",
    "[1.234",
    "1.234]",
    "[1.234\n]",
  )
  expect time_at(text, 0) is none
}

test "a timestamp has at most 32 bytes" {
  expect time_at("[{"1.000".pad_start(30)}]", 0) == 1_000_000
  expect time_at("[{"1.000".pad_start(31)}]", 0) is none
}

test "what the kernel prints is read back, for its first three years" (seconds: u32, micros: u32) {
  fraction = Int(micros) % 1_000_000
  text = "[{"{seconds}".pad_start(5)}.{fraction.zero_pad(6)}]"
  if seconds < 100_000_000 {
    expect time_at(text, 0) == Int(seconds) * 1_000_000 + fraction
  } else {
    expect time_at(text, 0) is none
  }
}

test "text near the format's limits is read as the model reads it" (at: u8) {
  text = "{"x".repeat(at)}{samples.any_stamp()}"
  trace(text)
  expect time_at(text, at) == model.leading_time(text.bytes[at..])
}

test "a timestamp is cut off until its bracket closes, or it turns out not to be one" {
  expect cut_off_start("ab[") == 2
  expect cut_off_start("[1.000] [  2.0") == 8
  expect cut_off_start("[1.000]") == 7
  expect cut_off_start("[  OK") == 5
  expect cut_off_start("[{" ".repeat(30)}") == 0
  expect cut_off_start("[{" ".repeat(31)}") == 32
}

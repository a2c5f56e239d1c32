// A slow model of the rules, which looks at the whole capture at once and shares no code with the
// splitter.
import ./markers { Kind, Marker }

data Occurrence { kind: Kind, start: Int, end: Int }

// An attempt, with its elapsed microseconds and where its first string of each kind is.
pub data Row {
  start: Int,
  end: Int,
  elapsed: Int?,
  outcome: Text,
  panic: Int?,
  hang: Int?,
  ready: Int?,
}

// Returns every occurrence of a marker that isn't inside a longer one, in order.
fn occurrences(markers: [Marker], capture: [u8]) -> List<Occurrence> {
  var all = List<Occurrence>()
  for start in 0..capture.size {
    for marker in markers {
      end = start + marker.text.size
      if end <= capture.size and capture[start..end] == marker.text.bytes {
        all.push(Occurrence { kind: marker.kind, start, end })
      }
    }
  }

  all.filter(a => not all.any(b => b != a and b.start <= a.start and a.end <= b.end))
}

// Returns the microseconds in the timestamp that the text begins with, if it begins with one.
pub fn leading_time(text: [u8]) -> Int? {
  (inside, some(_)) = (try text.first_items(32).strip_prefix("[")).cut(']') else return none
  var whole = "", decimals = "", has_point = false
  for byte in inside {
    match byte {
      ' ' if whole.is_empty() and not has_point => {}
      '.' if not has_point => has_point = true
      '0'..='9' => if has_point { decimals.push(byte) } else { whole.push(byte) }
      else => return none
    }
  }

  if not 1 <= whole.size <= 12 or not 3 <= decimals.size <= 9 { return none }
  "{whole}{decimals.pad_end(6, '0').first_bytes(6)}".to_int()
}

// A timestamp belongs to the range that its first byte is in.
fn elapsed(capture: [u8], start: Int, end: Int) -> Int? {
  times = List.filled_by(end - start, i => leading_time(capture[start + i..])).filter_map(t => t)
  (try times.max()) - (try times.first())
}

pub fn rows(markers: [Marker], capture: [u8]) -> List<Row> {
  all = occurrences(markers, capture)
  var banners = List<Occurrence>()
  for found in all {
    if found.kind is :banner and banners.all(earlier => earlier.end <= found.start) {
      banners.push(found)
    }
  }

  List.filled_by(banners.size, i => {
    start = banners[i].start
    end = banners.get(i + 1)?.start else capture.size
    inside = all.filter(found => start <= found.start < end)
    outcome = match inside.first_where(found => found.kind is :panic | :ready) {
      some(found) => if found.kind is :panic { "panicked" } else { "ready" }
      none => if i + 1 < banners.size { "reset before ready" } else { "still running" }
    }

    Row {
      start,
      end,
      elapsed: elapsed(capture, start, end),
      outcome,
      panic: inside.first_where(found => found.kind is :panic)?.start,
      hang: inside.first_where(found => found.kind is :hang)?.start,
      ready: inside.first_where(found => found.kind is :ready)?.start,
    }
  })
}

// Returns the markers whose beginning, but not the whole, is how the capture ends, each with the
// size of the longest such beginning.
pub fn pending(markers: [Marker], capture: [u8]) -> List<(Marker, Int)> {
  var all = List<(Marker, Int)>()
  for marker in markers {
    for size in reverse 1..marker.text.size {
      if capture.ends_with(marker.text.bytes[..size]) {
        all.push((marker, size))
        break
      }
    }
  }

  all
}

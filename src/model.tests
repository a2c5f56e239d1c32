// A slow model of the rules, which looks at the whole capture at once and shares no code with the
// splitter.
import ./markers { Kind, Marker }

data Occurrence { kind: Kind, start: Int, end: Int }

// An attempt, with where its first string of each kind is.
pub data Row { start: Int, end: Int, outcome: Text, panic: Int?, hang: Int?, ready: Int? }

// Returns every occurrence of a marker that isn't inside a longer one, in order.
fn occurrences(markers: [Marker], capture: [u8]) -> List<Occurrence> {
  var all = List<Occurrence>()
  for start in 0..capture.size {
    for marker in markers {
      end = start + marker.text.size
      if end <= capture.size and capture[start..end] == marker.text.bytes {
        all.push(Occurrence { kind: marker.kind, start, end })
      }
    }
  }

  all.filter(a => not all.any(b => b != a and b.start <= a.start and a.end <= b.end))
}

pub fn rows(markers: [Marker], capture: [u8]) -> List<Row> {
  all = occurrences(markers, capture)
  var banners = List<Occurrence>()
  for found in all {
    if found.kind is :banner and banners.all(earlier => earlier.end <= found.start) {
      banners.push(found)
    }
  }

  List.filled_by(banners.size, i => {
    start = banners[i].start
    end = banners.get(i + 1)?.start else capture.size
    inside = all.filter(found => start <= found.start < end)
    outcome = match inside.first_where(found => found.kind is :panic | :ready) {
      some(found) => if found.kind is :panic { "panicked" } else { "ready" }
      none => if i + 1 < banners.size { "reset before ready" } else { "still running" }
    }

    Row {
      start,
      end,
      outcome,
      panic: inside.first_where(found => found.kind is :panic)?.start,
      hang: inside.first_where(found => found.kind is :hang)?.start,
      ready: inside.first_where(found => found.kind is :ready)?.start,
    }
  })
}

// Returns the markers whose beginning, but not the whole, is how the capture ends.
pub fn pending(markers: [Marker], capture: [u8]) -> List<Marker> {
  markers.filter(marker => {
    any size in 1..marker.text.size { capture.ends_with(marker.text.bytes[..size]) }
  })
}

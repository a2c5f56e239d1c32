// Generated markers and captures, for the tests that compare the program with the model.
import sim
import ./markers { Kind, Marker }

// A few letters make markers that overlap, nest and begin with a timestamp's bytes.
fn any_word(size: Int) -> Text {
  List.filled_by(size, _ => sim.one_of(["a", "b", "["])).join("")
}

// Returns markers with different texts, in the order of their kinds. The first is a banner.
pub fn any_markers() -> List<Marker> {
  var markers = List<Marker>()
  kinds: List<Kind> = [:banner, :banner, :panic, :panic, :hang, :ready, :ready]
  for kind in kinds + List.filled(sim.one_of([0, 1, 5]), Kind.stage) {
    text = any_word(1 + Sim.below(4))
    if not markers.any(marker => marker.text == text) {
      markers.push(Marker { kind, text: text.bytes })
    }
  }

  markers
}

fn any_digits(size: Int) -> Text { List.filled_by(size, _ => "{Sim.below(10)}").join("") }

// Returns a timestamp, or text that just misses being one. Each part is near one of its limits.
pub fn any_stamp() -> Text {
  padding = " ".repeat(sim.one_of([0, 0, 1, 8, 9, 12, 13]))
  whole = any_digits(sim.one_of([0, 1, 1, 2, 8, 8, 9, 12, 13]))
  decimals = any_digits(sim.one_of([2, 3, 4, 5, 6, 7, 8, 9, 10]))
  "[{padding}{whole}.{decimals}{sim.one_of(["]", "]", "]", " ]", ".0]", ""])}"
}

// The capture's clock goes back as often as forward, and some timestamps begin inside a marker.
pub fn any_capture(pieces: Int) -> Text {
  List
    .filled_by(pieces, _ => match Sim.below(4) {
      0 => any_stamp()
      1 => "{sim.one_of(["[", ""])}{Sim.below(30)}.000]"
      else => any_word(3)
    })
    .join("")
}

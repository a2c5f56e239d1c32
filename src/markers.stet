// The strings that the user asks to look for, and where they are in a piece of the capture.
import extra/multi_search

pub type Kind = banner | panic | hang | ready

pub type MarkerText = Text where it.size > 0, "can't be empty"

pub data Marker { kind: Kind, text: MarkerText }

// The same text was given as two kinds of marker, so there's no telling what it means.
pub data Conflict { first: Marker, second: Marker }

// The markers need larger search tables than multi_search can build.
pub data TooLarge {}

// A place where a marker starts, and that marker's index.
pub data Found { start: Size, index: Size }

// A set of markers with different texts.
pub type Markers { pub readonly list: List<Marker>, searcher: multi_search.Searcher }

// A marker that's given twice counts once.
pub fn Markers.new(given: [Marker]) -> Markers {
  var list = List<Marker>()
  for marker in given {
    if list.first_where(other => other.text == marker.text) is some(other) {
      if other.kind != marker.kind { fail Conflict { first: other, second: marker } }
    } else {
      list.push(marker)
    }
  }

  searcher = compile(list) else fail TooLarge {}
  Markers { list, searcher }
}

fn compile(list: [Marker]) -> multi_search.Searcher? {
  multi_search.compile(list.map(marker => marker.text.bytes), :longest, ignore_case: false)
}

// Returns the index of the longest marker that starts exactly at `at`.
pub fn Markers.longest_at(self, text: [u8], at: Size) -> Size? {
  require at <= text.size

  var longest: Size? = none, longest_size = 0
  for index, marker in @list {
    if marker.text.size > longest_size and text[at..].starts_with(marker.text) {
      longest = index
      longest_size = marker.text.size
    }
  }

  longest
}

// Returns the first place from `from` on where `longest_at` finds a marker, in one fast pass.
pub fn Markers.find(self, text: [u8], from: Size) -> Found? {
  require from <= text.size

  found = try @searcher.find(text, from)
  Found { start: found.start, index: found.index }
}

// Returns where the end of the text cuts this marker off: the first place from which the rest of
// the text is only the beginning of the marker. Returns the text's size if there's no such place.
pub fn Marker.cut_off_start(self, text: [u8]) -> Size {
  for at in max(text.size - @text.size + 1, 0)..text.size {
    if @text.bytes.starts_with(text[at..]) { return at }
  }

  text.size
}

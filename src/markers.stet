// The strings that the user asks to look for, and where they are in a piece of the capture.
import extra/multi_search

pub type Kind = banner | panic | hang | ready | stage

// A console may print any bytes, so a marker needn't be UTF-8.
pub type MarkerText = List<u8> where it.size > 0

pub data Marker { kind: Kind, text: MarkerText }

// The same text was given as two kinds of marker, so there's no telling what it means.
pub data Conflict { first: Marker, second: Marker }

// The markers need larger search tables than multi_search can build.
pub data TooLarge {}

// A place where a marker starts, and that marker's index.
pub data Found { start: Size, index: Size }

// A set of markers with different texts.
pub type Markers { pub readonly list: List<Marker>, searcher: multi_search.Searcher }
  claim compile(@list) is some(compiled) and identical(compiled, @searcher)
  claim have_different_texts(@list)

pub spec fn have_different_texts(markers: [Marker]) -> Bool {
  every j in 0..markers.size {
    every i in 0..j { markers[i].text != markers[j].text }
  }
}

// All of this marker is in the text at `at`.
pub spec fn Markers.is_at(self, index: Int, text: [u8], at: Int) -> Bool {
  0 <= index < @list.size and appears_at(text, @list[index].text, at)
}

pub spec fn Markers.has_none_at(self, text: [u8], at: Int) -> Bool {
  every index in 0..@list.size { not @is_at(index, text, at) }
}

// This marker is at `at`, and any other that's there is shorter, or else as long and listed later.
pub spec fn Markers.is_longest_at(self, index: Int, text: [u8], at: Int) -> Bool {
  @is_at(index, text, at) and every other in 0..@list.size {
    if @is_at(other, text, at) {
      @list[other].text.size <= @list[index].text.size
        and if other < index { @list[other].text.size < @list[index].text.size }
    }
  }
}

// Each marker in the list was first given before the ones that follow it were.
pub spec fn keeps_order(list: [Marker], given: [Marker]) -> Bool {
  every j in 0..list.size {
    every i in 0..j {
      every at in 0..given.size {
        if given[at] == list[j] {
          any earlier in 0..at { given[earlier] == list[i] }
        }
      }
    }
  }
}

// A marker that's given twice counts once, and keeps its first place.
pub fn Markers.new(given: [Marker]) -> Markers {
  claim if succeeds {
    every marker in given { result.list.has(marker) }
  }

  claim if succeeds {
    every marker in result.list { given.has(marker) }
  }

  claim if succeeds { keeps_order(result.list, given) }

  // It's refused as a conflict just when one text is given as two kinds.
  claim (fails Conflict) == any a in given {
    any b in given { a.text == b.text and a.kind != b.kind }
  }

  var list = List<Marker>()
  for marker in given {
    if list.first_where(other => other.text == marker.text) is some(other) {
      if other.kind != marker.kind { fail Conflict { first: other, second: marker } }
    } else {
      list.push(marker)
    }
  }

  searcher = compile(list) else fail TooLarge {}
  Markers { list, searcher }
}

fn compile(list: [Marker]) -> multi_search.Searcher? {
  multi_search.compile(list.map(marker => marker.text[..]), :longest, ignore_case: false)
}

// Returns the index of the longest marker that starts exactly at `at`.
pub fn Markers.longest_at(self, text: [u8], at: Size) -> Size? {
  require at <= text.size
  claim if result is some(index) { @is_longest_at(index, text, at) } else { @has_none_at(text, at) }

  var longest: Size? = none, longest_size = 0
  for index, marker in @list {
    invariant if longest is some(best) {
      best < index and @is_at(best, text, at) and longest_size == @list[best].text.size
    } else {
      longest_size == 0
    }

    if marker.text.size > longest_size and text[at..].starts_with(marker.text) {
      longest = index
      longest_size = marker.text.size
    }
  }

  longest
}

// Returns the first place from `from` on where `longest_at` finds a marker, in one fast pass.
pub fn Markers.find(self, text: [u8], from: Size) -> Found? {
  require from <= text.size
  claim if result is some(found) {
    from <= found.start and @is_longest_at(found.index, text, found.start)
  }

  claim every at in from..(result?.start else text.size) { @has_none_at(text, at) }

  found = try @searcher.find(text, from)
  Found { start: found.start, index: found.index }
}

// From `at` on, the text is the beginning of this marker, but not all of it.
pub spec fn Marker.is_cut_off_at(self, text: [u8], at: Int) -> Bool {
  0 <= at < text.size < at + @text.size and every i in at..text.size { text[i] == @text[i - at] }
}

pub spec fn Marker.is_first_cut_off_at(self, text: [u8], at: Int) -> Bool {
  @is_cut_off_at(text, at) and every earlier in 0..at { not @is_cut_off_at(text, earlier) }
}

pub spec fn Marker.is_cut_off(self, text: [u8]) -> Bool {
  any at in 0..text.size { @is_cut_off_at(text, at) }
}

// Returns the first place where the end of the text cuts this marker off, or else the text's size.
pub fn Marker.cut_off_start(self, text: [u8]) -> Size {
  claim result == text.size or @is_cut_off_at(text, result)
  claim every at in 0..result { not @is_cut_off_at(text, at) }

  for at in max(text.size - @text.size + 1, 0)..text.size {
    if @text.starts_with(text[at..]) { return at }
  }

  text.size
}

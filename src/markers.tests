fn banner(text: MarkerText) -> Marker { Marker { kind: :banner, text } }

test "a marker that's given twice counts once" {
  markers = Markers.new([banner("U-Boot"), banner("BL2"), banner("U-Boot")])
  expect markers.list == [banner("U-Boot"), banner("BL2")]
}

test "one text can't be two kinds of marker" {
  ready = Marker { kind: :ready, text: "OK" }
  expect Markers.new([banner("OK"), ready]) fails Conflict { .. }
}

test "the longest marker at a place is the one that's found" {
  markers = Markers.new([banner("U-Boot"), banner("U-Boot SPL")])
  expect markers.find("..U-Boot SPL", 0) == Found { start: 2, index: 1 }
  expect markers.find("..U-Boot SP", 0) == Found { start: 2, index: 0 }
  expect markers.find("..U-Boot SPL", 3) is none
  expect markers.find("..u-boot", 0) is none
}

test "the fast search stops at the first place that has a marker" (bits: List<Bool>) {
  markers = Markers.new([banner("ab"), banner("abab"), banner("bba"), banner("aaa")])
  text = bits.map(bit => if bit { u8('a') } else { u8('b') })
  var expected: Found? = none
  for at in reverse 0..text.size {
    if markers.longest_at(text, at) is some(index) { expected = Found { start: at, index } }
    expect markers.find(text, at) == expected
  }
}

test "a marker is cut off if the text ends with only its beginning" {
  expect banner("U-Boot").cut_off_start("..U-Bo") == 2
  expect banner("U-Boot").cut_off_start("U") == 0
  expect banner("aab").cut_off_start("aaa") == 1
  expect banner("U-Boot").cut_off_start("..U-Boot") == 8
  expect banner("U-Boot").cut_off_start("U-Bo\n") == 5
  expect banner("U-Boot").cut_off_start("") == 0
}

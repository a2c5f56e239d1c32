import sim
import ./model
import ./samples

fn example_markers() -> List<Marker> {
  [
    Marker { kind: :banner, text: "U-Boot" },
    Marker { kind: :panic, text: "Unable to" },
    Marker { kind: :panic, text: "login failed" },
    Marker { kind: :ready, text: "login" },
  ]
}

// Returns all of the capture's attempts in the Ending, and not just the last ones.
fn split(markers: [Marker], reads: [[u8]]) -> Ending {
  var splitter = Splitter.new(Markers.new(markers)), attempts = List<Attempt>()
  for chunk in reads { attempts.append(splitter.push(chunk)) }
  ending = splitter.finish()
  Ending { ..ending, attempts: attempts + ending.attempts }
}

test "any two cuts give the same answer as none" {
  capture = "xU-Boot[ 1.000]login failed[2.500]U-Boot login U-B".bytes
  whole = split(example_markers(), [capture])
  expect whole.attempts.map(attempt => attempt.outcome()) == [:panicked, :ready]
  expect whole.attempts[0].elapsed() == 1_500_000
  for second in 0..=capture.size {
    for first in 0..=second {
      reads = [capture[..first], capture[first..second], capture[second..]]
      expect split(example_markers(), reads) == whole
    }
  }
}

test "an attempt is returned as soon as the next banner is whole" {
  var splitter = Splitter.new(Markers.new(example_markers()))
  expect splitter.push("U-Boot login U-Boo").is_empty()
  expect splitter.push("t").map(attempt => attempt.end) == [13]
}

test "a cut-off banner is pending, and its bytes stay in the last attempt" {
  ending = split(example_markers(), ["U-Boot\nU-Boo".bytes])
  expect ending.attempts.map(attempt => (attempt.end, attempt.outcome())) == [(12, :running)]
  expect ending.pending == [Pending { marker: example_markers()[0], start: 7 }]
}

test "every marker that the last bytes could begin is pending" {
  ending = split(example_markers(), ["..U".bytes])
  expect ending.attempts.is_empty()
  expect ending.pending.map(pending => pending.marker.text) == ["U-Boot", "Unable to"]
}

test "a whole marker at the end counts, though a longer one is pending" {
  ending = split(example_markers(), ["U-Boot login".bytes])
  expect ending.attempts[0].outcome() == :ready
  expect ending.pending.map(pending => pending.marker.text) == ["login failed"]
}

test "a long line isn't held back" {
  var splitter = Splitter.new(Markers.new(example_markers()))
  _ = splitter.push("[")
  for _ in 0..100 {
    _ = splitter.push("     ")
    expect splitter.held.size < 32
  }
}

fn as_row(markers: [Marker], attempt: Attempt) -> model.Row {
  boot = attempt.boot
  seen = [some(boot.banner), boot.panic, boot.hang, boot.ready, boot.stages.furthest()].filter_map(
    found => found.map(one => {
      model.Occurrence { marker: markers[one.marker], start: one.start, end: one.end }
    })
  )
  model.Row {
    start: attempt.start(),
    end: attempt.end,
    elapsed: attempt.elapsed().map(micros => Int(micros)),
    took: boot.took.map(micros => Int(micros)),
    outcome: attempt.outcome().label,
    seen: seen.sorted_by(found => found.start),
    stages: boot.stages.list.sorted_by(stage => stage.sighting.marker).map(stage => {
      (markers[stage.sighting.marker], stage.time.map(micros => Int(micros)))
    }),
  }
}

test "any markers and any reads give the model's answer" (size: u8) {
  markers = samples.any_markers()
  capture = samples.any_capture(size % 40)
  trace((markers, capture))
  whole = split(markers, [capture.bytes])
  expect whole.attempts.map(attempt => as_row(markers, attempt)) == model.rows(markers, capture)
  expect whole.pending.map(pending => (pending.marker, capture.size - pending.start))
    == model.pending(markers, capture)
  expect split(markers, capture.bytes.chunks(1).list()) == whole
  expect split(markers, capture.bytes.chunks(2 + Sim.below(9)).list()) == whole
}

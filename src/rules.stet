// The rules in NOTES.md, stated in terms of a capture's bytes. They're proved of the plain scan,
// and `Splitter.finish` claims that any way of reading the capture gives that scan's attempts.
import ./attempts { Attempt, Boot, Outcome, Sighting, Stage, Times }
import ./figures
import ./layout
import ./markers { Kind, Marker, Markers }
import ./scan
import ./summary { Step }
import ./timestamps

part proofs/rules, proofs/stages, proofs/columns

// A marker that starts before `start` reaches as far as `end`.
spec fn is_enclosed(markers: Markers, capture: [u8], start: Int, end: Int) -> Bool {
  any at in 0..start {
    any index in 0..markers.list.size {
      markers.is_at(index, capture, at) and end <= at + markers.list[index].text.size
    }
  }
}

// All of this marker is at `at`, and not as a part of a longer marker.
spec fn counts_at(markers: Markers, capture: [u8], index: Int, at: Int) -> Bool {
  markers.is_longest_at(index, capture, at)
    and not is_enclosed(markers, capture, at, at + markers.list[index].text.size)
}

// No marker of this kind counts anywhere in `from..to`.
spec fn has_none(markers: Markers, capture: [u8], kind: Kind, from: Int, to: Int) -> Bool {
  every at in from..to {
    every index in 0..markers.list.size {
      if counts_at(markers, capture, index, at) { markers.list[index].kind != kind }
    }
  }
}

spec fn is_real(markers: Markers, capture: [u8], kind: Kind, sighting: Sighting) -> Bool {
  counts_at(markers, capture, sighting.marker, sighting.start)
    and markers.list[sighting.marker].kind == kind
    and sighting.end == sighting.start + markers.list[sighting.marker].text.size
}

// `found` is the first marker of this kind in `from..to`, or none if there isn't one.
spec fn is_first(
  markers: Markers,
  capture: [u8],
  kind: Kind,
  found: Sighting?,
  from: Int,
  to: Int,
) -> Bool {
  sighting = found else return has_none(markers, capture, kind, from, to)
  from <= sighting.start < to
    and is_real(markers, capture, kind, sighting)
    and has_none(markers, capture, kind, from, sighting.start)
}

// A boot that runs up to `end` begins with a banner and has no other, and has its first panic,
// hang and ready strings.
spec fn is_right(markers: Markers, capture: [u8], boot: Boot, end: Int) -> Bool {
  start = boot.banner.start
  start < boot.banner.end
    and is_real(markers, capture, :banner, boot.banner)
    and has_none(markers, capture, :banner, boot.banner.end, end)
    and is_first(markers, capture, :panic, boot.panic, start, end)
    and is_first(markers, capture, :hang, boot.hang, start, end)
    and is_first(markers, capture, :ready, boot.ready, start, end)
}

// Every byte from the first banner on is in exactly one attempt.
pub proof fn ranges_tile_the_capture(markers: Markers, capture: [u8]) {
  require capture.size <= Size.max_items()

  spec all = scan.attempts_of(markers, capture)
  claim has_none(markers, capture, :banner, 0, all.first()?.boot.banner.start else capture.size)
  claim every i in 0..all.size {
    all[i].boot.banner.start < all[i].boot.banner.end <= all[i].end
      and all[i].end == (all.get(i + 1)?.boot.banner.start else capture.size)
      and all[i].is_last == (i == all.size - 1)
  }

  scan_is_right(markers, capture, capture.size)
}

// No boot is missed or made up, and only whole markers are ever matched.
pub proof fn attempts_match_the_capture(markers: Markers, capture: [u8]) {
  require capture.size <= Size.max_items()
  claim every attempt in scan.attempts_of(markers, capture) {
    is_right(markers, capture, attempt.boot, attempt.end)
  }

  scan_is_right(markers, capture, capture.size)
}

// A panic or a ready string decides the outcome if none of the other kind came before it.
pub proof fn first_string_decides(
  markers: Markers,
  capture: [u8],
  attempt: Attempt,
  index: Int,
  at: Int,
) {
  require capture.size <= Size.max_items(), scan.attempts_of(markers, capture).has(attempt)
  require attempt.start() <= at < attempt.end, counts_at(markers, capture, index, at)

  spec kind = markers.list[index].kind
  claim if kind is :panic and has_none(markers, capture, :ready, attempt.start(), at) {
    attempt.outcome() is :panicked
  }

  claim if kind is :ready and has_none(markers, capture, :panic, attempt.start(), at) {
    attempt.outcome() is :ready
  }

  attempts_match_the_capture(markers, capture)
}

// An attempt with neither was reset, unless it's the one that the capture ends in.
pub proof fn neither_means_reset_or_running(markers: Markers, capture: [u8], attempt: Attempt) {
  require capture.size <= Size.max_items(), scan.attempts_of(markers, capture).has(attempt)
  require has_none(markers, capture, :panic, attempt.start(), attempt.end)
  require has_none(markers, capture, :ready, attempt.start(), attempt.end)
  claim attempt.outcome() == if attempt.end == capture.size { :running } else { :reset }

  attempts_match_the_capture(markers, capture)
  ranges_tile_the_capture(markers, capture)
}

// No timestamp starts in `from..to`.
spec fn has_no_time(capture: [u8], from: Size, to: Size) -> Bool {
  require to <= capture.size <= Size.max_items()

  every at in from..to { timestamps.time_at(capture, at) is none }
}

// No timestamp that starts in `from..to` is above `limit`.
spec fn has_no_time_above(capture: [u8], limit: Int, from: Size, to: Size) -> Bool {
  require to <= capture.size <= Size.max_items()

  every at in from..to {
    if timestamps.time_at(capture, at) is some(time) { time <= limit }
  }
}

// `found` has the first and the highest timestamp in `from..to`, or is none if there isn't one.
spec fn are_times_in(capture: [u8], found: Times?, from: Size, to: Size) -> Bool {
  require to <= capture.size <= Size.max_items()

  times = found else return has_no_time(capture, from, to)
  (any at in from..to {
    timestamps.time_at(capture, at) == times.first and has_no_time(capture, from, at)
  })
    and (any at in from..to { timestamps.time_at(capture, at) == times.highest })
    and has_no_time_above(capture, times.highest, from, to)
}

// The elapsed time runs from the first timestamp in an attempt's range to the highest one there.
pub proof fn elapsed_runs_from_first_to_highest(
  markers: Markers,
  capture: [u8],
  attempt: Attempt,
  first_at: Size,
  highest_at: Size,
) {
  require capture.size <= Size.max_items(), scan.attempts_of(markers, capture).has(attempt)
  require attempt.start() <= first_at <= highest_at < attempt.end <= capture.size
  claim if timestamps.time_at(capture, first_at) is some(first)
      and timestamps.time_at(capture, highest_at) is some(highest)
      and has_no_time(capture, attempt.start(), first_at)
      and has_no_time_above(capture, highest, attempt.start(), attempt.end) {
    attempt.elapsed() is some(elapsed) and elapsed == highest - first
  }

  times_are_right(markers, capture, capture.size)
}

// An attempt never borrows a time from another: with no timestamp of its own, it has none.
pub proof fn no_timestamp_means_no_time(markers: Markers, capture: [u8], attempt: Attempt) {
  require capture.size <= Size.max_items(), scan.attempts_of(markers, capture).has(attempt)
  claim attempt.end <= capture.size
    and (attempt.elapsed() is none) == has_no_time(capture, attempt.start(), attempt.end)

  times_are_right(markers, capture, capture.size)
}

// The string at `at`, in the attempt that begins at `from`, has this time. It runs from the first
// to the highest of the timestamps that start at or before the string, and is none if there aren't
// any.
spec fn is_time_of(capture: [u8], time: Int?, from: Size, at: Int) -> Bool {
  require capture.size <= Size.max_items()

  if not from <= at < capture.size { return false }
  micros = time else return has_no_time(capture, from, at + 1)
  any times: Times {
    are_times_in(capture, times, from, at + 1) and micros == times.highest - times.first
  }
}

// Where a boot's first panic or ready string starts, if it has one.
spec fn deciding_start(boot: Boot) -> Size? {
  panic = boot.panic else return boot.ready?.start
  min(panic.start, boot.ready?.start else panic.start)
}

// This is a stage's first appearance in `from..to`, with its time.
spec fn is_first_appearance(
  markers: Markers,
  capture: [u8],
  stage: Stage,
  from: Size,
  to: Int,
) -> Bool {
  require capture.size <= Size.max_items()

  seen = stage.sighting
  from <= seen.start < to
    and is_real(markers, capture, :stage, seen)
    and is_time_of(capture, stage.time, from, seen.start)
    and every at in from..seen.start { not counts_at(markers, capture, seen.marker, at) }
}

// A boot that runs up to `end` has reached just the stages that start in it before any deciding
// string, and it took that string's time. So nothing that starts after that string has a say.
spec fn has_right_stages(markers: Markers, capture: [u8], boot: Boot, end: Int) -> Bool {
  require capture.size <= Size.max_items()

  from = boot.banner.start
  to = deciding_start(boot) else end
  (every stage in boot.stages.list { is_first_appearance(markers, capture, stage, from, to) })
    and (every at in from..to {
      every index in 0..markers.list.size {
        if counts_at(markers, capture, index, at) and markers.list[index].kind is :stage {
          boot.stages.has(index)
        }
      }
    })
    and if deciding_start(boot) is some(at) {
      is_time_of(capture, boot.took, from, at)
    } else {
      boot.took is none
    }
}

pub proof fn stages_and_times_match_the_capture(markers: Markers, capture: [u8]) {
  require capture.size <= Size.max_items()
  claim every attempt in scan.attempts_of(markers, capture) {
    has_right_stages(markers, capture, attempt.boot, attempt.end)
  }

  stages_are_right(markers, capture, capture.size)
}

// Exactly one of these steps is the furthest that the attempt got.
spec fn has_one_step(steps: [Step], attempt: Attempt) -> Bool {
  steps.count(step => figures.is_furthest(attempt, step)) == 1
}

// Each attempt is counted under exactly one of the summary's steps, so its columns add up to the
// totals.
pub proof fn summary_adds_up(markers: Markers, capture: [u8], outcome: Outcome) {
  require capture.size <= Size.max_items()

  spec all = scan.attempts_of(markers, capture)
  spec steps = figures.steps_in_order(markers.list)
  claim every attempt in all { has_one_step(steps, attempt) }
  claim steps.sum(step => figures.ended_count(all, step, outcome))
    == layout.outcome_count(all, outcome)

  stages_and_times_match_the_capture(markers, capture)
  prove every attempt in all { has_one_step(steps, attempt) } by {
    one_step_is_furthest(markers.list, attempt)
  }

  columns_add_up(steps, all, outcome)
}

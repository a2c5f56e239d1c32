// The rules for stages and their times hold after each byte of the plain scan.
part of rules

// What the byte at `at` does to the stages and the deciding string of a boot that's under way.
spec fn adds_stage(markers: Markers, capture: [u8], before: Boot, after: Boot, at: Size) -> Bool {
  require capture.size <= Size.max_items()

  if after.banner != before.banner { return false }
  if deciding_start(before) is some(start) {
    return deciding_start(after) == start
      and after.stages == before.stages
      and after.took == before.took
  }

  from = before.banner.start
  if deciding_start(after) is some(start) {
    return start == at
      and after.stages == before.stages
      and is_time_of(capture, after.took, from, at)
  }

  after.took == before.took
    and (every index in 0..markers.list.size {
      if counts_at(markers, capture, index, at) and markers.list[index].kind is :stage {
        after.stages.has(index)
      }
    })
    and (after.stages == before.stages
      or (after.stages.list.last() is some(stage)
        and after.stages.list == before.stages.list + [stage]
        and not before.stages.has(stage.sighting.marker)
        and stage.sighting.start == at
        and is_real(markers, capture, :stage, stage.sighting)
        and is_time_of(capture, stage.time, from, at)))
}

proof fn one_more_stage(markers: Markers, capture: [u8], before: Boot, after: Boot, at: Size) {
  require at < capture.size <= Size.max_items(), before.banner.start <= at
  require has_right_stages(markers, capture, before, at)
  require adds_stage(markers, capture, before, after, at)
  claim has_right_stages(markers, capture, after, at + 1)
}

proof fn byte_adds_stage(markers: Markers, capture: [u8], before: Boot, after: Boot, at: Size) {
  require at < capture.size <= Size.max_items(), after.banner.start != at
  require scan.scan_capture(markers, capture, at).tracker.boot == before
  require scan.scan_capture(markers, capture, at + 1).tracker.boot == after
  claim adds_stage(markers, capture, before, after, at)

  scan.one_more_byte(markers, capture, at)
  what_counts_at(markers, capture, at)
  prove before.banner == after.banner
  prove (before.panic?.start else 0) <= at and (before.ready?.start else 0) <= at by {
    scan_is_right(markers, capture, at)
  }

  prove is_time_of(
    capture,
    after.times.map(times => times.highest - times.first),
    after.banner.start,
    at,
  ) by {
    times_are_right(markers, capture, at + 1)
  }
}

proof fn stages_are_right(markers: Markers, capture: [u8], count: Size) {
  require count <= capture.size <= Size.max_items()

  spec progress = scan.scan_capture(markers, capture, count)
  claim if progress.tracker.boot is some(boot) {
    boot.banner.start < count and has_right_stages(markers, capture, boot, count)
  }

  claim every attempt in progress.ended {
    has_right_stages(markers, capture, attempt.boot, attempt.end)
  }

  decreases count

  if count > 0 {
    spec at = count - 1
    stages_are_right(markers, capture, at)
    scan.one_more_byte(markers, capture, at)
    what_counts_at(markers, capture, at)
    if progress.tracker.boot is some(boot)
        and boot.banner.start != at
        and scan.scan_capture(markers, capture, at).tracker.boot is some(before) {
      byte_adds_stage(markers, capture, before, boot, at)
      one_more_stage(markers, capture, before, boot, at)
    }
  }
}

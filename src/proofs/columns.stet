// Why the summary's columns add up to the totals.
part of rules

proof fn furthest_is_listed_once(markers: [Marker], attempt: Attempt, furthest: Size) {
  require markers.size <= Size.max_items()
  require every index: Size {
    figures.is_furthest(attempt, :stage(index)) == (index == furthest)
  }

  claim figures.stage_steps(markers).count(step => figures.is_furthest(attempt, step))
    == Int(furthest < markers.size and markers[furthest].kind is :stage)
  decreases markers.size

  if markers.size > 0 {
    furthest_is_listed_once(markers[..markers.size - 1], attempt, furthest)
  }
}

proof fn one_step_is_furthest(markers: [Marker], attempt: Attempt) {
  require markers.size <= Size.max_items()
  require every stage in attempt.boot.stages.list {
    stage.sighting.marker < markers.size and markers[stage.sighting.marker].kind is :stage
  }

  claim has_one_step(figures.steps_in_order(markers), attempt)

  if attempt.boot.stages.furthest() is some(seen) {
    furthest_is_listed_once(markers, attempt, seen.marker)
  }
}

proof fn columns_add_up(steps: [Step], all: [Attempt], outcome: Outcome) {
  require every attempt in all { has_one_step(steps, attempt) }
  claim steps.sum(step => figures.ended_count(all, step, outcome))
    == layout.outcome_count(all, outcome)
  decreases all.size

  if all.last() is some(last) {
    columns_add_up(steps, all[..all.size - 1], outcome)
    one_more_in_columns(steps, all[..all.size - 1], last, outcome)
  }
}

proof fn one_more_in_columns(steps: [Step], earlier: [Attempt], last: Attempt, outcome: Outcome) {
  claim steps.sum(step => figures.ended_count(earlier + [last], step, outcome))
    == steps.sum(step => figures.ended_count(earlier, step, outcome))
      + if last.outcome() == outcome {
        steps.count(step => figures.is_furthest(last, step))
      } else {
        0
      }

  decreases steps.size

  if steps.size > 0 {
    one_more_in_columns(steps[..steps.size - 1], earlier, last, outcome)
  }
}

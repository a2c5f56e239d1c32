// What the summary's figures mean, in terms of all the attempts. None of this is ever run.
import ./attempts { Attempt, Outcome }
import ./markers { Marker }
import ./summary { Step }

pub spec fn stage_steps(markers: [Marker]) -> [Step] {
  claim every step in result { step is :stage(_) }

  last = markers.last() else return []
  index = Size.of(markers.size - 1) else return []
  stage_steps(markers[..index]) + if last.kind is :stage { [Step.stage(index)] } else { [] }
}

pub spec fn steps_in_order(markers: [Marker]) -> [Step] {
  [Step.banner] + stage_steps(markers) + [Step.ready]
}

pub spec fn reaches(attempt: Attempt, step: Step) -> Bool {
  match step {
    :banner => true
    :stage(index) => attempt.boot.stages.list.any(stage => stage.sighting.marker == index)
    :ready => attempt.outcome() is :ready
  }
}

// An attempt only has a time for a step that it reached.
pub spec fn time_for(attempt: Attempt, step: Step) -> Int? {
  match step {
    :banner => none
    :stage(index) =>
      attempt.boot.stages.list.first_where(stage => stage.sighting.marker == index)?.time
    :ready => if attempt.outcome() is :ready { attempt.boot.took } else { none }
  }
}

pub spec fn is_furthest(attempt: Attempt, step: Step) -> Bool {
  reached = attempt.boot.stages.list
  match step {
    :banner => reached.size == 0
    :stage(index) => reaches(attempt, step) and reached.all(stage => stage.sighting.marker <= index)
    :ready => false
  }
}

pub spec fn reached_count(attempts: [Attempt], step: Step) -> Int {
  attempts.count(attempt => reaches(attempt, step))
}

pub spec fn ended_count(attempts: [Attempt], step: Step, outcome: Outcome) -> Int {
  attempts.count(attempt => is_furthest(attempt, step) and attempt.outcome() == outcome)
}

pub spec fn timed_count(attempts: [Attempt], step: Step) -> Int {
  attempts.count(attempt => time_for(attempt, step) is not none)
}

pub spec fn total_time(attempts: [Attempt], step: Step) -> Int {
  attempts.sum(attempt => time_for(attempt, step) else 0)
}

pub spec fn mean_time(attempts: [Attempt], step: Step) -> Int? {
  count = timed_count(attempts, step)
  if count == 0 { none } else { total_time(attempts, step) / count }
}

pub spec fn fastest_time(attempts: [Attempt], step: Step) -> Int? {
  claim if result is not none {
    any attempt in attempts { time_for(attempt, step) == result }
  }

  claim every attempt in attempts {
    if time_for(attempt, step) is some(time) { result is some(fastest) and fastest <= time }
  }

  last = attempts.last() else return none
  earlier = fastest_time(attempts[..attempts.size - 1], step)
  time = time_for(last, step) else return earlier
  min(earlier else time, time)
}

// An attempt's number, counted from 1, and its time.
pub spec data Slowest { number: Int, time: Int }

pub spec fn slowest(attempts: [Attempt], step: Step) -> Slowest? {
  claim if result is some(found) {
    1 <= found.number <= attempts.size and time_for(attempts[found.number - 1], step) == found.time
  }

  // No attempt took longer, and none before it took as long.
  claim every i in 0..attempts.size {
    if time_for(attempts[i], step) is some(time) {
      result is some(found) and time <= found.time and (time < found.time or i + 1 >= found.number)
    }
  }

  last = attempts.last() else return none
  earlier = slowest(attempts[..attempts.size - 1], step)
  time = time_for(last, step) else return earlier
  if earlier is some(found) and time <= found.time { return earlier }
  Slowest { number: attempts.size, time }
}

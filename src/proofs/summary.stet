// Why a summary that's given each attempt in turn has the figures of all of them.
part of summary

// The spread has the times of these attempts for this step, or is none if they have no times.
pub spec fn is_spread_of(found: Spread?, attempts: [Attempt], step: Step) -> Bool {
  (found?.count else 0) == figures.timed_count(attempts, step)
    and (found?.total else 0) == figures.total_time(attempts, step)
    and found?.fastest == figures.fastest_time(attempts, step)
    and found?.slowest == figures.slowest(attempts, step)?.time
    and found?.slowest_attempt == figures.slowest(attempts, step)?.number
}

pub spec fn Tally.is_of(self, attempts: [Attempt], step: Step) -> Bool {
  @reached == figures.reached_count(attempts, step)
    and is_spread_of(@spread, attempts, step)
    and every outcome: Outcome {
      @by_outcome[Int(outcome)] == figures.ended_count(attempts, step, outcome)
    }
}

pub spec fn Summary.is_of(self, marker_count: Int, attempts: [Attempt]) -> Bool {
  @stages.size == marker_count
    and @banner.is_of(attempts, :banner)
    and @ready.is_of(attempts, :ready)
    and every index in 0..@stages.size { @stages[index].is_of(attempts, :stage(index)) }
}

spec fn adds_to_spread(before: Spread?, after: Spread?, number: Int, seen: Int?) -> Bool {
  time = seen else return after == before
  spread = after else return false
  spread.count == (before?.count else 0) + 1
    and spread.total == (before?.total else 0) + time
    and spread.fastest == min(before?.fastest else time, time)
    and if before is some(earlier) and time <= earlier.slowest {
      spread.slowest == earlier.slowest and spread.slowest_attempt == earlier.slowest_attempt
    } else {
      spread.slowest == time and spread.slowest_attempt == number
    }
}

spec fn is_reached_once(before: Tally, after: Tally, number: Int, time: Int?) -> Bool {
  after.reached == before.reached + 1 and adds_to_spread(before.spread, after.spread, number, time)
}

// What these stages of an attempt do to the tally of the marker at `index`.
spec fn is_reached_by(
  reached: [Stage],
  index: Int,
  before: Tally,
  after: Tally,
  number: Int,
) -> Bool {
  stage = reached.first_where(stage => stage.sighting.marker == index) else return after == before
  after.by_outcome == before.by_outcome and is_reached_once(before, after, number, stage.time)
}

// What one attempt does to a step's tally.
spec fn is_counted(before: Tally, after: Tally, number: Int, attempt: Attempt, step: Step) -> Bool {
  after.reached == before.reached + Int(figures.reaches(attempt, step))
    and adds_to_spread(before.spread, after.spread, number, figures.time_for(attempt, step))
    and every outcome: Outcome {
      after.by_outcome[Int(outcome)]
        == before.by_outcome[Int(outcome)]
          + Int(figures.is_furthest(attempt, step) and attempt.outcome() == outcome)
    }
}

pub spec fn is_added(before: Summary, after: Summary, number: Int, attempt: Attempt) -> Bool {
  after.stages.size == before.stages.size
    and is_counted(before.banner, after.banner, number, attempt, :banner)
    and is_counted(before.ready, after.ready, number, attempt, :ready)
    and every index in 0..after.stages.size {
      is_counted(before.stages[index], after.stages[index], number, attempt, :stage(index))
    }
}

proof fn one_more_in_tally(
  before: Tally,
  after: Tally,
  earlier: [Attempt],
  attempt: Attempt,
  step: Step,
) {
  require before.is_of(earlier, step), is_counted(before, after, earlier.size + 1, attempt, step)
  claim after.is_of(earlier + [attempt], step)
}

pub proof fn one_more_attempt(
  before: Summary,
  after: Summary,
  marker_count: Int,
  earlier: [Attempt],
  attempt: Attempt,
) {
  require before.is_of(marker_count, earlier), is_added(before, after, earlier.size + 1, attempt)
  claim after.is_of(marker_count, earlier + [attempt])

  // Each step's tally stands alone: the banner's,
  one_more_in_tally(before.banner, after.banner, earlier, attempt, :banner)

  // the one for ready,
  one_more_in_tally(before.ready, after.ready, earlier, attempt, :ready)

  // and every stage's.
  prove every index in 0..after.stages.size {
    after.stages[index].is_of(earlier + [attempt], :stage(index))
  } by {
    one_more_in_tally(before.stages[index], after.stages[index], earlier, attempt, :stage(index))
  }
}

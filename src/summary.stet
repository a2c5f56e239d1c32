// Adds up how far the attempts got and how long they took, without keeping them.
import ./attempts { Attempt, Outcome, OutcomeCounts, Stage, no_outcomes }
import ./figures
import ./markers { Marker }
import ./timestamps { Micros }

part proofs/summary

// What a line of the summary is about. A stage is known by its index in the list of markers.
pub type Step = banner | stage(Size) | ready

// Returns the summary's steps: the banner, each stage in the user's order, and ready.
pub fn steps_of(markers: [Marker]) -> List<Step> {
  claim result == figures.steps_in_order(markers)

  var steps: List<Step> = [:banner]
  for index, marker in markers {
    if marker.kind is :stage { steps.push(:stage(index)) }
  }

  steps.push(:ready)
  steps
}

// The times that some attempts took to reach a step.
pub type Spread {
  count: Size,
  total: i128,  // A hundred thousand of the longest times would overflow an Int.
  pub readonly fastest: Micros,
  pub readonly slowest: Micros,
  pub readonly slowest_attempt: Size,
}
  claim @count > 0 and @count * @fastest <= @total <= @count * @slowest

fn Spread.new(number: Size, time: Micros) -> Spread {
  Spread { count: 1, total: time, fastest: time, slowest: time, slowest_attempt: number }
}

fn Spread.with_time(self, number: Size, time: Micros) -> Spread {
  Spread {
    count: Size.of(@count + 1) else panic("a capture has fewer attempts than bytes"),
    total: @total + time,
    fastest: min(@fastest, time),
    slowest: max(@slowest, time),
    slowest_attempt: if time > @slowest { number } else { @slowest_attempt },
  }
}

pub fn Spread.mean(self) -> Micros {
  claim @fastest <= result <= @slowest

  Int(@total / @count)
}

// `by_outcome` counts the attempts whose furthest stage is this step, or for the banner, those
// that reached no stage.
pub data Tally {
  reached: Size = 0,
  by_outcome: OutcomeCounts = no_outcomes,
  spread: Spread? = none,
}

fn Tally.reach(edit self, number: Size, time: Micros?) {
  claim @by_outcome == old @by_outcome and is_reached_once(old self, self, number, time)

  @reached += 1
  micros = time else return
  @spread = @spread.map(spread => spread.with_time(number, micros)) else Spread.new(number, micros)
}

pub type Summary {
  banner: Tally = Tally {},
  stages: List<Tally>,  // This has a place for each marker, though only a stage's is used.
  ready: Tally = Tally {},
}

pub fn Summary.new(markers: [Marker]) -> Summary {
  claim result.is_of(markers.size, [])

  Summary { stages: List.filled(markers.size, Tally {}) }
}

pub fn Summary.tally(self, step: Step) -> edit Tally {
  match step {
    :banner => @banner
    :stage(index) => @stages.get(index) else panic("the summary has the splitter's markers")
    :ready => @ready
  }
}

pub fn Summary.add(edit self, number: Size, attempt: Attempt) {
  claim is_added(old self, self, number, attempt)

  @banner.reach(number, none)
  reached = attempt.boot.stages.list
  for done, stage in reached {
    invariant @stages.size == (old @stages).size and @ready == old @ready
    invariant @banner.by_outcome == old @banner.by_outcome
      and is_reached_once(old @banner, @banner, number, none)
    invariant every index in 0..@stages.size {
      is_reached_by(reached[..done], index, (old @stages)[index], @stages[index], number)
    }

    @tally(:stage(stage.sighting.marker)).reach(number, stage.time)
  }

  if attempt.outcome() is :ready { @ready.reach(number, attempt.boot.took) }
  furthest = attempt.boot.stages.furthest().map(seen => Step.stage(seen.marker)) else :banner
  @tally(furthest).by_outcome[Int(attempt.outcome())] += 1
}

// Adds up how far the attempts got and how long they took, without keeping them.
import ./attempts { Attempt, Outcome }
import ./markers { Marker }
import ./timestamps { Micros }

// What a line of the summary is about. A stage is known by its index in the list of markers.
pub type Step = banner | stage(Size) | ready

spec fn reaches(attempt: Attempt, step: Step) -> Bool {
  match step {
    :banner => true
    :stage(index) => attempt.boot.stages.list.any(stage => stage.sighting.marker == index)
    :ready => attempt.outcome() is :ready
  }
}

// An attempt only has a time for a step that it reached.
spec fn time_for(attempt: Attempt, step: Step) -> Int? {
  match step {
    :banner => none
    :stage(index) =>
      attempt.boot.stages.list.first_where(stage => stage.sighting.marker == index)?.time
    :ready => if attempt.outcome() is :ready { attempt.boot.took } else { none }
  }
}

spec fn is_furthest(attempt: Attempt, step: Step) -> Bool {
  reached = attempt.boot.stages.list
  match step {
    :banner => reached.size == 0
    :stage(index) => reaches(attempt, step) and reached.all(stage => stage.sighting.marker <= index)
    :ready => false
  }
}

pub spec fn reached_count(attempts: [Attempt], step: Step) -> Int {
  attempts.count(attempt => reaches(attempt, step))
}

pub spec fn ended_count(attempts: [Attempt], step: Step, outcome: Outcome) -> Int {
  attempts.count(attempt => is_furthest(attempt, step) and attempt.outcome() == outcome)
}

pub spec fn times_for(attempts: [Attempt], step: Step) -> [Int] {
  attempts.filter_map(attempt => time_for(attempt, step))
}

// The earliest of the attempts that took the longest.
pub spec fn slowest_index(attempts: [Attempt], step: Step) -> Int? {
  slowest = times_for(attempts, step).max() else return none
  attempts.find_where(attempt => time_for(attempt, step) == slowest)
}

spec fn stage_steps(markers: [Marker]) -> [Step] {
  last = markers.last() else return []
  index = Size.of(markers.size - 1) else return []
  stage_steps(markers[..index]) + if last.kind is :stage { [Step.stage(index)] } else { [] }
}

pub spec fn steps_in_order(markers: [Marker]) -> [Step] {
  [Step.banner] + stage_steps(markers) + [Step.ready]
}

pub fn steps_of(markers: [Marker]) -> List<Step> {
  claim result == steps_in_order(markers)

  var steps: List<Step> = [:banner]
  for index, marker in markers {
    if marker.kind is :stage { steps.push(:stage(index)) }
  }

  steps.push(:ready)
  steps
}

// The times that some attempts took to reach a step.
pub type Spread {
  count: Size,
  total: i128,  // Ten of the longest times would overflow an Int.
  pub readonly fastest: Micros,
  pub readonly slowest: Micros,
  pub readonly slowest_attempt: Size,
}
  claim @count > 0 and @count * @fastest <= @total <= @count * @slowest

fn Spread.new(number: Size, time: Micros) -> Spread {
  Spread { count: 1, total: time, fastest: time, slowest: time, slowest_attempt: number }
}

fn Spread.with_time(self, number: Size, time: Micros) -> Spread {
  Spread {
    count: @count + 1,
    total: @total + time,
    fastest: min(@fastest, time),
    slowest: max(@slowest, time),
    slowest_attempt: if time > @slowest { number } else { @slowest_attempt },
  }
}

pub fn Spread.mean(self) -> Micros { Int(@total / @count) }

// `by_outcome` counts the attempts whose furthest stage is this step, or for the banner, those
// that reached no stage.
pub data Tally { reached: Size = 0, by_outcome: [Size; 4] = [0; 4], spread: Spread? = none }

fn Tally.reach(edit self, number: Size, time: Micros?) {
  @reached += 1
  micros = time else return
  @spread = @spread.map(spread => spread.with_time(number, micros)) else Spread.new(number, micros)
}

pub type Summary {
  banner: Tally = Tally {},
  stages: List<Tally>,  // This has a place for each marker, though only a stage's is used.
  ready: Tally = Tally {},
}

pub fn Summary.new(markers: [Marker]) -> Summary {
  Summary { stages: List.filled(markers.size, Tally {}) }
}

pub fn Summary.tally(self, step: Step) -> edit Tally {
  match step {
    :banner => @banner
    :stage(index) => @stages.get(index) else panic("the summary has the splitter's markers")
    :ready => @ready
  }
}

pub fn Summary.add(edit self, number: Size, attempt: Attempt) {
  @banner.reach(number, none)
  for stage in attempt.boot.stages.list {
    @tally(:stage(stage.sighting.marker)).reach(number, stage.time)
  }

  if attempt.outcome() is :ready { @ready.reach(number, attempt.boot.took) }
  furthest = attempt.boot.stages.furthest().map(seen => Step.stage(seen.marker)) else :banner
  @tally(furthest).by_outcome[Int(attempt.outcome())] += 1
}

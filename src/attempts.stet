// Boot attempts, and what each marker and timestamp of a capture does to them.
import ./markers { Kind }
import ./timestamps { Micros }

type Index = Int where 0 <= it < Size.max_items()

// A whole marker in the capture. `marker` is its index in the list of markers.
pub data Sighting { marker: Index, kind: Kind, start: Size, end: Size }

// The highest time is kept in place of the last, since a console's clock can step back.
pub data Times { first: Micros, highest: Micros } where first <= highest

fn Times.span(self) -> Micros { @highest - @first }

// Where an attempt first showed a stage, and how long it had taken by then.
pub data Stage { sighting: Sighting, time: Micros? }

// The stages that an attempt has reached. Each is here once, however often it's printed.
pub type Stages { pub readonly list: List<Stage> = [] }
  claim every j in 0..@list.size {
    every i in 0..j { @list[i].sighting.marker != @list[j].sighting.marker }
  }

pub spec fn Stages.has(self, marker: Int) -> Bool {
  any stage in @list { stage.sighting.marker == marker }
}

fn Stages.reach(edit self, stage: Stage) {
  claim never panics
  claim @list == old @list + if (old self).has(stage.sighting.marker) { [] } else { [stage] }

  if @list.any(earlier => earlier.sighting.marker == stage.sighting.marker) { return }

  // There are no more stages than markers, so the list always has room.
  proof pigeonhole_in_range(@list + [stage], one => one.sighting.marker, 0, Size.max_items())
  @list.push(stage)
}

// Returns the one that's latest in the user's list, which needn't be the last one to be printed.
pub fn Stages.furthest(self) -> Sighting? {
  claim if result is some(furthest) {
    @list.any(stage => stage.sighting == furthest)
      and @list.all(stage => stage.sighting.marker <= furthest.marker)
  } else {
    @list.size == 0
  }

  @list.max_by(stage => stage.sighting.marker)?.sighting
}

// What an attempt has shown: its banner, its stages, and the first string of each other kind.
pub data Boot {
  banner: Sighting,
  panic: Sighting? = none,
  hang: Sighting? = none,
  ready: Sighting? = none,
  stages: Stages = Stages {},
  times: Times? = none,
  took: Micros? = none,  // This is the time of the deciding string: the first panic or ready one.
}

// An attempt runs from the first byte of its banner up to `end`, which isn't included.
pub data Attempt { boot: Boot, end: Size, is_last: Bool }

pub table Outcome | label: Str {
  ready           | "ready"
  panicked        | "panicked"
  reset           | "reset before ready"
  running         | "still running"
}

// A count for each outcome, at `Int(outcome)`.
pub type OutcomeCounts = [Size; outcome_kinds]

const outcome_kinds = Outcome.all.size

pub const no_outcomes: OutcomeCounts = [0; outcome_kinds]

pub fn Attempt.start(self) -> Size { @boot.banner.start }

pub fn Attempt.outcome(self) -> Outcome {
  match (@boot.panic, @boot.ready) {
    (some(panic), some(ready)) => if panic.start < ready.start { :panicked } else { :ready }
    (some(_), none) => :panicked
    (none, some(_)) => :ready
    (none, none) => if @is_last { :running } else { :reset }
  }
}

pub fn Attempt.elapsed(self) -> Micros? { @boot.times.map(times => times.span()) }

// What has to be remembered between one byte and the next. It's told of markers and timestamps in
// the order in which they start.
pub data Tracker {
  boot: Boot? = none,     // This is none until the first banner.
  markers_end: Size = 0,  // This is the furthest that any marker so far has reached.
}

// A marker that's only a part of a longer one means nothing, as with "ready" in "not ready".
fn Tracker.is_inside_marker(self, sighting: Sighting) -> Bool { sighting.end <= @markers_end }

// Banners that overlap belong to one boot, as when "====" is found twice in "=====".
fn Tracker.begins_attempt(self, sighting: Sighting) -> Bool {
  overlaps_banner = @boot is some(boot) and sighting.start < boot.banner.end
  sighting.kind is :banner and not @is_inside_marker(sighting) and not overlaps_banner
}

// Returns the attempt that this marker ends, if it ends one.
pub fn Tracker.ended_by(self, sighting: Sighting) -> Attempt? {
  if not @begins_attempt(sighting) { return none }
  Attempt { boot: try @boot, end: sighting.start, is_last: false }
}

// Returns the attempt that's under way when the capture ends, if there has been a banner.
pub fn Tracker.last_attempt(self, capture_size: Size) -> Attempt? {
  Attempt { boot: try @boot, end: capture_size, is_last: true }
}

// `stamp` is the timestamp that starts at the same byte as the marker, if one does.
pub fn Tracker.see_marker(edit self, sighting: Sighting, stamp: Micros?) {
  if @is_inside_marker(sighting) { return }
  if @begins_attempt(sighting) {
    @boot = Boot { banner: sighting }
  } else if edit @boot is some(boot) {
    boot.see_string(sighting, stamp)
  }

  @markers_end = sighting.end
}

fn Boot.is_decided(self) -> Bool { @panic is not none or @ready is not none }

fn Boot.times_with(self, time: Micros) -> Times {
  times = @times else Times { first: time, highest: time }
  Times { first: times.first, highest: max(times.highest, time) }
}

// Returns the time of a string that starts here. A timestamp at its first byte counts toward that.
fn Boot.time_so_far(self, stamp: Micros?) -> Micros? {
  if stamp is some(time) { @times_with(time).span() } else { @times.map(times => times.span()) }
}

fn Boot.see_string(edit self, sighting: Sighting, stamp: Micros?) {
  // What a board prints once it's up or has panicked can't make its boot look further or slower.
  claim if old @panic is not none or old @ready is not none {
    @stages == old @stages and @took == old @took
  }

  if not @is_decided() {
    time = @time_so_far(stamp)
    if sighting.kind is :stage { @stages.reach(Stage { sighting, time }) }
    if sighting.kind is :panic | :ready { @took = time }
  }

  match sighting.kind {
    :banner | :stage => {}
    :panic => @panic = @panic else sighting
    :hang => @hang = @hang else sighting
    :ready => @ready = @ready else sighting
  }
}

pub fn Tracker.see_time(edit self, time: Micros) {
  if edit @boot is some(boot) { boot.times = boot.times_with(time) }
}

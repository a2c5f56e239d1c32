import sim
import system { FakeDisk }

with Fs, Disk, FileInfo, FileControl = FakeDisk.new()

type Change = append | cut | start_over

// No two runs of the logger write the same byte at the same offset.
fn logged(run: Int, from: Int, to: Int) -> List<u8> {
  List.filled_by(to - from, i => u8.wrap((from + i) % 251 + run))
}

fn any_size() -> Int { Sim.below(sim.one_of([3, 100, 20_000])) }

// Returns what the file holds at first, and after each change.
fn any_versions(changes: [Change]) -> List<List<u8>> {
  var versions: List<List<u8>> = [logged(0, 0, any_size() + any_size())], run = 0
  for change in changes {
    had = versions[versions.size - 1]
    if change is not :append { run += 1 }
    versions.push(match change {
      :append => had + logged(run, had.size, had.size + any_size())
      :cut => copy had[..Sim.below(had.size + 1)]
      :start_over => logged(run, 0, sim.one_of([any_size(), had.size, had.size + any_size()]))
    })
  }

  versions
}

// The changes come at most a second apart, between polls or between the chunks of one poll.
fn write_versions(versions: [List<u8>]) {
  for version in versions {
    _ = tasks.sleep(sim.one_of([0ms, 30ms, 250ms, 1s]))
    Fs.write_file("live.log", version)
  }
}

data Reading { bytes: List<u8> = [], has_failed: Bool = false }

// Each chunk takes a while to handle, as when the table's reader is slow.
fn read_slowly(follow_for: Duration?) -> Reading {
  var reading = Reading {}
  (if follow_for is some(duration) {
    tasks.limit_waits(duration, () => reading.add_slowly(open("live.log").chunks(true)))
  } else {
    reading.add_slowly(open("live.log").chunks(false))
  }) catch _ {
    reading.has_failed = true
  }

  reading
}

fn Reading.add_slowly(edit self, take chunks: Chunks) {
  while chunks.next() is some(chunk) {
    @bytes.extend(chunk)
    _ = tasks.uncanceled(forever, () => tasks.sleep(70ms))
  }
}

test "however a file changes as it's read, two captures are never mixed" (drawn: List<Change>) {
  changes = drawn.first_items(4)
  versions = any_versions(changes)
  follow_for: Duration? = each(none, some(100ms), some(1s), some(10s))
  Fs.write_file("live.log", versions[0])
  (reading, _) = tasks.all(() => read_slowly(follow_for), () => write_versions(versions[1..]))

  // What was read is the start of something that the file held, and success means all of it.
  expect versions.any(version => version.starts_with(reading.bytes))
  if not reading.has_failed {
    expect versions.any(version => version.size == reading.bytes.size)
    if follow_for == 10s { expect reading.bytes == versions[changes.size] }
  }

  // A file that only grows is never refused.
  if changes.all(change => change is :append) { expect not reading.has_failed }
}

// What can happen to a followed file and its name.
type Event = grow | move_away | move_back | remove | new_file | folder

// The file that was opened, and whether its first name has been given to another.
data Night {
  bytes: List<u8>,
  name: Text? = "live.log",
  is_replaced: Bool = false,
  size_when_first_replaced: Int? = none,
}

fn Night.apply(edit self, event: Event, logger: io.File) {
  if event is :grow {
    more = logged(0, @bytes.size, @bytes.size + any_size())
    logger.add(more)
    @bytes.extend(more)
    return
  }

  // Each other event begins by freeing the name.
  if event is :move_away | :move_back and @name == "live.log" {
    io.rename("live.log", "rotated.log")
    @name = "rotated.log"
  } else {
    io.remove("live.log")
    if @name == "live.log" { @name = none }
  }

  match event {
    :move_back if @name is not none => {
      io.rename("rotated.log", "live.log")
      @name = "live.log"
    }
    :new_file => Fs.write_file("live.log", sim.one_of([@bytes, logged(1, 0, any_size())]))
    :folder => io.make_folders("live.log")
    else => {}
  }

  @is_replaced = event is :new_file | :folder
  if @is_replaced and @size_when_first_replaced is none { @size_when_first_replaced = @bytes.size }
}

fn play(events: [Event], last_pause: Duration) -> Night {
  logger = io.open_to_write("live.log")
  var night = Night { bytes: logger.read_all() }
  for event in events {
    _ = tasks.sleep(sim.one_of([10ms, 30ms, 250ms, 1s]))
    night.apply(event, logger)
  }

  _ = tasks.sleep(last_pause)
  night
}

test "following only succeeds if it read all of the file, and no other has its name" (
  drawn: List<Event>,
) {
  Fs.write_file("live.log", logged(0, 0, any_size()))
  last_pause = each(0ms, 1s)

  // The reader never wins the race, so it's canceled once the events are over, as by a signal.
  (reading, night) = tasks.race(
    () => {
      followed = read_slowly(1h)
      _ = tasks.sleep(1h)
      followed
    },
    () => play(drawn.first_items(5), last_pause) catch e { panic("the disk doesn't fail: {e}") },
  )

  if night.is_replaced { expect reading.has_failed }
  expect night.bytes.starts_with(reading.bytes)
  if reading.has_failed {
    expect night.size_when_first_replaced is some(size) and reading.bytes.size >= size
  } else {
    expect reading.bytes == night.bytes
  }
}

// Reads the capture, a chunk at a time.
import io
import tasks

// A file that's being followed got shorter, so the offsets that were printed no longer fit it.
pub data Truncated { name: Text }

const poll_interval = 200ms

// Reads to the end of a file, a pipe or a device, or of standard input if there's no path.
pub fn read<E>(path: Path?, handle: fn([u8]) fails E) {
  for chunk in io.reader_or_stdin(path) { handle(chunk) }
}

// Reads a file as it grows, until the task is canceled. What's in the file by then is all read.
pub fn follow<E>(path: Path, handle: fn([u8]) fails E) {
  file = io.open(path)

  // A pipe or a device waits for its next bytes by itself.
  if file.stat().kind is not :file {
    for chunk in file.into_reader() { handle(chunk) }
    return
  }

  var at: Size = 0
  loop {
    is_last_round = tasks.is_canceled()
    tasks.uncanceled(forever, () => {
      size = file.size()
      if size < at { fail Truncated { name: file.name } }
      while at < size and file.next_at(edit at) is some(chunk) { handle(chunk) }
    })

    if is_last_round { return }
    _ = tasks.sleep(poll_interval)
  }
}

// Reads the capture, a chunk at a time.
import io
import tasks

// Why a capture can't be read to its end, apart from an `io.Error`. Each case holds its name.
pub type CaptureError =
  | also_output(Text)     // The table would spoil the capture, and be read back as boots.
  | rewritten(Text)       // The file no longer holds what was read from it.
  | replaced(Text)        // Another file has the name now.
  | device_stopped(Text)  // A serial port has no end, so if it reports one, the rest was lost.

const poll_interval = 200ms

// A file that's started over can grow back between two reads, so its size isn't enough to go by.
// This many of the last bytes that were read have to be there still.
const compared_size = 4096

// How far a file has been read, and the bytes just before there.
type Bookmark { at: Size = 0, recent: List<u8> = [] }

// A capture that's open, and that nothing has been read from yet.
pub type Capture { path: Path, source: Source }

// Standard input is a stream unless it's redirected from the start of a file that's only read.
type Source = opened(io.File, io.Stat) | input_stream(io.Reader, io.Stat?)

// Opens a file, a pipe or a device, or standard input if there's no path. It waits for no bytes.
pub fn open(path: Path?) -> Capture {
  opened: io.File? = if path is some(named) { io.open(named) } else { io.open_stdin() }
  file = take opened else {
    // This may still be a file, if it's open for writing too or some of it has been read.
    input = io.stdin()
    stat = io.stat("/dev/stdin")
    if stat is some(known) { refuse_if_unfit(input.name, known) }
    return Capture { path: "/dev/stdin", source: :input_stream(input, stat) }
  }

  stat = file.stat()
  refuse_if_unfit(file.name, stat)
  Capture { path: path else "/dev/stdin", source: :opened(file, stat) }
}

// This is none for a stream on standard input, on a system that has no /dev/stdin.
pub fn Capture.stat(self) -> io.Stat? {
  match @source {
    :opened(_, stat) => stat
    :input_stream(_, stat) => stat
  }
}

// Reads to the capture's end.
pub fn Capture.read<E>(take self, handle: fn([u8]) fails E) {
  match take @source {
    // A file in /proc has no size, and reading it again may take new bytes from it, as from a pipe.
    :opened(file, stat) => if stat.kind is :file and stat.size > 0 {
      var bookmark = Bookmark {}
      bookmark.read_on(file, handle)
    } else {
      read_stream(file.reader(), stat.kind is :char_device, handle)
    }
    :input_stream(input, stat) => {
      // A terminal is known for a device even on a system that has no /dev/stdin.
      is_device = Terminal.is_terminal(:input) or stat?.kind is some(:char_device)
      read_stream(input, is_device, handle)
    }
  }
}

// Reads a file as it grows, until the task is canceled. What's in the file by then is all read.
pub fn Capture.follow<E>(take self, handle: fn([u8]) fails E) {
  if @source is :opened(file, stat) and stat.kind is :file {
    follow_file(@path, file, handle)
  } else {
    @read(handle)  // A pipe or a device waits for its next bytes by itself.
  }
}

fn follow_file<E>(path: Path, file: io.File, handle: fn([u8]) fails E) {
  // It only succeeds if it looked at the name, and never found another file there.
  claim before names_another_file(looked_at, _) { looked_at == path }
  claim if succeeds {
    names_another_file returned false and names_another_file never returned true
  }

  var bookmark = Bookmark {}
  loop {
    is_last_round = tasks.is_canceled()
    tasks.uncanceled(forever, () => {
      // This comes before the read, so that it takes in all that was written before a replacement.
      is_replaced = names_another_file(path, file)
      bookmark.check(file)
      if file.size() > bookmark.at { bookmark.read_on(file, handle) }
      if is_replaced { fail CaptureError.replaced(file.name) }
    })

    if is_last_round { return }
    _ = tasks.sleep(poll_interval)
  }
}

fn names_another_file(path: Path, file: io.File) -> Bool {
  // The path was valid when it was opened, so now it's a loop of links, which names nothing.
  named = io.stat(path) catch io.Error { reason: :invalid, .. } { none }
  named is some(found) and not found.is_same_file(file.stat())
}

fn refuse_if_unfit(name: Str, capture: io.Stat) {
  // A folder can be opened, and would only fail at its first read.
  if capture.kind is :folder { fail io.Error { path: name, reason: :is_folder } }

  // Only a regular file is refused, since one terminal is often both the input and the output.
  if capture.kind is :file and io.stat("/dev/stdout") is some(out) and out.is_same_file(capture) {
    fail CaptureError.also_output(name)
  }
}

// Reads in order, until the input reports an end.
fn read_stream<E>(take reader: io.Reader, is_device: Bool, handle: fn([u8]) fails E) {
  while reader.next() is some(chunk) { handle(chunk) }
  if is_device and reader.position() > 0 { fail CaptureError.device_stopped(reader.name) }
}

// Reads up to the size that the file has now.
fn Bookmark.read_on<E>(edit self, file: io.File, handle: fn([u8]) fails E) {
  var reader = file.reader(@at)
  while next_chunk(edit reader) is some(chunk) {
    // This comes after the read, so that it sees any change that came before the chunk.
    @check(file)
    @at = reader.position()
    @recent.extend(chunk.last_items(compared_size))
    @recent.remove_range(0, max(@recent.size - compared_size, 0))
    handle(chunk)
  }
}

fn Bookmark.check(self, file: io.File) {
  if file.read_exact(@at - @recent.size, @recent.size) != @recent {
    fail CaptureError.rewritten(file.name)
  }
}

// A Reader says that a file is busy when it finds that the file has got shorter.
fn next_chunk(edit reader: io.Reader) -> List<u8>? {
  reader.next() catch io.Error { reason: :busy, .. } { fail CaptureError.rewritten(reader.name) }
}

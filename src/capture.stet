// Reads the capture, a chunk at a time.
import io
import tasks
import ./stdout

// Why a capture can't be read to its end, apart from an `io.Error`. Each case holds its name.
pub type CaptureError =
  | also_output(Text)     // The table would spoil the capture, and be read back as boots.
  | rewritten(Text)       // The file no longer holds what was read from it.
  | replaced(Text)        // Another file has the name now.
  | device_stopped(Text)  // A serial port has no end, so if it reports one, the rest was lost.

const poll_interval = 200ms

// A file that's started over can grow back between two reads, so its size isn't enough to go by.
// This many of the last bytes that were read have to be there still.
const compared_size = 4096

// A capture that's open, and that nothing has been read from yet.
pub type Capture { path: Path, source: Source }

// Standard input is a stream unless it's redirected from the start of a file that's only read.
type Source = opened(io.File, io.Stat) | input_stream(io.Reader, io.Stat?)

// A capture that's being read.
pub type Chunks = stream(Stream) | file(FileReading) | followed(Follower)

type Stream {
  reader: io.Reader,
  is_device: Bool,
  file: io.File? = none,  // A file's Reader only works while the file is open.
}

type FileReading {
  file: io.File,
  unread: io.Reader? = none,  // This stops at the size that the file had when it was made.
  at: Size = 0,               // This many bytes have been read,
  recent: List<u8> = [],      // and these were the last of them.
}

type Follower { path: Path, reading: FileReading, last_look: Look = :none_yet }

// What a look at a followed file's name found. The final one is the first after a signal.
pub type Look = none_yet | not_replaced | replaced | final

// Opens a file, a pipe or a device, or standard input if there's no path. It waits for no bytes.
pub fn open(path: Path?) -> Capture {
  opened: io.File? = if path is some(named) { io.open(named) } else { io.open_stdin() }
  file = take opened else {
    // This may still be a file, if it's open for writing too or some of it has been read.
    input = io.stdin()
    stat = io.stat("/dev/stdin")
    if stat is some(known) { refuse_if_unfit(input.name, known) }
    return Capture { path: "/dev/stdin", source: :input_stream(input, stat) }
  }

  stat = file.stat()
  refuse_if_unfit(file.name, stat)
  Capture { path: path else "/dev/stdin", source: :opened(file, stat) }
}

// This is none for a stream on standard input, on a system that has no /dev/stdin.
pub fn Capture.stat(self) -> io.Stat? {
  match @source {
    :opened(_, stat) => stat
    :input_stream(_, stat) => stat
  }
}

// Only a regular file is followed, since a pipe or a device waits for its next bytes by itself.
pub spec fn Capture.path_to_follow(self, is_followed: Bool) -> Path? {
  if is_followed and @source is :opened(_, stat) and stat.kind is :file { @path } else { none }
}

// Begins the reading.
pub fn Capture.chunks(take self, is_followed: Bool) -> Chunks {
  claim result.followed_path() == (old self).path_to_follow(is_followed)
    and result.last_look() is :none_yet

  match take @source {
    :opened(file, stat) => if stat.kind is :file and is_followed {
      :followed(Follower { path: @path, reading: FileReading { file } })
    } else if stat.kind is :file and stat.size > 0 {
      unread = file.reader()
      :file(FileReading { file, unread })
    } else {
      // A file in /proc has no size, and like a pipe, may give new bytes if it's read again.
      :stream(Stream { reader: file.reader(), is_device: stat.kind is :char_device, file })
    }
    :input_stream(reader, stat) => {
      // A terminal is known for a device even on a system that has no /dev/stdin.
      is_device = Terminal.is_terminal(:input) or stat?.kind is some(:char_device)
      :stream(Stream { reader, is_device })
    }
  }
}

// The path of the file that's being followed, if one is.
pub spec fn Chunks.followed_path(self) -> Path? {
  if self is :followed(follower) { follower.path } else { none }
}

pub spec fn Chunks.last_look(self) -> Look {
  if self is :followed(follower) { follower.last_look } else { :none_yet }
}

// `after` agrees with the looks that were taken since `before`, so no replacement is forgotten.
pub spec fn is_noted(before: Look, after: Look) -> Bool {
  (after is :replaced) == (before is :replaced or names_another_file returned true)
    and (after is :none_yet) == (before is :none_yet and names_another_file never returned _)
}

// Returns the capture's next bytes, or none at its end.
pub fn Chunks.next(edit self) -> List<u8>? {
  claim @followed_path() == (old self).followed_path()
  claim before names_another_file(looked_at, _) { looked_at == (old self).followed_path() }
  claim if succeeds { is_noted((old self).last_look(), @last_look()) }
  claim if succeeds and result is none {
    @last_look() == if @followed_path() is none { :none_yet } else { :final }
  }

  match edit self {
    :stream(stream) => stream.next()
    :file(reading) => reading.next()
    :followed(follower) => follower.next()
  }
}

fn Stream.next(edit self) -> List<u8>? {
  chunk = @reader.next()
  if chunk is none and @is_device and @reader.position() > 0 {
    fail CaptureError.device_stopped(@reader.name)
  }

  chunk
}

fn FileReading.next(edit self) -> List<u8>? {
  edit reader = @unread else return none

  chunk = try next_chunk(edit reader)
  end = reader.position()

  // This comes after the read, so that it sees any change that came before the chunk.
  @check()
  @at = end
  @recent.extend(chunk.last_items(compared_size))
  @recent.remove_range(0, max(@recent.size - compared_size, 0))
  chunk
}

// A Reader says that a file is busy when it finds that the file has got shorter.
fn next_chunk(edit reader: io.Reader) -> List<u8>? {
  reader.next() catch io.Error { reason: :busy, .. } { fail CaptureError.rewritten(reader.name) }
}

fn FileReading.check(self) {
  if @file.read_exact(@at - @recent.size, @recent.size) != @recent {
    fail CaptureError.rewritten(@file.name)
  }
}

// A followed file only ends once the task is canceled, and what's in it by then is all read.
fn Follower.next(edit self) -> List<u8>? {
  loop {
    chunk = tasks.uncanceled(forever, () => @reading.next())
    if chunk is not none { return chunk }
    match @last_look {
      :none_yet => {}
      :not_replaced => _ = tasks.sleep(poll_interval)
      :replaced => fail CaptureError.replaced(@reading.file.name)
      :final => return none
    }

    is_final = tasks.is_canceled()
    tasks.uncanceled(forever, () => @look(is_final))
  }
}

fn Follower.look(edit self, is_final: Bool) {
  // This comes before the read, so that it takes in all that was written before a replacement.
  is_replaced = names_another_file(@path, @reading.file)
  @last_look = if is_replaced { :replaced } else if is_final { :final } else { :not_replaced }
  @reading.check()
  has_grown = @reading.file.size() > @reading.at
  @reading.unread = if has_grown { @reading.file.reader(@reading.at) } else { none }
}

fn names_another_file(path: Path, file: io.File) -> Bool {
  // The path was valid when it was opened, so now it's a loop of links, which names nothing.
  named = io.stat(path) catch io.Error { reason: :invalid, .. } { none }
  named is some(found) and not found.is_same_file(file.stat())
}

fn refuse_if_unfit(name: Str, capture: io.Stat) {
  // A folder can be opened, and would only fail at its first read.
  if capture.kind is :folder { fail io.Error { path: name, reason: :is_folder } }

  // Only a regular file is refused, since one terminal is often both the input and the output.
  if capture.kind is :file and stdout.stat() is some(out) and out.is_same_file(capture) {
    fail CaptureError.also_output(name)
  }
}

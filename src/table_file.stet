// The file that `--save` keeps a copy of the table in.
import file_changes
import io
import ./report { empty_table_start, heading_start }

// Why a file mustn't be emptied for the table. Each case holds its name.
pub type UnfitPath =
  | same_as_capture(Text)  // The table would spoil the capture, and be read back as boots.
  | same_as_stdout(Text)   // Each row would be written to the file twice.
  | not_a_table(Text)      // It may be a capture that was named as PATH by mistake.

// The path no longer leads to what was added, as when a second run has emptied the file.
pub data TableLost { name: Text }

pub type TableFile {
  path: Path,
  file: io.File,
  size: Size = 0,
  pub readonly added: ProofOnly<List<u8>> = proof_only([]),
}
  claim @size == @added.size

spec fn is_also(file: io.Stat, other: io.Stat?) -> Bool {
  other is some(known) and known.device == file.device and known.inode == file.inode
}

// Only these may be lost to a new table: nothing, or what begins as a table does. The beginnings
// are written out again here, so that this can judge the report's.
spec fn is_expendable(contents: [u8]) -> Bool {
  contents.size == 0
    or appears_at(contents, "ATTEMPT       START", 0)
    or appears_at(contents, "0 attempts in ", 0)
}

// Creates or empties the file, as a shell's `>` does.
pub fn create(path: Path, capture: io.Stat?, stdout: io.Stat?) -> TableFile {
  claim if succeeds { result.added.size == 0 and file_changes.create returned _ }

  // What's emptied has just been looked at, and isn't the capture, whatever kind of file that
  // is. Only a device may be standard output.
  claim before file_changes.create(emptied, _) {
    emptied == path
      and last io.stat(seen) returned found
      and seen == path
      and if found is some(file) {
        not is_also(file, capture) and (file.kind is :char_device or not is_also(file, stdout))
      }
  }

  // A regular file is only emptied if its bytes, whatever they are, were read and are expendable.
  claim never uses files except [files.read, file_changes.create]
  claim file_changes.create.calls.size <= 1
  claim before file_changes.create(_, _) {
    last io.stat(_) returned found and every contents: List<u8> {
      if found is some(file) and file.kind is :file and io.holds(path.display(), contents) {
        is_expendable(contents)
      }
    }
  }

  if io.stat(path) is some(existing) {
    if capture is some(read) and read.is_same_file(existing) {
      fail UnfitPath.same_as_capture(path.display())
    }

    // A terminal or /dev/null may be shared with the output, since it doesn't keep what's written.
    if existing.kind is not :char_device
        and stdout is some(written)
        and written.is_same_file(existing) {
      fail UnfitPath.same_as_stdout(path.display())
    }

    if existing.kind is :file and not is_empty_or_table(path) {
      fail UnfitPath.not_a_table(path.display())
    }
  }

  TableFile { path, file: file_changes.create(path, durable: false) }
}

// This doesn't go by the size, since a file in /proc reports none even if it has bytes.
fn is_empty_or_table(path: Path) -> Bool {
  claim never uses files except [files.read]
  claim every contents: List<u8> {
    if succeeds and io.holds(path.display(), contents) { result == is_expendable(contents) }
  }

  var buffer = List.filled(max(heading_start.size, empty_table_start.size), u8(0))
  size = io.open(path).read_at(0, edit buffer)
  start = buffer[..size]
  start.is_empty() or start.starts_with(heading_start) or start.starts_with(empty_table_start)
}

// The text isn't buffered, so other programs see it at once.
pub fn TableFile.add(edit self, text: Str) {
  claim if succeeds { @added == old @added + text.bytes and io.File.add returned _ }
  claim before io.File.add(_, data) { data == text.bytes and io.File.add never called }

  @file.add(text)
  @size = Size.of(@size + text.size) else panic("a table is under 64 PiB")
  @added = proof_only(@added + text.bytes)
}

pub fn TableFile.close(take self) {
  opened = @file.stat()
  is_kept = opened.kind is not :file
    or (io.stat(@path) is some(named) and named.is_same_file(opened) and named.size == @size)
  if not is_kept { fail TableLost { name: @file.name } }

  @file.close()  // Some network disks report a failed write only now.
}

// The file that `--save` keeps a copy of the table in.
import file_changes
import io

// Writing to the file would spoil the capture, and the rows would be read back as boots.
pub data SameAsCapture { name: Text }

// Each row would be written to the file twice.
pub data SameAsOutput { name: Text }

// The path no longer leads to what was added, as when a second run has emptied the file.
pub data Changed { name: Text }

pub type TableFile { path: Path, file: io.File, size: Size = 0 }

// Creates or empties the file, as a shell's `>` does.
pub fn create(path: Path, capture: io.Stat?, output: io.Stat?) -> TableFile {
  // A terminal or /dev/null may be shared, since it doesn't keep what's written to it.
  if io.stat(path) is some(existing) and existing.kind is not :char_device {
    if capture is some(read) and read.is_same_file(existing) {
      fail SameAsCapture { name: path.display() }
    }

    if output is some(written) and written.is_same_file(existing) {
      fail SameAsOutput { name: path.display() }
    }
  }

  TableFile { path, file: file_changes.create(path, durable: false) }
}

// The text isn't buffered, so other programs see it at once.
pub fn TableFile.add(edit self, text: Str) {
  @file.add(text)
  @size = Size.of(@size + text.size) else panic("a table is under 64 PiB")
}

pub fn TableFile.close(take self) {
  opened = @file.stat()
  is_kept = opened.kind is not :file
    or (io.stat(@path) is some(named) and named.is_same_file(opened) and named.size == @size)
  if not is_kept { fail Changed { name: @file.name } }

  @file.close()  // Some network disks report a failed write only now.
}

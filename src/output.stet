// Where the table goes: to standard output, and under --save, to PATH as well.
import io
import tasks
import ./capture { Capture }
import ./command_line { Options }
import ./problems { Problem }
import ./stdout
import ./table_file { TableFile, TableLost, UnfitPath }

pub type Output {
  saved: TableFile?,
  // If the table is being saved, a failure to print is kept here, and ends only the printing.
  pub readonly print_problem: Problem? = none,
}

// All that has been written to PATH, or none without --save.
pub spec fn Output.saved_bytes(self) -> List<u8>? {
  if @saved is some(file) { some(file.added) } else { none }
}

// What `saved_bytes` is once this text has been written too.
pub spec fn Output.saved_bytes_with(self, text: [u8]) -> List<u8>? {
  if @saved_bytes() is some(bytes) { some(bytes + text) } else { none }
}

// Under --save, this creates or empties PATH.
pub fn Output.open(options: Options, input: Capture) -> Output {
  claim if succeeds {
    result.saved_bytes() == if options.save is none { none } else { some([]) }
  }

  claim before table_file.create(path, capture_stat, stdout_stat) {
    options.save is some(named)
      and path == named.path()
      and capture_stat == input.stat()
      and last stdout.stat returned found
      and found == stdout_stat
  }

  path = options.save?.path() else return Output { saved: none }
  stdout_stat = stdout.stat() catch e { fail problems.unknown_stdout(e) }

  // Even after a signal, the file is needed for the end of the table.
  saved = tasks.uncanceled(
    forever,
    () => table_file.create(path, input.stat(), stdout_stat),
  ) catch e {
    fail match e {
      io.Error(error) => problems.unwritable_path(error)
      UnfitPath(reason) => problems.unfit_path(reason)
    }
  }

  Output { saved }
}

// Saves and prints a piece of the table. It fails if the run can't go on.
pub fn Output.write(edit self, text: Str) {
  claim if succeeds and @print_problem is none { io.printed() == text.bytes }
  claim if succeeds { @saved_bytes() == (old self).saved_bytes_with(text.bytes) }

  // Text is saved before it's printed, and then only a failure to save it stops the run.
  claim before io.write_stdout(_) { (old @saved) is none or TableFile.add returned _ }
  claim if (old @saved) is not none { fails == (TableFile.add failed _) }

  // A failure to print is never overlooked or forgotten, and nothing is printed after one.
  claim if succeeds {
    (@print_problem is not none) == ((old @print_problem) is not none or io.write_stdout failed _)
  }

  claim if succeeds and (old @saved) is none { io.write_stdout never failed _ }
  claim before io.write_stdout(_) {
    (old @print_problem) is none and io.write_stdout never called
  }

  claim never uses Stdout except [io.write_stdout]

  if text.is_empty() { return }

  // A row is written even after a signal, since the splitter won't return its attempt again.
  tasks.uncanceled(forever, () => {
    if edit @saved is some(file) { file.add(text) }
    if @print_problem is not none { return }
    io.write_stdout(text) catch e {
      if @saved is none { fail e }
      @print_problem = problems.incomplete_table(e)
    }
  }) catch e {
    fail problems.incomplete_table(e)
  }
}

// Closes any PATH, and fails if that no longer has the table.
pub fn Output.close(edit self) {
  claim if succeeds { (old @saved) is none or TableFile.close returned _ }
  claim @print_problem == old @print_problem

  file = @saved.take() else return
  file.close() catch e {
    fail match e {
      io.Error(error) => problems.incomplete_table(error)
      TableLost(lost) => problems.lost_table(lost)
    }
  }
}

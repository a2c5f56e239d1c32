// What the user is told when a run goes wrong, and which error wins when there are several.
import io
import ./capture { CaptureError }
import ./markers { Conflict }
import ./report
import ./table_file { TableLost, UnfitPath }

pub table Cause | exit_code: u8 {
  input         | 2  // An option, PATH or the capture is at fault.
  output        | 3  // The table couldn't be written.
}

pub data Problem { cause: Cause, message: Text }

// What went wrong in a run that got as far as reading.
pub data Problems {
  printing: Problem? = none,  // Standard output failed under --save, so the run went on.
  reading: Problem? = none,   // The capture wasn't read to its end.
  writing: Problem? = none,   // A write stopped the run, or PATH lost its table.
}

pub spec fn Problems.is_empty(self) -> Bool {
  @printing is none and @reading is none and @writing is none
}

// Returns the ones that the user is told of, in order. The first decides the exit code.
pub fn Problems.reported(self) -> List<Problem> {
  claim result.is_empty() == @is_empty()

  if @printing is none {
    return [@writing else @reading].filter_map(problem => problem)
  }

  [@printing, @reading, @writing].filter_map(problem => problem)
}

fn of_input(take message: Text) -> Problem { Problem { cause: :input, message } }

fn of_output(take message: Text) -> Problem { Problem { cause: :output, message } }

pub fn conflicting_markers(both: Conflict) -> Problem {
  of_input("{report.label(both.first)} is also a {both.second.kind.name} string")
}

pub fn oversized_markers() -> Problem { of_input("the markers are too long to search for") }

pub fn unreadable_capture(error: io.Error) -> Problem {
  if error.reason is :canceled { return of_input("interrupted before the capture ended") }
  of_input("{error}")
}

pub fn bad_capture(error: CaptureError) -> Problem {
  of_input(match error {
    :also_output(name) => "\"{name}\": it's the same file as standard output"
    :rewritten(name) => "\"{name}\": it was cut or rewritten while it was being read"
    :replaced(name) => "\"{name}\": it was replaced while it was being followed"
    :device_stopped(name) => "\"{name}\": the device stopped giving input, "
      + "and a serial port needs `stty raw -echo` first"
  })
}

// PATH can't be compared with a standard output that can't be looked at.
pub fn unknown_stdout(error: io.Error) -> Problem { of_input("{error}") }

pub fn unfit_path(reason: UnfitPath) -> Problem {
  of_input(match reason {
    :same_as_capture(name) => "--save \"{name}\": it's the same file as the capture"
    :same_as_stdout(name) => "--save \"{name}\": it's the same file as standard output"
    :not_a_table(name) => "--save \"{name}\": it isn't a table, so it was left as it is"
  })
}

pub fn unwritable_path(error: io.Error) -> Problem {
  of_output("the table can't be saved: {error}")
}

pub fn incomplete_table(error: io.Error) -> Problem {
  of_output("the table is incomplete: {error}")
}

pub fn lost_table(lost: TableLost) -> Problem {
  of_output("\"{lost.name}\": it was changed while the table was being saved")
}

// bootsplit --banner TEXT [--panic TEXT] [--hang TEXT] [--ready TEXT] [--stage TEXT] [--times]
//   [--follow] [--save PATH] [FILE]
//
// Reads a serial console capture, and prints a row for each boot attempt as it ends.
must only panic explicitly

import cli
import io
import sockets
import system
import tasks
import ./capture { Capture, CaptureError }
import ./command_line { Options, markers_from }
import ./pipeline { Pipeline }
import ./problems { Problem, Problems }
import ./table_file { TableFile, TableLost, UnfitPath }

// Where the table goes. If it's being saved, a failure to print ends only the printing.
data Output { saved: TableFile?, print_problem: Problem? = none }

// All that has been written to the saved file, if there is one.
spec fn contents(saved: TableFile?) -> List<u8>? {
  if saved is some(file) { some(file.added) } else { none }
}

spec fn extended(before: List<u8>?, text: [u8]) -> List<u8>? {
  if before is some(bytes) { some(bytes + text) } else { none }
}

// A row is printed even after a signal, since the splitter won't return its attempt again.
fn print(text: Str, edit output: Output) {
  claim if succeeds and output.print_problem is none { io.printed() == text.bytes }
  claim if succeeds {
    contents(output.saved) == extended(contents(old output.saved), text.bytes)
  }

  // Text is saved before it's printed, and then only a failure to save it stops the run.
  claim before io.write_stdout(_) { (old output.saved) is none or TableFile.add returned _ }
  claim if (old output.saved) is not none { fails == (TableFile.add failed _) }

  // A failure to print is never overlooked or forgotten, and nothing is printed after one.
  claim if succeeds {
    (output.print_problem is not none)
      == ((old output.print_problem) is not none or io.write_stdout failed _)
  }

  claim if succeeds and (old output.saved) is none { io.write_stdout never failed _ }
  claim before io.write_stdout(_) { (old output.print_problem) is none }

  if text.is_empty() { return }
  tasks.uncanceled(forever, () => {
    if edit output.saved is some(file) { file.add(text) }
    if output.print_problem is not none { return }
    io.write_stdout(text) catch e {
      if output.saved is none { fail e }
      output.print_problem = problems.incomplete_table(e)
    }
  }) catch e {
    fail problems.incomplete_table(e)
  }
}

fn print_rows(edit pipeline: Pipeline, chunk: [u8], edit output: Output) {
  claim pipeline.splitter.pushed == old pipeline.splitter.pushed + chunk
  claim if succeeds {
    any Pipeline.push(_, _) returned rows {
      pipeline.written == old pipeline.written + rows.bytes
        and contents(output.saved) == extended(contents(old output.saved), rows.bytes)
        and if output.print_problem is none { io.printed() == rows.bytes }
    }
  }

  print(pipeline.push(chunk), edit output)
}

fn print_rest(take pipeline: Pipeline, edit output: Output) {
  claim if succeeds {
    any Pipeline.finish(_) returned rest {
      (old pipeline).is_completed_by(rest.bytes)
        and contents(output.saved) == extended(contents(old output.saved), rest.bytes)
        and if output.print_problem is none { io.printed() == rest.bytes }
    }
  }

  print(pipeline.finish(), edit output)
}

// Even after a signal, the file is needed for the end of the table.
fn create_saved(options: Options, input: Capture) -> TableFile? {
  claim if succeeds {
    contents(result) == if options.save is none { none } else { some([]) }
  }

  claim before table_file.create(path, capture, output) {
    options.save is some(named)
      and path == named.path()
      and capture == input.stat()
      and last io.stat(_) returned found
      and found == output
  }

  path = (try options.save).path()
  output = io.stat("/dev/stdout") catch e { fail problems.unknown_stdout(e) }
  tasks.uncanceled(forever, () => table_file.create(path, input.stat(), output)) catch e {
    fail match e {
      io.Error(error) => problems.unwritable_path(error)
      UnfitPath(reason) => problems.unfit_path(reason)
    }
  }
}

fn close_saved(take saved: TableFile?) {
  claim if succeeds { (old saved) is none or TableFile.close returned _ }

  file = take saved else return
  file.close() catch e {
    fail match e {
      io.Error(error) => problems.incomplete_table(error)
      TableLost(lost) => problems.lost_table(lost)
    }
  }
}

fn open_capture(options: Options) -> Capture {
  capture.open(options.file?.path()) catch e {
    fail match e {
      io.Error(error) => problems.unreadable_capture(error)
      CaptureError(error) => problems.bad_capture(error)
    }
  }
}

// Returns what ended the reading early, if anything did. It only fails if `handle` does.
fn read_capture(take input: Capture, options: Options, handle: fn([u8]) fails Problem) -> Problem? {
  claim if succeeds {
    (result is none) == (Capture.follow returned _ or Capture.read returned _)
  }

  (if options.follow { input.follow(handle) } else { input.read(handle) }) catch e {
    return match e {
      io.Error(error) => problems.unreadable_capture(error)
      CaptureError(error) => problems.bad_capture(error)
      Problem(problem) => fail problem
    }
  }

  none
}

// It fails if the run can't begin, and otherwise returns whatever went wrong after that.
fn run(options: Options) -> Problems {
  claim before Pipeline.new(markers, is_timed) {
    options.lists(markers.list)
      and options.orders(markers.list)
      and is_timed == (options.times or options.stages.size > 0)
  }

  claim Pipeline.new.calls.size <= 1

  // Only the pipeline's text is printed, and none of that is dropped.
  claim never uses Stdout except [print_rows, print_rest]
  claim never uses Pipeline.push except [print_rows]

  // The table ends once, and nothing is written after that or after a write that stopped the run.
  claim before print_rows(_, _, _) { print_rest never called and print_rows never failed _ }
  claim before print_rest(_, _) { print_rows never failed _ }
  claim print_rest.calls.size <= 1

  // However reading ends, the table of any bytes is finished, unless it can't be written.
  claim print_rest called
    or last Pipeline.is_empty returned true
    or markers_from failed _
    or open_capture failed _
    or create_saved failed _
    or print_rows failed _

  // It only finds no problem if the whole capture was read and the whole table was written.
  claim if succeeds and result.is_empty() {
    read_capture returned none and print_rest returned _ and close_saved returned _
  }

  claim if succeeds and result.is_empty() {
    every print_rest(_, output) returned _ { output.print_problem is none }
  }

  // The only file that's ever written is the one for --save, once the markers are accepted and the
  // capture is open.
  claim never uses files except [files.read, table_file.create, TableFile.add, TableFile.close]
  claim never uses TableFile.add except [print_rows, print_rest]
  claim if options.save is none { table_file.create never called }

  claim before table_file.create(_, _, _) {
    markers_from returned _ and open_capture returned _ and read_capture never called
  }

  is_timed = options.times or not options.stages.is_empty()
  var pipeline = Pipeline.new(markers_from(options), is_timed)
  input = open_capture(options)
  var output = Output { saved: create_saved(options, input) }
  var found = Problems {}
  {
    found.reading =
      read_capture(input, options, chunk => print_rows(edit pipeline, chunk, edit output))

    // If reading stops early, as when a serial port is unplugged, what was read is still reported.
    if found.reading is none or not pipeline.is_empty() { print_rest(pipeline, edit output) }
    close_saved(take output.saved)
  } catch problem {
    found.writing = problem
  }

  Problems { ..found, printing: output.print_problem }
}

// Prints the messages on standard error, with any control characters escaped.
fn run_to_exit_code(options: Options) -> u8 {
  claim (result == 0) == any run(_) returned found { found.is_empty() }

  reported = run(options).reported() catch problem { [problem] }
  for problem in reported {
    Log.line("bootsplit: {system.unquoted_line(problem.message)}")
  }

  reported.first()?.cause.exit_code else 0
}

fn main() -> u8 {
  options = cli.read<Options>("bootsplit") catch e { return cli.report(e) }

  // There's no time limit after a signal, since a followed file may have much left to read, and the
  // table's reader may be slow. A second Ctrl-C still ends the run at once.
  (exit_code, received) =
    sockets.until_signal([:int, :term, :hup], forever, () => run_to_exit_code(options))

  // A shell expects a run that was cut short to end by the signal that did it.
  if exit_code != 0 and received is some(signal) { Signals.exit_with_signal(signal) }
  exit_code
}

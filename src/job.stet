// One run of the tool, from its options to the end of its table.
import io
import ./capture { Capture, CaptureError, Chunks }
import ./command_line { Options, markers_from }
import ./output { Output }
import ./pipeline { Pipeline }
import ./problems { Problem, Problems }
import ./table_file { TableFile }

// It fails if the run can't begin, and otherwise returns whatever went wrong after that.
pub fn run(options: Options) -> Problems {
  claim before Pipeline.new(markers, is_timed) {
    options.lists(markers.list)
      and options.orders(markers.list)
      and is_timed == (options.times or options.stages.size > 0)
  }

  claim Pipeline.new.calls.size <= 1

  // Only the pipeline's text is printed, and none of that is dropped.
  claim never uses Stdout except [print_rows, print_rest]
  claim never uses Pipeline.push except [print_rows]

  // The table ends once, and nothing is written after that or after a write that stopped the run.
  claim before print_rows(_, _, _) { print_rest never called and print_rows never failed _ }
  claim before print_rest(_, _) { print_rows never failed _ }
  claim print_rest.calls.size <= 1

  // Once standard output has failed, nothing more is printed, and the run doesn't succeed.
  claim before io.write_stdout(_) { io.write_stdout never failed _ }
  claim if succeeds and result.is_empty() { io.write_stdout never failed _ }

  // However reading ends, the table of any bytes is finished, unless it can't be written.
  claim print_rest called
    or last Pipeline.is_empty returned true
    or markers_from failed _
    or open_capture failed _
    or Output.open failed _
    or print_rows failed _

  // It only finds no problem if the whole capture was read and the whole table was written.
  claim if succeeds and result.is_empty() {
    read_and_print returned none and print_rest returned _ and Output.close returned _
  }

  claim if succeeds and result.is_empty() {
    every print_rest(_, output) returned _ { output.print_problem is none }
  }

  // The only file that's ever written is the one for --save, once the markers are accepted and the
  // capture is open.
  claim never uses files except [files.read, table_file.create, TableFile.add, TableFile.close]
  claim never uses TableFile.add except [print_rows, print_rest]
  claim if options.save is none { table_file.create never called }

  claim before table_file.create(_, _, _) {
    markers_from returned _ and open_capture returned _ and read_and_print never called
  }

  is_timed = options.times or not options.stages.is_empty()
  var pipeline = Pipeline.new(markers_from(options), is_timed)
  input = open_capture(options)
  var output = Output.open(options, input)
  var found = Problems {}
  {
    found.reading = read_and_print(input, options, edit pipeline, edit output)

    // If reading stops early, as when a serial port is unplugged, what was read is still reported.
    if found.reading is none or not pipeline.is_empty() { print_rest(pipeline, edit output) }
    output.close()
  } catch problem {
    found.writing = problem
  }

  Problems { ..found, printing: output.print_problem }
}

fn open_capture(options: Options) -> Capture {
  capture.open(options.file?.path()) catch e {
    fail match e {
      io.Error(error) => problems.unreadable_capture(error)
      CaptureError(error) => problems.bad_capture(error)
    }
  }
}

// Returns what ended the reading early, if anything did. It only fails if a write stops the run.
fn read_and_print(
  take input: Capture,
  options: Options,
  edit pipeline: Pipeline,
  edit output: Output,
) -> Problem? {
  claim fails == (print_rows failed _)
  claim before print_rows(_, _, _) { print_rows never failed _ }
  claim if succeeds and result is none {
    last Chunks.next returned none and Chunks.next never failed _
  }

  // The output remembers any failure to print, so nothing is printed after one.
  spec was_printing = (old output).print_problem is none
  claim before io.write_stdout(_) { was_printing and io.write_stdout never failed _ }
  claim if succeeds and output.print_problem is none {
    was_printing and io.write_stdout never failed _
  }

  // Following a file only succeeds if it looked at the name, and never found another file there.
  spec followed_path = (old input).path_to_follow(options.follow)
  claim before capture.names_another_file(looked_at, _) { looked_at == followed_path }
  claim if succeeds and result is none and followed_path is not none {
    capture.names_another_file returned false and capture.names_another_file never returned true
  }

  var chunks = input.chunks(options.follow)
  loop {
    // Any failure leaves the loop, except one to print, which the output remembers.
    invariant print_rows never failed _ and Chunks.next never failed _
    invariant if output.print_problem is none { was_printing and io.write_stdout never failed _ }
    invariant chunks.followed_path() == followed_path
      and capture.is_noted(:none_yet, chunks.last_look())

    next = read_chunk(edit chunks) catch problem { return problem }
    chunk = next else return none
    print_rows(edit pipeline, chunk, edit output)
  }
}

fn read_chunk(edit chunks: Chunks) -> List<u8>? {
  chunks.next() catch e {
    fail match e {
      io.Error(error) => problems.unreadable_capture(error)
      CaptureError(error) => problems.bad_capture(error)
    }
  }
}

fn print_rows(edit pipeline: Pipeline, chunk: [u8], edit output: Output) {
  claim pipeline.splitter.pushed == old pipeline.splitter.pushed + chunk
  claim if succeeds {
    any Pipeline.push(_, _) returned rows {
      pipeline.written == old pipeline.written + rows.bytes
        and output.saved_bytes() == (old output).saved_bytes_with(rows.bytes)
        and if output.print_problem is none { io.printed() == rows.bytes }
    }
  }

  output.write(pipeline.push(chunk))
}

fn print_rest(take pipeline: Pipeline, edit output: Output) {
  claim if succeeds {
    any Pipeline.finish(_) returned rest {
      (old pipeline).is_completed_by(rest.bytes)
        and output.saved_bytes() == (old output).saved_bytes_with(rest.bytes)
        and if output.print_problem is none { io.printed() == rest.bytes }
    }
  }

  output.write(pipeline.finish())
}

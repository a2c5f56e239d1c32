// bootsplit --banner TEXT [--panic TEXT] [--hang TEXT] [--ready TEXT] [--stage TEXT] [--times]
//   [--follow] [--save PATH] [FILE]
//
// Reads a serial console capture, and prints a row for each boot attempt as it ends.
must only panic explicitly

import cli
import sockets
import system
import ./command_line { Options }
import ./job

// Prints the messages on standard error, with any control characters escaped.
fn run_to_exit_code(options: Options) -> u8 {
  claim (result == 0) == any job.run(_) returned found { found.is_empty() }

  reported = job.run(options).reported() catch problem { [problem] }
  for problem in reported {
    Log.line("bootsplit: {system.unquoted_line(problem.message)}")
  }

  reported.first()?.cause.exit_code else 0
}

fn main() -> u8 {
  options = cli.read<Options>("bootsplit") catch e { return cli.report(e) }

  // There's no time limit after a signal, since a followed file may have much left to read, and the
  // table's reader may be slow. A second Ctrl-C still ends the run at once.
  (exit_code, received) =
    sockets.until_signal([:int, :term, :hup], forever, () => run_to_exit_code(options))

  // A shell expects a run that was cut short to end by the signal that did it.
  if exit_code != 0 and received is some(signal) { Signals.exit_with_signal(signal) }
  exit_code
}

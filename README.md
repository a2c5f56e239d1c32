# bootsplit

Splits a serial console capture into boot attempts at the banners that you list, and says how each
one ended: ready, panicked, reset before ready, or still running. It can also say how far each boot
got, and how long it took.

Build it with `stet build -o bootsplit`, and try it on a small capture:

    printf '%s\n' 'U-Boot 2024.01' '[    0.000000] Linux' '[    4.250000] init' 'login:' \
      'U-Boot 2024.01' '[    0.000000] Linux' '[    1.300000] Kernel panic' \
      'U-Boot 2024.01' '[    0.000000] Linux' '[   22.000000] soft lockup' \
      'U-Boot 2024.01' > night.log
    printf 'Kernel pa' >> night.log
    ./bootsplit --banner U-Boot --panic 'Kernel panic' --hang 'soft lockup' --ready login: night.log

It prints:

    ATTEMPT       START         END       ELAPSED  OUTCOME             SEEN
          1           0          63     4.250000s  ready               banner "U-Boot", ready "login:" at 56
          2          63         127     1.300000s  panicked            banner "U-Boot", panic "Kernel panic" at 114
          3         127         190    22.000000s  reset before ready  banner "U-Boot", hang "soft lockup" at 178
          4         190         214             -  still running       banner "U-Boot"

    4 attempts in 214 bytes: 1 ready, 1 panicked, 1 reset before ready, 1 still running (1 with a hang string)
    pending: panic "Kernel panic" at 205, cut off after 9 of its 12 bytes

To see how far the boots got, list some strings that a boot prints on its way, in boot order:

    ./bootsplit -b U-Boot -p 'Kernel panic' -r login: --stage Linux --stage init night.log

That prints:

    ATTEMPT       START         END       ELAPSED          TOOK  OUTCOME             SEEN
          1           0          63     4.250000s     4.250000s  ready               banner "U-Boot", stage "init" at 51, ready "login:" at 56
          2          63         127     1.300000s     1.300000s  panicked            banner "U-Boot", stage "Linux" at 93, panic "Kernel panic" at 114
          3         127         190    22.000000s             -  reset before ready  banner "U-Boot", stage "Linux" at 157
          4         190         214             -             -  still running       banner "U-Boot"

    4 attempts in 214 bytes: 1 ready, 1 panicked, 1 reset before ready, 1 still running
    pending: panic "Kernel panic" at 205, cut off after 9 of its 12 bytes

     REACHED  PANICKED     RESET   RUNNING       FASTEST          MEAN       SLOWEST        IN  STEP
           4         0         0         1             -             -             -         -  banner
           3         1         1         0     0.000000s     0.000000s     0.000000s         1  stage "Linux"
           1         0         0         0     4.250000s     4.250000s     4.250000s         1  stage "init"
           1         0         0         0     4.250000s     4.250000s     4.250000s         1  ready

- **Markers.** At least one `--banner` is needed, and each of the five kinds can be repeated.
  They're matched byte for byte, anywhere in a line. List only the first banner that a boot prints,
  since each one begins an attempt. Join text that starts with a dash to its option, as in
  `--panic='---[ end'`.
- **Input.** It reads a file, a pipe or a device, or standard input if none is named. With
  `--follow`, it keeps reading a file as it grows. Each row is printed when its attempt ends, and
  Ctrl-C prints the last row and the totals. If the file is cut or started over, the table ends
  there, with an error. If another file takes a followed file's name, as when the logger is
  restarted, the rest of the old file is read, and the table ends with an error too.
- **Output.** If standard output is the same file as the capture, the run is refused, since the
  banners in its rows would count as boots. It can't see output that reaches the capture through
  another program, such as `tee -a`. And by the time it starts, `> night.log` has emptied the file.
- **Saving.** `--save PATH` writes all that's printed to PATH too, each row just before it's
  printed, and Ctrl-C finishes both tables. PATH is created or emptied as soon as the capture is
  open, so a wrong option or a missing capture leaves it as it was. If PATH is removed, replaced or
  resized during the run, the exit code is 3.
- **What PATH can't be.** It's refused if it's the capture, even a serial port or /dev/null, or if
  it's standard output and not a device. So is a regular file that isn't empty and doesn't begin as
  a table does, with `ATTEMPT       START` or `0 attempts in `. Only the beginning is looked at, so
  notes that you've added below a table are lost with it.
- **Losing the screen.** With `--save`, a failed write to standard output ends only the printing, as
  after `| head` or a closed window. The run goes on to its usual end, and PATH gets the whole table.
  It then reports the failure, and exits with 3, or ends by its signal if it had one.
- **Serial ports.** It doesn't set one up, so run `stty raw -echo` on it first. Otherwise the port
  can take a 0x04 byte of line noise for the end of its input. When a character device reports an
  end, even by Ctrl-D at a terminal, the table is finished for the bytes so far, and the exit code
  is 2. But a device that ends before its first byte, as /dev/null does, is an empty capture, with
  exit code 0. Nor can it tell why a pipe ended, so name the port in place of piping it from `cat`.
- **The table.** START and END are byte offsets from 0, and END isn't included. ELAPSED runs from
  the attempt's first kernel timestamp to its highest, and ignores a logger's times of day. SEEN has
  the banner, and the first panic, hang and ready string. A hang string decides no outcome.
- **Timestamps.** One has 1 to 8 digits before its point, so seconds since 1970, as in
  `[1799312405.1234]`, are ordinary text. A shorter time of day, as from a clock that starts in 1970,
  can't be told from a timestamp.
- **Stages.** An attempt's deciding string is its first panic or ready string. It reaches each
  `--stage` (`-s`) that it prints before that, and SEEN shows the one that's latest in your list. A
  stage decides no outcome, but it's a marker, so `-s 'U-Boot 2024'` hides the banner `U-Boot` in
  it.
- **Times.** `--times` (`-t`), or any stage, adds TOOK and the summary. A string's time runs from
  the attempt's first timestamp to the highest one that starts at or before the string, and TOOK is
  the deciding string's. So a string on a line with no timestamp, like `login:`, may get too low a
  time.
- **The summary.** REACHED counts all attempts for the banner, those that reached a stage, and those
  classed ready. PANICKED, RESET and RUNNING count each other attempt under its furthest stage, or
  under the banner if it reached none. FASTEST, MEAN and SLOWEST cover the attempts in REACHED that
  have a time for the step, and IN is the slowest one's number.
- **Exceptions.** A marker inside a longer one doesn't count, whatever their kinds. So with
  `--panic BUG: --hang 'BUG: soft lockup'`, a soft lockup isn't a panic. To have both count, give a
  hang string without the panic string in it, as in `--hang 'soft lockup'`.
- **Exit codes.** 0 means that the capture was read, however its boots ended. 2 means a wrong
  option, a PATH that's refused, a capture that's also the output, or one that couldn't all be read
  or was replaced. 3 means that the table couldn't be written, to standard output or to PATH.

It reads a gigabyte of kernel log in about two seconds, and its memory doesn't grow with the
capture. NOTES.md has the finer rules, such as what happens when markers overlap.

## What's proved
These hold for any markers, and any capture of up to 256 TiB. They rely on the claims of
extra/multi_search and std. A marker that's inside a longer one in the capture doesn't count.

**The attempts** (src/rules.stet, src/timestamps.stet and `Splitter.finish`)
- They begin at the first banner, are contiguous, never overlap, and end with the capture. Each
  begins with a banner, and no other banner starts in it after that one ends.
- An attempt is classed by its first panic or ready string. With neither, it's "still running" if
  it's the last, and otherwise "reset before ready".
- Its elapsed time runs from the first timestamp that starts in its range to the highest one there,
  and it has none just when there's no such timestamp. All text in the timestamp format of NOTES.md
  is read as its value in microseconds, and no other text is. No timestamp is read as 100,000,000
  seconds or more, which a clock that counts from 1970 passed in 1973.
- It reaches just the stages that start in it before any deciding string, each at its first
  appearance. Their times and TOOK come from just the timestamps in its range that start at or
  before the string. So no stage or timestamp that starts after the deciding string changes them.
- Only whole markers are matched. The pending markers are just those that the capture's end cuts
  off. Each is listed once, from the earliest place where it's cut off.

**The table** (src/layout.stet, src/figures.stet and src/pipeline.stet)
- Its text is a numbered row for each of those attempts, totals that count those rows, and a line
  for each pending marker. The stage in a row is the reached one that's latest in the list.
- If times are shown and there are any attempts, the summary follows, and each figure in it is the
  one described above. MEAN is rounded down to a microsecond. Each attempt that isn't ready is
  counted under exactly one step, so PANICKED, RESET and RUNNING add up to the totals.
- Not a byte of it depends on how the capture is split into reads.
- Between reads, fewer bytes are held back than the longest marker has, or than 32 if that's more.

**The command** (src/main.stet and src/capture.stet)
- The markers are just the bytes in the parsed options, each of the kind that its option names.
  They're refused as a conflict just when one text is given as two kinds. The stages keep the order
  in which they were first given, and times are shown just when there's `--times` or a stage.
- The table is printed in pieces: the rows that each read completes, and then the table's end. Each
  piece is printed when it's made, unless printing has failed, and the run prints nothing else on
  standard output.
- If reading stops early after some bytes, the table's end is still made, unless a failed write has
  stopped the run. It's made only once, and nothing comes after it.
- A failed write to PATH stops the run, and so does one to standard output without `--save`. No more
  of the table is written after that.
- With `--save`, a piece that can't be printed leaves a note of that. A piece that finds the note
  keeps it, and isn't printed.
- A run only succeeds if no read error was reported, no write stopped it, and the table was finished
  with no such note.
- Following a file only succeeds if it looked at FILE, and never found another file there. When it
  looks, and how it tells two files apart, are only tested.
- No index or sum in this program's own code can go out of range, apart from the counts of attempts
  and the saved table's size.

**Saving** (src/main.stet and src/table_file.stet)
- Without `--save`, no file is created. With it, PATH is only emptied after the markers are accepted
  and the capture is open, and before any of it is read.
- PATH isn't opened for writing if it was found to be the capture, whatever kind of file that is, or
  to be standard output and not a character device. Finding out which files those two are is only
  tested.
- A PATH that was found to be a regular file is only emptied if, when it was read just before, it
  was empty or began as a table does.
- Saving a piece of the table adds just that piece to PATH, before it's printed, and whether or not
  it can be. With `--save`, a piece only stops the run if it can't be saved.

Printing and saving are proved one piece at a time. It's only tested that a run's pieces join up into
the whole table, on standard output and in PATH, and that the note of a failure to print is passed
from each piece to the next.

The proofs begin at the parsed options and the bytes that were read, and end at the calls that write.
They don't show that a run ends, or that valid markers always fit the search tables.

## What's only tested
- Parsing the command line, the error messages, and the exit code that the process ends with.
- That the capture's bytes are each read once and in order, from a file, a pipe, a device or a file
  that's followed.
- That a device's end is an error after its first byte, on simulated devices and real terminals.
- That the table is never written into the capture, on real files, links and redirections.
- That PATH ends up with just what was printed: for generated captures from each kind of source,
  after signals and a cut capture, and on real files, links and pipes. A failing or full disk, and a
  PATH that's removed, replaced or taken over by a second run, are tested too.
- That a saved table is accepted as the next run's PATH, and a file that can't be read is left alone.
- That PATH ends up the same if standard output fails, at generated moments and however the run ends,
  and with real pipes, terminals and a full device.
- What signals do, and that a failed read or a rewritten file is noticed. Reads are made to fail
  after each byte of standard input, partway through a file, and on a real terminal that goes away.
  Files are appended to, cut and started over at generated moments. Followed ones are also moved,
  removed and replaced, both at generated moments and on a real disk.

The whole command is also compared with an independent model, on generated options and captures,
and the built program is run on a gigabyte. Its speed and its total memory were measured by hand.

Four things are checked as it runs: that a capture and a saved table are under 64 PiB, that the
counts of attempts don't overflow, that each marker in a row or the summary is one that the table
knows, and that at the end a regular file at PATH is still the one that was written, at its size.

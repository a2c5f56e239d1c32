# Notes

FILE is the capture's name, and PATH is the file for `--save`. An attempt's deciding string is its
first panic or ready string.

## Rules that must always hold
1. Attempts begin at the listed banners, and nowhere else. Every byte from the first banner on is in
   exactly one, so their ranges are contiguous, never overlap, and end where the capture does.
2. The answer, with its stages and times, is the same however the capture is split into reads, even
   in the middle of a marker or a timestamp.
3. A marker that the end of the capture cuts off is reported as pending, and never as a match.
4. An attempt with both a panic string and a ready string is classed by whichever came first.
5. An attempt's times come only from the timestamps that start in its own range. No stage or
   timestamp that starts after its deciding string changes its furthest stage, or any time but
   ELAPSED.
6. The rows, totals, pending lines and summary say just what was found, for the markers that were
   given. The summary counts each attempt that isn't ready under exactly one step, so it adds up to
   the totals.
7. No line noise in a capture can crash the tool.
8. A run never exits with 0 because a serial port that has given a byte reported an end, or if a
   followed FILE named another file at its last look.
9. The tool never writes its table into the file that it's reading, and without `--save` it writes
   no file. `--save` never empties the capture, or a file that has bytes and doesn't begin as a
   table does.
10. After a run with `--save` that exits with 0, PATH holds exactly the bytes that were printed. If
    standard output fails, nothing more is printed, and PATH ends up as it would have otherwise.

## Other rules
### Markers
- An empty marker is refused, and so is one text given as two kinds. A repeated one counts once, and
  keeps its first place.
- A marker needn't be UTF-8. If it isn't, the table shows each of its non-ASCII bytes as in `\xa9`.
- A longer marker hides one inside it whatever their kinds, so the stage `U-Boot 2024` or the ready
  string `U-Boot> ` hides the banner `U-Boot`. Markers that only partly overlap both count, except
  that a banner that overlaps the one that began the attempt doesn't begin another.
- A string or a timestamp belongs to the attempt that its first byte is in, even if a banner follows
  on its line. Those before the first banner are ignored.
- An attempt with no deciding string is "still running" if it's the last, even in a finished file,
  and otherwise "reset before ready". SEEN has its banner, and its first panic, hang and ready
  string.
- Every marker whose beginning the capture ends with is pending, even for one byte. It's listed
  once, from the earliest place where it could begin. Banners come first, then panic, hang and ready
  strings, and then stages, each kind in the order given. A pending banner's bytes stay in the last
  attempt, and a whole marker counts even if it may be part of a longer one that's pending.

### Stages and times
- A timestamp may be anywhere in a line. It's `[`, any spaces, 1 to 8 digits counting leading zeros,
  a point, 3 to 9 decimals and `]`, in at most 32 bytes. Decimals past the sixth are dropped. A
  logger's times of day in any other form are ignored.
- A string's time runs from the first to the highest of its attempt's timestamps that start at or
  before its first byte. A time with no timestamp to go by is `-`, and with a single one it's 0.
- An attempt reaches a stage that starts in it before any deciding string, even with no time, and
  only the first appearance is used. Its furthest stage is the reached one that's latest in the
  list. Stages may be missing or out of order, none implies another, and none decides an outcome.
- The summary comes last, after any pending lines and a blank line. With `--times` or a stage, it's
  printed whenever the totals are, unless there are no attempts. Its counts and IN are 8 wide, with
  no commas, and its times are 12 wide. A wider value pushes the rest along.
- Every attempt reaches the banner, and those classed ready reach ready. Each other attempt is
  counted under its furthest stage, or else the banner. A step's times cover the attempts that have
  one for it, and the banner has none. MEAN is rounded down to a microsecond. On a tie, IN is the
  lowest number.

### Reading
- If reading ends early, the table is finished for the bytes so far, and the exit code is 2. If
  there were none, no table is printed. It ends early at a read error, at a file that's cut or
  started over, and when a character device that has given a byte reports an end. That goes for a
  device that's named, followed or on standard input, and so for Ctrl-D at a terminal.
- A cut file is known by its size and by the last 4 KiB that were read, so a change that leaves
  those bytes in place isn't noticed. Standard input is checked too if it's a file read from its
  start.
- `--follow` needs a FILE, and only affects a regular one. It takes one that reports no size, as in
  /proc, to be empty. Five times a second, and once more after a signal, it looks at what FILE names
  and then reads the new bytes. If FILE names nothing, as after a rename or for a broken link, it
  stays with the old file. If FILE names another file of any kind, it reads the rest of the old one,
  says `replaced` and ends early. If FILE can't be looked at, that's a read error.
- A regular file that's both the capture and standard output is refused under any name or link, even
  on standard input. The message is given even if standard error is the capture, which gains that
  line.
- It learns what its streams are from /dev/stdin and /dev/stdout. On a system that lacks those, it
  can't see that the output is the capture, and on standard input only a terminal counts as a
  device. If it needs one that's there but can't be looked at, as for a path of over 4 KiB, the exit
  code is 2.

### Saving
- PATH is created or emptied once the options and markers are accepted and the capture is open and
  accepted, and before its first byte is read. As with the shell's `>`, it may be a link, a device
  or a pipe, and it isn't synced to the disk. A named pipe is waited for until it has a reader.
- PATH is refused with exit code 2, and left as it was, for the first of these that's true under any
  name or link:
  - It's the capture, whatever kind of file that is, even /dev/null. A device's second node, such as
    /dev/tty, counts as another file.
  - It's standard output, and not a character device. It isn't compared with standard error, so
    `2> PATH` does put messages there.
  - It's a regular file that isn't empty, and doesn't begin with all of `ATTEMPT       START` or
    `0 attempts in `. The message says `isn't a table`. The file is read to tell, even if it reports
    no size, and if it can't be read, it's left with exit code 3.
- Each row is saved just before it's printed, and text that can't be saved isn't printed.
- If PATH is removed, replaced or changed in size during the run, the table is still printed to its
  end, and then the exit code is 3. A change in place that keeps its size isn't noticed.

### Failed writes and signals
- A failed write to PATH stops the run at once, and so does one to standard output without `--save`.
  With `--save`, a failure of standard output is reported when the run ends, and then any errors of
  the capture and of PATH, each on its own line. Otherwise an error in writing hides one of the
  capture. In each case the exit code is 3.
- At SIGINT, SIGTERM or SIGHUP, a run that's following a file reads what's left, finishes the table
  and exits with 0. Any other run ends early, and says that it was interrupted.
- A run that fails after a signal ends by that signal, in place of exit code 2 or 3. That includes
  an interrupted run, and one that finds a replacement only then, which still says `replaced`.
- After a signal there's no time limit, so the run waits for a slow disk, a slow reader of its
  output or a reader for PATH. A second Ctrl-C ends it at once, with the table unfinished.

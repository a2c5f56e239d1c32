# Notes

## Rules that must always hold
1. Every byte from the first banner on is in exactly one attempt: the ranges are contiguous, never
   overlap, and end where the capture does.
2. The answer, with its stages and times, is the same however the capture is split into reads, even
   in the middle of a marker or a timestamp.
3. A marker that the end of the capture cuts off is reported as pending, and never as a match.
4. An attempt with both a panic string and a ready string is classed by whichever came first.
5. No boot is missed or made up: attempts begin at the listed banners, and nowhere else.
6. No line noise in a capture can crash the tool.
7. An attempt's elapsed time comes only from the timestamps that start in its own range.
8. The printed rows, totals, pending lines and summary say just what was found, for the markers
   that were given.
9. Once a serial port has given a byte, the run never exits with 0 because the port reported an end.
10. The tool never writes its table into the file that it's reading, and `--save` never empties it.
11. In the summary, every attempt that isn't ready is counted as panicked, reset or running under
    exactly one step, so those columns add up to the totals.
12. No stage or timestamp that starts after an attempt's deciding string, which is its first panic
    or ready string, changes its furthest stage or its times, other than ELAPSED.
13. After a run with `--save` that exits with 0, PATH holds exactly the bytes that were printed.
14. Without `--save`, no file is written.
15. `--save` never empties a file that has bytes in it and doesn't begin as a table does.
16. A followed run never exits with 0 if FILE named another file at its last look.
17. Whenever standard output fails, PATH ends up as it would have if it hadn't.

## Other rules
- A marker that lies wholly inside a longer one in the capture doesn't count, whatever their kinds.
  That's how a user makes an exception. So the hang string `BUG: soft lockup` isn't also the panic
  string `BUG:`, and the prompt `U-Boot> ` as a ready string isn't also the banner `U-Boot`. For a
  hang and a panic both to count, the hang string has to leave the panic string out.
- A hang string decides no outcome. It's shown in the attempt's row and counted in the totals. So a
  board that hangs until its watchdog fires is "reset before ready", and one that recovers is
  "ready".
- Markers that only partly overlap both count, except that a banner that overlaps the one that
  began the attempt doesn't begin another.
- A string or a timestamp belongs to the attempt that its first byte is in. Those before the first
  banner are ignored. A timestamp that comes before a banner on its line is in the earlier attempt.
- The last attempt is "ready" or "panicked" if it showed such a string, and only otherwise "still
  running", even in a finished file.
- Every marker whose beginning the capture ends with is pending, even for one byte. The bytes of a
  pending banner stay in the last attempt.
- A pending marker is listed once, from the earliest place where it could begin. Banners come first,
  then panic, hang and ready strings, and then stages, each kind in the order given.
- A whole marker at the capture's end counts, even if it may be part of a longer one that's pending.
- An empty marker is refused, and so is one text given as two kinds. A repeated one counts once, and
  keeps its first place.
- A marker needn't be UTF-8. If it isn't, the table shows each of its non-ASCII bytes as in `\xa9`.
- ELAPSED comes from the kernel's kind of timestamp, as in `[   12.345678]`, and not from the times
  of day that a logger adds.
- A timestamp may be anywhere in a line. It's `[`, any spaces, 1 to 8 digits counting leading
  zeros, a point, 3 to 9 decimals and `]`, in at most 32 bytes. Decimals past the sixth are dropped.
- An attempt with no timestamp has `-` for its elapsed time, and one with a single timestamp has 0.
- A stage is a marker like any other, so it hides a banner, a panic or a ready string that's inside
  it. Apart from that, it decides no outcome.
- An attempt reaches a stage that starts in it before any deciding string, and only its first
  appearance there is used. Stages may be missing or out of order, and none implies another.
- A string's time runs from the first to the highest of its attempt's timestamps that start at or
  before its first byte. With none it has no time, though a stage is still reached.
- The summary comes last, after any pending lines and a blank line. With `--times` or a stage, it's
  printed whenever the totals are, unless there are no attempts.
- The summary's MEAN is exact, and then rounded down to a microsecond. On a tie, IN is the lowest
  number. The banner has no times, and nor has a step that no attempt has a time for.
- In the summary, counts and IN are 8 wide, with no commas, and times are 12 wide. A wider value
  pushes the rest along.
- `--follow` looks for new bytes five times a second, and stays with the file if it's renamed. At
  SIGINT, SIGTERM or SIGHUP it reads what's left, finishes the table and exits with 0. On a pipe or
  a device it changes nothing. It takes a file that reports no size, as in /proc, to be empty.
- Just before each look for new bytes, even the last one after a signal, `--follow` looks at what
  FILE names. If that's another file of any kind, it reads what's left of the old one, finishes the
  table, says `replaced` and exits with 2, or ends by the signal if it has had one. If it's nothing,
  as for a broken link, it stays with the old file. If FILE can't be looked at, that's a read error.
- If a file is cut or started over while it's read, with or without `--follow`, the table is
  finished for the bytes from before, and the exit code is 2. That's judged by the file's size and
  by the last 4 KiB that were read, so a change that leaves those bytes in place isn't noticed.
  Standard input is checked too if it's redirected from the start of a file, as by `< FILE`.
- A character device's end is judged the same way whether the device is named, followed or on
  standard input. In a file, a pipe or a raw port, 0x04 is an ordinary byte.
- A regular file that's both the capture and standard output is refused under any name or link, with
  or without `--follow`, and on standard input too. A terminal, a pipe or a device may be both.
  The "same file" message is given even if standard error is the capture, which gains that line.
- It learns what its streams are from /dev/stdin and /dev/stdout. On a system that lacks those, it
  can't see that the output is the capture, and on standard input only a terminal counts as a
  device. If they're there but can't be looked at, as for a path of over 4 KiB, the exit code is 2.
- When a run that isn't following a file gets one of those signals, it finishes the table for the
  bytes so far, says that it was interrupted, and ends by that signal. A read error finishes the
  table too. If either comes before the first byte, no table is printed.
- After a signal, finishing the table has no time limit, so it waits for a slow disk or a slow
  reader of its output. A second Ctrl-C ends the run at once, with the table unfinished. A run that
  fails after a signal ends by that signal, in place of exit code 2 or 3.
- `--save` empties PATH only once the options and markers are accepted and the capture is open, and
  doesn't wait for its first byte. A capture that's a folder, or is standard output, is refused
  before that. One whose first read fails leaves PATH empty.
- A PATH that's the capture or standard output, under any name or link, is refused with exit code 2
  and left as it was. That goes for every kind of file, even /dev/null, except that a character
  device that isn't the capture may be standard output. It isn't compared with standard error, so
  `2> PATH` does put messages there. A device's second node, such as /dev/tty, is another file.
- After those refusals, a regular file at PATH is refused with exit code 2 and `isn't a table`,
  unless it's empty or begins with all of `ATTEMPT       START` or `0 attempts in `. It's read just
  before it's emptied, even if it reports no size. If it can't be read, it's left, with exit code 3.
- Text that can't be written to PATH isn't printed, and the run stops at once. Without `--save`, it
  also stops at once if standard output fails.
- With `--save`, a failure of standard output is reported when the run ends, before any error of the
  capture or of PATH, each on its own line. The exit code is 3, even if the capture had an error too.
- If PATH is removed, replaced or changed in size during the run, the table is still printed to its
  end, and then the exit code is 3. A change in place that keeps its size isn't noticed.
- As with the shell's `>`, PATH may be a link, a device or a pipe, and it isn't synced to the disk.
  A named pipe is waited for until it has a reader, and only a second Ctrl-C ends that wait.

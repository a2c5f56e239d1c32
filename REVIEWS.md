# Reviews

## 2027-01-07, at d279929 (after `--save`)
One minor bug was found. No wrong table turned up, and no panic.

### What was tried
- 6,000 generated runs with `--save`, against a model written from NOTES.md. They had overlapping
  and non-UTF-8 markers, stages, timestamps at the format's limits and cut-off ends, and came from
  files, redirections and dribbling pipes. Every output and saved file matched, byte for byte.
- PATH as a link, a pipe, a device, a folder, an odd name, and the capture under other names. Closed,
  full, deleted and non-blocking standard streams, sockets, slow readers, and two runs on one PATH.
- Signals and a terminal that hangs up, and a capture that's cut, rewritten or replaced.
- A gigabyte took 1.2 s, or 9 s with 1,000 stages, and ten million saved rows took 5 s, each in under
  15 MB. The only run that took minutes had a 100 KB marker made of the capture's own text.

### Bug (minor): `--save /dev/stderr` reports a change that never happened
This needs standard error to be a file that already has text in it, as a cron job's log does.

    printf 'U-Boot\nlogin:\nU-Boot\n' > night.log
    echo old > job.log
    bootsplit -b U-Boot -r login: --save /dev/stderr night.log 2>> job.log

- **The right answer** is exit code 0, with just the table in job.log. The ticket says that PATH is
  emptied "as by the shell's `>`", and `echo hi > /dev/stderr` does empty job.log here. NOTES.md lets
  PATH be a link, and lets it be standard error. `--save job.log 2>> job.log` exits with 0.
- **The program** leaves `old` in place, adds the whole table, and exits with 3, saying
  `"/dev/stderr": it was changed while the table was being saved`. Nothing else touched the file.
  /dev/fd/2 and a link to /dev/stderr also give 3.

### For the owner to decide
Each of these was seen, and is within the rules as they're written, but could hurt a user.
1. **Losing the screen can cost the saved table its end.** Run `--follow --save table.txt`, add a
   boot to the capture, and close the terminal before the next poll. In ten tries out of ten,
   table.txt lacked the last row and the totals. With no row waiting, it's finished. The same goes
   for Ctrl-C with rows waiting for a reader that it stops too, such as a pager. Should PATH still be
   finished once standard output has failed?
2. **`--save` can empty the night's capture.** `bootsplit -b U-Boot --save night.log`, with PATH
   forgotten, empties night.log and reads standard input. `cat night.log | bootsplit -b U-Boot --save
   night.log` replaces the capture with its table, and exits with 0. Should an existing PATH that
   doesn't look like a table be refused?
3. **`--save PORT PORT` types the table into the board,** since a character device may be both. On a
   raw terminal whose far end echoed, the rows were read back as banners, and 2 boots became 43.
   README.md's "Saving" says that the capture is refused as PATH, with no such exception.
4. **A followed capture that's replaced is missed without a word.** With 2 boots in night.log, remove
   it and write a new one with 9, as restarting a logger might. Ctrl-C reports 2, with exit code 0.
5. **A stale first timestamp makes a boot look instant.** If `[ 5000.000000] last crash` comes after
   the banner, and the kernel then runs from 0 to `login:` at 9 s, ELAPSED and TOOK are 0.000000s. That
   goes into the summary's FASTEST and MEAN.
6. **`-p='---[ end'` looks for `=---[ end`,** so the panic is missed with no warning. README.md shows
   the `=` with the long option only, and `-r'=> '` does need its `=` kept.
7. **Some changes in place aren't noticed,** and the exit code is 0: a byte of PATH that's overwritten,
   and a followed capture that's rewritten before its last 4 KiB.

## 2027-01-07, at af6ba31 (a second look at the same code)
One bug was found, in the times. No boot in a file, a pipe or a raw port was miscounted or wrongly
classed under the rules, and nothing panicked. The bug and the gaps above weren't gone over again.

### What was tried
- 1,500 nights built from a known answer, with control bytes, colour codes and near misses. They were
  fed live to a followed file, a raw terminal and a named pipe, with pauses inside markers. Every
  row's range, times and outcome was right, and each output matched PATH and the finished capture's.
- Real console text that looks like a timestamp, and ports in line mode, with `min 0`, or unplugged
  before their first byte. The ports were pseudo-terminals.
- `nohup`, a run with its own session, stopping and continuing, and signals during endless input.
- Mistyped options, every Unicode character in a marker, odd file names, `..` after a link, files in
  /proc and /sys, files with no name, and limits on a file's size and on open files.
- A sparse 40 GiB capture with a banner across the 4 GiB mark took 22 s. Following 60,000 boots for a
  minute stayed at 2.4 MB.

### Bug: a time of day in seconds since 1970 is taken for a kernel timestamp
NetworkManager puts one in its messages, which reach the console if the journal is forwarded there.

    printf '%s\n' U-Boot '[    0.000000] Linux' \
      '[    5.100000] NetworkManager[412]: <info>  [1799312405.1234] starting' \
      '[    9.000000] login:' U-Boot '[    0.000000] Linux' '[   30.000000] login:' |
      bootsplit -b U-Boot -r login: --times

- **The right answer** is 9.000000s for the first boot's ELAPSED and TOOK, with a MEAN of 19.500000s,
  and the second boot as the slowest. README.md says that ELAPSED "ignores a logger's times of day",
  and NOTES.md has the owner's rule that it doesn't come from them.
- **The program** gives the first boot 1799312405.123400s, which is 57 years, and calls it the
  slowest. MEAN is 899656217.561700s, and the exit code is 0.
- A logger that begins each line that way, as in `[1799312420.000000] [    0.000000] Linux`, gives a
  wrong time that's believable. A boot with 9 s of kernel timestamps showed the logger's 28.000000s.
- NOTES.md's format for a timestamp, with up to 12 digits anywhere in a line, does admit this text. So
  two of its rules disagree here.

### For the owner to decide
Each of these was seen, and is within the rules as they're written, but could hurt a user.
1. **A port left in line mode loses text, and the tool doesn't say so.** Only 0x04 brings the advice
   to run `stty raw -echo`. With the noise byte 0x03 or 0x15 just after `Kernel panic`, the port drops
   that line, and the boot is "reset before ready". With no noise at all, a last `login: ` has no line
   break and never arrives, so Ctrl-C reports a ready board as "still running". Should a port that
   isn't raw be refused, or warned of?
2. **A paused screen stops the reading and the saving.** With `--save table.txt PORT`, press Ctrl-S in
   the terminal that shows the table. Of 200 boots that were then sent, table.txt got one row, and the
   port took only the first 24 KB. The sender dropped the rest, as a line with no flow control would.
   After Ctrl-Q, the table had 25 boots, and no word of a loss. Should reading go on meanwhile?
3. **One damaged digit sets a boot's time,** since the highest timestamp is used. With `[  902.000000]`
   in place of `[    2.000000]`, a boot whose `login:` came at 9 s has 902.000000s for ELAPSED and TOOK.
4. **An exception that's cut off counts as the marker inside it.** With `-p BUG: --hang 'BUG: soft
   lockup'`, a capture that ends in `BUG: soft lo` is "panicked". With `-b U-Boot -r 'U-Boot> '`, one
   that ends in `U-Boot>` gains a boot, and the one before it is "reset before ready". Each has a
   pending line, but the totals count it. Should the shorter marker be pending too?
5. **A named pipe that's both the capture and standard output feeds on its own table.** With
   `bootsplit -b U-Boot -r login: PIPE 1<> PIPE`, 2 boots became 89,212 in a second. `--save PIPE` is
   refused for the same harm. `PORT > PORT` likewise types the table into the board.

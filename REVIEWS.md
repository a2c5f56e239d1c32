# Reviews

## 2027-01-07, at d279929 (after `--save`)
One minor bug was found. No wrong table turned up, and no panic.

### What was tried
- 6,000 generated runs with `--save`, against a model written from NOTES.md. They had overlapping
  and non-UTF-8 markers, stages, timestamps at the format's limits and cut-off ends, and came from
  files, redirections and dribbling pipes. Every output and saved file matched, byte for byte.
- PATH as a link, a pipe, a device, a folder, an odd name, and the capture under other names. Closed,
  full, deleted and non-blocking standard streams, sockets, slow readers, and two runs on one PATH.
- Signals and a terminal that hangs up, and a capture that's cut, rewritten or replaced.
- A gigabyte took 1.2 s, or 9 s with 1,000 stages, and ten million saved rows took 5 s, each in under
  15 MB. The only run that took minutes had a 100 KB marker made of the capture's own text.

### Bug (minor): `--save /dev/stderr` reports a change that never happened
This needs standard error to be a file that already has text in it, as a cron job's log does.

    printf 'U-Boot\nlogin:\nU-Boot\n' > night.log
    echo old > job.log
    bootsplit -b U-Boot -r login: --save /dev/stderr night.log 2>> job.log

- **The right answer** is exit code 0, with just the table in job.log. The ticket says that PATH is
  emptied "as by the shell's `>`", and `echo hi > /dev/stderr` does empty job.log here. NOTES.md lets
  PATH be a link, and lets it be standard error. `--save job.log 2>> job.log` exits with 0.
- **The program** leaves `old` in place, adds the whole table, and exits with 3, saying
  `"/dev/stderr": it was changed while the table was being saved`. Nothing else touched the file.
  /dev/fd/2 and a link to /dev/stderr also give 3.

### For the owner to decide
Each of these was seen, and is within the rules as they're written, but could hurt a user.
1. **Losing the screen can cost the saved table its end.** Run `--follow --save table.txt`, add a
   boot to the capture, and close the terminal before the next poll. In ten tries out of ten,
   table.txt lacked the last row and the totals. With no row waiting, it's finished. The same goes
   for Ctrl-C with rows waiting for a reader that it stops too, such as a pager. Should PATH still be
   finished once standard output has failed?
2. **`--save` can empty the night's capture.** `bootsplit -b U-Boot --save night.log`, with PATH
   forgotten, empties night.log and reads standard input. `cat night.log | bootsplit -b U-Boot --save
   night.log` replaces the capture with its table, and exits with 0. Should an existing PATH that
   doesn't look like a table be refused?
3. **`--save PORT PORT` types the table into the board,** since a character device may be both. On a
   raw terminal whose far end echoed, the rows were read back as banners, and 2 boots became 43.
   README.md's "Saving" says that the capture is refused as PATH, with no such exception.
4. **A followed capture that's replaced is missed without a word.** With 2 boots in night.log, remove
   it and write a new one with 9, as restarting a logger might. Ctrl-C reports 2, with exit code 0.
5. **A stale first timestamp makes a boot look instant.** If `[ 5000.000000] last crash` comes after
   the banner, and the kernel then runs from 0 to `login:` at 9 s, ELAPSED and TOOK are 0.000000s. That
   goes into the summary's FASTEST and MEAN.
6. **`-p='---[ end'` looks for `=---[ end`,** so the panic is missed with no warning. README.md shows
   the `=` with the long option only, and `-r'=> '` does need its `=` kept.
7. **Some changes in place aren't noticed,** and the exit code is 0: a byte of PATH that's overwritten,
   and a followed capture that's rewritten before its last 4 KiB.

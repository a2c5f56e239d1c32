# bootsplit

When you leave a board rebooting overnight, bootsplit tells you how many boots there were and how
each one ended. It reads the board's serial console capture, cuts it into boot attempts at the
banners that you list, and prints a row for each attempt.

## Try it
Build the program, make a small capture, and split it:

    stet build -o bootsplit
    printf '%s\n' 'U-Boot 2024.01' '[    0.000000] Linux' '[    4.250000] init' 'login:' \
      'U-Boot 2024.01' '[    0.000000] Linux' '[    1.300000] Kernel panic' \
      'U-Boot 2024.01' '[    0.000000] Linux' '[   22.000000] soft lockup' \
      'U-Boot 2024.01' > night.log
    printf 'Kernel pa' >> night.log
    ./bootsplit --banner U-Boot --panic 'Kernel panic' --hang 'soft lockup' --ready login: night.log

It prints this table:

    ATTEMPT       START         END       ELAPSED  OUTCOME             SEEN
          1           0          63     4.250000s  ready               banner "U-Boot", ready "login:" at 56
          2          63         127     1.300000s  panicked            banner "U-Boot", panic "Kernel panic" at 114
          3         127         190    22.000000s  reset before ready  banner "U-Boot", hang "soft lockup" at 178
          4         190         214             -  still running       banner "U-Boot"

    4 attempts in 214 bytes: 1 ready, 1 panicked, 1 reset before ready, 1 still running (1 with a hang string)
    pending: panic "Kernel panic" at 205, cut off after 9 of its 12 bytes

START and END are byte offsets from 0, and END isn't included. ELAPSED runs from the attempt's first
kernel timestamp to its highest. The first panic or ready string decides the outcome, and a hang
string is only shown and counted. A string that the capture's end cuts off is listed as pending.

The strings that you list are called markers. You need at least one banner, and you can give each
kind many times. Every banner begins an attempt, so list only the first one that a boot prints.
Markers are matched byte for byte, anywhere in a line, but one that's inside a longer marker doesn't
count. So with `--panic BUG: --hang 'BUG: soft lockup'`, a soft lockup isn't a panic. To have both
count, leave the panic string out of the hang string.

The capture can be a file, a pipe or a serial port. If you name none, standard input is read.

## Run it through the night
While your logger writes the console to night.log, run:

    ./bootsplit -b U-Boot -p 'Kernel panic' -r login: --follow --save table.txt night.log

`--follow` keeps reading the file as it grows, and each row appears when its attempt ends. In the
morning, press Ctrl-C to get the last row and the totals.

`--save` writes the same table to table.txt, and goes on doing so if the screen is lost. It replaces
last night's table, but it refuses the capture, or any other file that holds something else.

The exit code is 0 if the capture was read, however its boots ended. It's 2 if an option or a file
was refused, or if the capture couldn't all be read, as when it's cut or replaced during the run.
It's 3 if the table couldn't be printed or saved.

## See how far each boot got
List some strings that a boot prints on its way, in boot order, as stages:

    ./bootsplit -b U-Boot -p 'Kernel panic' -r login: --stage Linux --stage init night.log

Each row now shows its furthest stage, and a column TOOK has the time until its panic or ready
string. The output ends with this summary:

     REACHED  PANICKED     RESET   RUNNING       FASTEST          MEAN       SLOWEST        IN  STEP
           4         0         0         1             -             -             -         -  banner
           3         1         1         0     0.000000s     0.000000s     0.000000s         1  stage "Linux"
           1         0         0         0     4.250000s     4.250000s     4.250000s         1  stage "init"
           1         0         0         0     4.250000s     4.250000s     4.250000s         1  ready

REACHED counts the attempts that got to a step. The next three columns count those that got no
further, by their outcome. The times say how long the step took to reach, and IN is the number of
the slowest attempt. To get TOOK and the summary without any stages, use `--times`.

## Limits
**Serial ports**
- bootsplit doesn't set up a port, so run `stty raw -echo` on it first. A port in line mode can
  silently drop a line, never delivers a last `login: `, and can take line noise for its end.
- A device that reports an end is an error. But one that ends before its first byte, as /dev/null
  does, is taken for an empty capture. Name the port itself, since a pipe from `cat` hides its end.
- A paused screen or a stalled reader stops the reading, and a port can then lose bytes.

**Markers and times**
- `-p=TEXT` keeps the `=` in the marker. For text that starts with a dash, write
  `--panic='---[ end'`.
- A string on a line with no timestamp, like `login:`, may get too low a time.
- A stale first timestamp, or one damaged digit, gives a wrong time.
- A timestamp has at most 8 digits before its point, so `[1799312405.1234]` is ordinary text. A
  shorter time of day can't be told from a timestamp.

**Output**
- bootsplit refuses to print into the file that it's reading, though `> night.log` has emptied that
  file by then. It can't see output that reaches the capture through another program, such as
  `tee -a`.
- A pipe or a port that's both the capture and standard output can feed on its own table.
- `--save` looks only at a file's beginning to tell that it's a table, so any notes that you've
  added below the table are lost.
- `--save /dev/stderr 2>> FILE` appends to a table that's in FILE, says `changed`, and exits with 3.

NOTES.md has the finer rules.

## What's proved
The compiler proves these rules for any markers, and for any capture of up to 256 TiB. The proofs
begin at the parsed options and the bytes that were read, and end at the calls that write. They rely
on the claims of Stet's libraries. They don't show that a run ends, or that the markers fit the
search tables.

- The markers are just the ones that you gave, and the stages keep your order.
- Attempts begin at the banners, and every byte from the first banner on is in exactly one of them.
- Each attempt's outcome, stages and times are the ones that this page and NOTES.md describe, and
  just the text in the timestamp format is read as a time.
- A marker that the capture's end cuts off is pending, and is never matched.
- The rows, the totals and the summary say just what was found, and the summary adds up to the
  totals.
- Not a byte of the table depends on how the capture is split into reads. Between reads, fewer bytes
  are held back than the longest marker has, or than 32 if that's more.
- Each piece of the table is saved, if you asked for that, and is then printed. Nothing else is
  written. Across the whole run, nothing is printed once standard output has failed, and nothing is
  saved or printed once saving has failed.
- If reading stops early, the table of any bytes so far is still finished, unless a write fails.
- A run doesn't succeed if a write failed, or if it noticed a failed read or a replaced capture.
- Without `--save`, no file is written. With it, the file is only emptied once the markers are
  accepted and the capture is open. It isn't emptied if it was found to be the capture, or to be
  standard output and not a device, or to be a regular file that's neither empty nor begins as a
  table.
- No index or sum in the program's own code goes out of range, apart from those in the next
  paragraph.

A few things are checked as the program runs, and not proved. They are that a capture and a saved
table are under 64 PiB, that the counts of attempts don't overflow, that the table knows each marker
that it shows, and that a saved file is still in place at its full size when the run ends.

## What's only tested
- Tests cover the parsing of the command line, the messages, the exit codes and the signals.
- They check that the capture's bytes are each read once and in order, and that a failed read, a
  device's end, or a file that's cut or replaced is noticed.
- They check that the capture, standard output and the saved file are told apart under any name.
- They check that a run's pieces join up into the whole table, on the screen and in the saved file,
  and that the saved file ends up the same if standard output fails.
- They compare the whole command with an independent model, on generated options and captures.

The tests in src/ use a simulated machine with failing disks, and the scripts in test/ use real
files, pipes and terminals. No real serial port has been tried. Speed and memory were measured by
hand: a gigabyte takes a second or two, and memory doesn't grow with the capture.

To check it all, run `stet prove --thorough` and then `stet test --thorough --scripts`.

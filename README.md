# bootsplit

Splits a serial console capture into boot attempts at the banners that you list, and says how each
one ended: ready, panicked, reset before ready, or still running.

Build it with `stet build -o bootsplit`, and try it on a small capture:

    printf '%s\n' 'U-Boot 2024.01' '[    0.000000] Linux' '[    4.250000] init' 'login:' \
      'U-Boot 2024.01' '[    0.000000] Linux' '[    1.300000] Kernel panic' \
      'U-Boot 2024.01' '[    0.000000] Linux' '[   22.000000] soft lockup' \
      'U-Boot 2024.01' > night.log
    printf 'Kernel pa' >> night.log
    ./bootsplit --banner U-Boot --panic 'Kernel panic' --hang 'soft lockup' --ready login: night.log

It prints:

    ATTEMPT       START         END       ELAPSED  OUTCOME             SEEN
          1           0          63     4.250000s  ready               banner "U-Boot", ready "login:" at 56
          2          63         127     1.300000s  panicked            banner "U-Boot", panic "Kernel panic" at 114
          3         127         190    22.000000s  reset before ready  banner "U-Boot", hang "soft lockup" at 178
          4         190         214             -  still running       banner "U-Boot"

    4 attempts in 214 bytes: 1 ready, 1 panicked, 1 reset before ready, 1 still running (1 with a hang string)
    pending: panic "Kernel panic" at 205, cut off after 9 of its 12 bytes

- **Markers.** At least one `--banner` is needed, and each of the four options can be repeated.
  They're matched byte for byte, anywhere in a line. List only the first banner that a boot prints,
  since each one begins an attempt. Join text that starts with a dash to its option, as in
  `--panic='---[ end'`.
- **Input.** It reads a file, a pipe or a device, or standard input if none is named. With
  `--follow`, it keeps reading a file as it grows. Each row is printed when its attempt ends, and
  Ctrl-C prints the last row and the totals.
- **The table.** START and END are byte offsets from 0, and END isn't included. ELAPSED runs from
  the attempt's first timestamp to its highest. SEEN has the banner, and the first panic, hang and
  ready string. A hang string doesn't change the outcome.
- **Exit codes.** 0 means that the capture was read, however its boots ended. 2 means a wrong
  option or a capture that couldn't all be read, and 3 that the table couldn't be written.

It reads a gigabyte of kernel log in about two seconds, and its memory doesn't grow with the
capture. NOTES.md has the finer rules, such as what happens when markers overlap.

## What's proved
These hold for any markers, and any capture of up to 256 TiB. They rely on the claims of
extra/multi_search. Here a marker that's only a part of a longer one in the capture doesn't count.
- The attempts begin at the first banner, are contiguous, never overlap, and end with the capture.
  Each begins with a banner, and no other banner starts in the rest of it.
- The attempts, with their outcomes and times, are the same however the capture is split into
  reads. They're the ones that a plain scan of the whole capture finds, a byte at a time.
- Only whole markers are matched. The pending markers are just those that the capture's end cuts off.
- An attempt is classed by its first panic or ready string. With neither, it's "still running" if
  it's the last, and otherwise "reset before ready".
- No index or sum in this program's own code can go out of range.

src/rules.stet and `Splitter.finish` state the first four.

## What's only tested
Reading a timestamp's digits and working out the elapsed time, the command line, reading and
following the input, signals, and printing the table and its totals. The splitter is also compared
with an independent model on generated markers and captures, and the built program is run on a
gigabyte.

Two things are checked as it runs: that a capture is under 64 PiB, and that each marker in a row is
one that the table has a name for.

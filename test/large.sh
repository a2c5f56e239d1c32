#!/bin/sh
# Pipes large captures through the built program, $PROGRAM. It runs in an empty folder.
set -eu

expect_totals() {
  grep -qF -- "$1" out || { echo "expected '$1', but got: $(cat out)"; exit 1; }
}

# About a gigabyte, which is twice what a console sends in 12 hours at 115,200 baud.
filler=$(yes '[    1.500000] usb 1-1: new high-speed USB device number 2 using ehci' | head -n 500)
boots=$(printf 'U-Boot\n%s\n[    4.000000] login:\nU-Boot\n%s\nKernel panic' "$filler" "$filler")
size=$(((${#boots} + 1) * 14000))
yes "$boots" | head -c $size | "$PROGRAM" -b U-Boot -p 'Kernel panic' -r login: > table
tail -n 2 table > out
expect_totals '14,000 ready, 14,000 panicked, 0 reset before ready, 0 still running'
[ "$(grep -c ' 2.500000s  ready' table)" = 14000 ]

# Each printed range begins where the one before it ends, and the last ends with the capture.
awk -v size=$size '
  NR > 1 && /banner/ { if ($2 != end + 0) { gap = 1 }; end = $3 }
  END { exit gap || end != size }
' table

# A board that resets at once, a million times.
yes U-Boot | head -n 1000000 | "$PROGRAM" -b U-Boot | tail -n 2 > out
expect_totals '999,999 reset before ready, 1 still running'

# 100 MB on one line, in which every byte could begin a timestamp or a marker.
head -c 100000000 /dev/zero | tr '\0' '[' | "$PROGRAM" -b '[[[x' > out
expect_totals 'at 99999997, cut off after 3 of its 4 bytes'

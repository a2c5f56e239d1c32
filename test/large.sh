#!/bin/sh
# Pipes large captures through the built program, $PROGRAM. It runs in an empty folder.
set -eu

expect_totals() {
  grep -qF -- "$1" out || { echo "expected '$1', but got: $(cat out)"; exit 1; }
}

# About a gigabyte, which is twice what a console sends in 12 hours at 115,200 baud.
filler=$(yes '[    1.500000] usb 1-1: new high-speed USB device number 2 using ehci' | head -n 500)
boots=$(printf 'U-Boot\n%s\n[    4.000000] login:\nU-Boot\n%s\nKernel panic' "$filler" "$filler")
size=$(((${#boots} + 1) * 14000))
yes "$boots" | head -c $size | "$PROGRAM" -b U-Boot -p 'Kernel panic' -r login: > table
tail -n 2 table > out
expect_totals '14,000 ready, 14,000 panicked, 0 reset before ready, 0 still running'
[ "$(grep -c ' 2.500000s  ready' table)" = 14000 ]

# Each printed range begins where the one before it ends, and the last ends with the capture.
awk -v size=$size '
  NR > 1 && /banner/ { if ($2 != end + 0) { gap = 1 }; end = $3 }
  END { exit gap || end != size }
' table

# A board that resets at once, a million times.
yes U-Boot | head -n 1000000 | "$PROGRAM" -b U-Boot | tail -n 2 > out
expect_totals '999,999 reset before ready, 1 still running'

# 100 MB on one line, in which every byte could begin a timestamp or a marker.
head -c 100000000 /dev/zero | tr '\0' '[' | "$PROGRAM" -b '[[[x' > out
expect_totals 'at 99999997, cut off after 3 of its 4 bytes'

# The gigabyte again with stages, one of which is on nearly every line.
yes "$boots" | head -c $size |
  "$PROGRAM" -b U-Boot -p 'Kernel panic' -r login: -s 'usb 1-1' -s 'never seen' | tail -n 4 > out
cat > expected <<'END'
   28000         0         0         0             -             -             -         -  banner
   28000     14000         0         0     0.000000s     0.000000s     0.000000s         1  stage "usb 1-1"
       0         0         0         0             -             -             -         -  stage "never seen"
   14000         0         0         0     2.500000s     2.500000s     2.500000s         1  ready
END
diff expected out

# The mean of a million of the longest times is exact.
yes 'U-Boot [0.000] [99999999.999999] login:' | head -n 1000000 |
  "$PROGRAM" -b U-Boot -r login: --times | tail -n 1 > out
expect_totals ' 1000000         0         0         0  99999999.999999s  99999999.999999s  '

# A thousand boots that each print a thousand stages, last to first.
yes "U-Boot $(seq -s '' -f '<%g>' 1000 -1 1)" | head -n 1000 |
  "$PROGRAM" -b U-Boot $(seq -f '--stage=<%g>' 1000) | tail -n 1002 > out
[ "$(grep -c '^    1000         0         0         0 ' out)" = 1000 ]
grep -q '^    1000         0       999         1 .* stage "<1000>"$' out

# A million rows are saved just as they're printed.
yes U-Boot | head -n 1000000 | "$PROGRAM" -b U-Boot --times --save saved > table
cmp table saved
tail -n 5 saved > out
expect_totals '999,999 reset before ready, 1 still running'

#!/bin/sh
# Tests the built program, $PROGRAM, on real files and pipes. It runs in an empty folder.
set -eu

expect_text() {
  grep -qF -- "$2" "$1" || { echo "expected '$2' in $1, but got: $(cat "$1")"; exit 1; }
}

# Markers may have spaces, dashes, line breaks and non-ASCII text, and a capture may have any bytes.
printf '\377\000\r\nBoot é\r\n---[ end panic\r\nBoot é\r\nroot# ' > capture
"$PROGRAM" --banner "$(printf '\nBoot é')" --panic='---[ end' --ready 'root# ' capture > out
expect_text out '2 attempts in 44 bytes: 1 ready, 1 panicked, 0 reset before ready, 0 still running'
expect_text out 'banner "\nBoot é", panic "---[ end" at 13'

# A pipe that delivers a banner in two reads.
{ printf 'U-Boot U-'; sleep 0.2; printf 'Boot U-B'; } | "$PROGRAM" -b U-Boot > out
expect_text out '2 attempts in 17 bytes'
expect_text out 'pending: banner "U-Boot" at 14'

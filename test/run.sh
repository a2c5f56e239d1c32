#!/bin/sh
# Tests the built program, $PROGRAM, on real files and pipes. It runs in an empty folder.
set -eu

expect_text() {
  grep -qF -- "$2" "$1" || { echo "expected '$2' in $1, but got: $(cat "$1")"; exit 1; }
}

# Markers may have spaces, dashes, line breaks and non-ASCII text, and a capture may have any bytes.
printf '\377\000\r\nBoot é\r\n---[ end panic\r\nBoot é\r\nroot# ' > capture
"$PROGRAM" --banner "$(printf '\nBoot é')" --panic='---[ end' --ready 'root# ' capture > out
expect_text out '2 attempts in 44 bytes: 1 ready, 1 panicked, 0 reset before ready, 0 still running'
expect_text out 'banner "\nBoot é", panic "---[ end" at 13'

# A marker needn't be UTF-8, as with this Latin-1 copyright sign.
printf 'Boot \251 ok Boot \251 ' > capture
"$PROGRAM" --banner "$(printf 'Boot \251')" --ready ok capture > out
expect_text out '2 attempts in 17 bytes: 1 ready, 0 panicked, 0 reset before ready, 1 still running'
expect_text out 'banner "Boot \xa9", ready "ok" at 7'

# A pipe that delivers a banner in two reads.
{ printf 'U-Boot U-'; sleep 0.2; printf 'Boot U-B'; } | "$PROGRAM" -b U-Boot > out
expect_text out '2 attempts in 17 bytes'
expect_text out 'pending: banner "U-Boot" at 14'

# Waits up to 20 seconds for the program to print some text.
await_text() {
  for _ in $(seq 200); do
    if grep -qF -- "$2" "$1"; then return; fi
    sleep 0.1
  done
  expect_text "$1" "$2"
}

# A file that grows while it's followed. The bytes that come just before the signal count too.
printf 'U-Boot Oops U-' > growing
: > out
"$PROGRAM" -b U-Boot -p Oops -r login: --follow growing > out &
follower=$!
trap 'kill $follower' EXIT
printf 'Boot log' >> growing
await_text out panicked

# It stays with the file when that's renamed.
mv growing rotated
printf 'in:' >> rotated
trap - EXIT
kill -TERM $follower
wait $follower
expect_text out '2 attempts in 25 bytes: 1 ready, 1 panicked'

# A named pipe ends when its writer closes it, even with --follow.
mkfifo pipe
printf 'U-Boot U-Boot' > pipe &
"$PROGRAM" -b U-Boot --follow pipe > out
expect_text out '2 attempts in 13 bytes'

# After a signal, the table is finished however long the rest of the file takes. Here the rows
# overfill a pipe whose reader stalls for several seconds.
yes U-Boot | head -n 50000 > backlog
mkfifo rows
"$PROGRAM" -b U-Boot --follow backlog > rows &
follower=$!
{
  read -r _heading
  kill -TERM $follower
  sleep 7
  tail -n 1
} < rows > out
expect_text out '50,000 attempts in 350,000 bytes'
wait $follower

# A file that's started over while a slow reader holds up the table isn't read as one capture.
for operand in restarted -; do
  yes 'U-Boot Oops' | head -n 100000 > restarted
  "$PROGRAM" -b U-Boot -p Oops -r login: $operand < restarted > rows 2> errors &
  splitter=$!
  {
    read -r _heading
    yes 'U-Boot login:' | head -n 100000 > restarted
    tail -n 2
  } < rows > out
  expect_text out 'bytes: 0 ready'
  status=0
  wait $splitter || status=$?
  [ $status = 2 ]
  expect_text errors 'it was cut or rewritten while it was being read'
done

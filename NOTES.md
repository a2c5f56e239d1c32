# Notes

## Open questions
- **What does a hang string do to the outcome?** SPEC.md has the tool look for hang strings, but
  none of its four outcomes is "hung", and it classes attempts "by panic or ready strings". So a
  hang string is shown in the attempt's row and counted in the totals, and decides nothing: a board
  that hangs until its watchdog fires is "reset before ready", and one that recovers is "ready".
- **Which timestamps are "the console's"?** They're taken to be the kernel's kind, seconds in square
  brackets, as in `[   12.345678]`. Times of day that a terminal program adds aren't read.

## Rules that must always hold
1. Every byte from the first banner on is in exactly one attempt: the ranges are contiguous, never
   overlap, and end where the capture does.
2. The answer is the same however the capture is split into reads, even in the middle of a marker
   or a timestamp.
3. A marker that the end of the capture cuts off is reported as pending, and never as a match.
4. An attempt with both a panic string and a ready string is classed by whichever came first.
5. No boot is missed or made up: attempts begin at the listed banners, and nowhere else.
6. No line noise in a capture can crash the tool.

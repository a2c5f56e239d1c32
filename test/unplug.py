#!/usr/bin/env python3
# Has the built program, $PROGRAM, read a real terminal device that goes away in mid-capture.
import os
import pty
import subprocess
import tty

TABLE = b"""\
ATTEMPT       START         END       ELAPSED  OUTCOME             SEEN
      1           0           7             -  reset before ready  banner "U-Boot"
      2           7          17             -  still running       banner "U-Boot"

2 attempts in 17 bytes: 0 ready, 0 panicked, 1 reset before ready, 1 still running
pending: banner "U-Boot" at 14, cut off after 3 of its 6 bytes
"""

for way in ["standard input", "by name", "followed"]:
    board, console = pty.openpty()
    tty.setraw(console)
    name = os.ttyname(console)
    operands = {"standard input": [], "by name": [name], "followed": ["--follow", name]}[way]
    os.write(board, b"U-Boot U-Boot U-B")
    tool = subprocess.Popen(
        [os.environ["PROGRAM"], "-b", "U-Boot", *operands],
        stdin=console,
        stdout=subprocess.PIPE,
        stderr=subprocess.PIPE,
        bufsize=0,
    )

    # The heading comes with the first row, so by then the bytes have been read.
    heading = tool.stdout.readline()
    os.close(board)
    rest, errors = tool.communicate(timeout=20)
    os.close(console)
    assert heading + rest == TABLE, (way, heading + rest)
    assert errors.endswith(b": the system reported an error\n"), (way, errors)
    assert tool.returncode == 2, (way, tool.returncode)

#!/usr/bin/env python3
# Has the built program, $PROGRAM, read real devices that report an end.
import os
import pty
import signal
import subprocess
import tty

COMMAND = [os.environ["PROGRAM"], "-b", "U-Boot", "-p", "Kernel panic", "-r", "login:"]
WAYS = ["standard input", "by name", "followed"]
NOISY = b"U-Boot\nlogin:\n\x04U-Boot\nKernel panic\n"

FIRST_BOOT = """\
ATTEMPT       START         END       ELAPSED  OUTCOME             SEEN
      1           0          14             -  ready               banner "U-Boot", ready "login:" at 7

1 attempt in 14 bytes: 1 ready, 0 panicked, 0 reset before ready, 0 still running
"""

NO_BOOTS = "0 attempts in 0 bytes: no banner was found\n"


def start(way, device, name):
    operands = {"standard input": [], "by name": [name], "followed": ["--follow", name]}[way]
    return subprocess.Popen(
        COMMAND + operands,
        stdin=device if way == "standard input" else subprocess.DEVNULL,
        stdout=subprocess.PIPE,
        stderr=subprocess.PIPE,
        bufsize=0,
    )


def result_of(tool):
    try:
        table, errors = tool.communicate(timeout=20)
    finally:
        tool.kill()
    return tool.returncode, table.decode(), errors.decode()


# A port that's left in line mode takes 0x04 at the start of a line for the end of its input.
for way in WAYS:
    board, console = pty.openpty()
    name = os.ttyname(console)
    os.write(board, NOISY)
    result = result_of(start(way, console, name))
    message = (
        f'bootsplit: "{way if way == "standard input" else name}": the device stopped giving input,'
        " and a serial port needs `stty raw -echo` first\n"
    )
    assert result == (2, FIRST_BOOT, message), (way, result)

# A device that ends before its first byte is an empty capture.
for way in WAYS:
    board, console = pty.openpty()
    os.write(board, b"\x04" + NOISY)
    result = result_of(start(way, console, os.ttyname(console)))
    assert result == (0, NO_BOOTS, ""), (way, result)

    result = result_of(start(way, subprocess.DEVNULL, os.devnull))
    assert result == (0, NO_BOOTS, ""), (way, result)

# On a raw port, 0x04 is an ordinary byte. The third banner ends the boot that follows it.
for way in WAYS:
    board, console = pty.openpty()
    tty.setraw(console)
    os.write(board, NOISY + b"U-Boot\n" + b" " * 32)
    tool = start(way, console, os.ttyname(console))
    rows = [tool.stdout.readline().split()[:5] for _ in range(3)]
    tool.terminate()
    result = result_of(tool)
    assert rows[2] == b"2 15 35 - panicked".split(), (way, rows)
    assert result[0] == -signal.SIGTERM, (way, result)

# One terminal may be both the input and the output, and Ctrl-D typed there is a device's end.
keyboard, terminal = pty.openpty()
os.write(keyboard, NOISY)
tool = subprocess.run(COMMAND, stdin=terminal, stdout=terminal, stderr=subprocess.PIPE, timeout=20)
assert tool.returncode == 2 and b"the device stopped giving input" in tool.stderr, tool
os.close(terminal)
with open(keyboard, "rb") as screen:
    assert any(line.startswith(b"1 attempt in 14 bytes") for line in screen)

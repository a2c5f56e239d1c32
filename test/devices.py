#!/usr/bin/env python3
# Has the built program read real devices that report an end, or that go away in mid-capture.
import os
import pty
import signal
import tty

from harness import DEVNULL, Tool, check, run

OPTIONS = ["-b", "U-Boot", "-p", "Kernel panic", "-r", "login:"]
WAYS = ["standard input", "by name", "followed"]
NOISY = b"U-Boot\nlogin:\n\x04U-Boot\nKernel panic\n"

NO_BOOTS = b"0 attempts in 0 bytes: no banner was found\n"

FIRST_BOOT = b"""\
ATTEMPT       START         END       ELAPSED  OUTCOME             SEEN
      1           0          14             -  ready               banner "U-Boot", ready "login:" at 7

1 attempt in 14 bytes: 1 ready, 0 panicked, 0 reset before ready, 0 still running
"""

UNPLUGGED = b"""\
ATTEMPT       START         END       ELAPSED  OUTCOME             SEEN
      1           0           7             -  reset before ready  banner "U-Boot"
      2           7          17             -  still running       banner "U-Boot"

2 attempts in 17 bytes: 0 ready, 0 panicked, 1 reset before ready, 1 still running
pending: banner "U-Boot" at 14, cut off after 3 of its 6 bytes
"""


def reading(way, device, name):
    """Starts the program on a device, which it's given in one of the three ways."""
    if way == "standard input":
        return Tool(*OPTIONS, stdin=device)
    return Tool(*OPTIONS, *(["--follow"] if way == "followed" else []), name)


@check
def a_port_in_line_mode_takes_0x04_for_the_end_of_its_input():
    for way in WAYS:
        board, console = pty.openpty()
        name = os.ttyname(console)
        os.write(board, NOISY)
        message = (
            f'bootsplit: "{way if way == "standard input" else name}": '
            "the device stopped giving input, and a serial port needs `stty raw -echo` first\n"
        )
        with reading(way, console, name) as tool:
            result = tool.result()
        assert result == (2, FIRST_BOOT, message.encode()), (way, result)


@check
def a_device_that_ends_before_its_first_byte_is_an_empty_capture():
    for way in WAYS:
        board, console = pty.openpty()
        os.write(board, b"\x04" + NOISY)
        for device, name in [(console, os.ttyname(console)), (DEVNULL, os.devnull)]:
            with reading(way, device, name) as tool:
                result = tool.result()
            assert result == (0, NO_BOOTS, b""), (way, name, result)


@check
def on_a_raw_port_0x04_is_an_ordinary_byte():
    for way in WAYS:
        board, console = pty.openpty()
        tty.setraw(console)
        os.write(board, NOISY + b"U-Boot\n" + b" " * 32)  # This banner ends the second boot.
        with reading(way, console, os.ttyname(console)) as tool:
            rows = [tool.read_line().split()[:5] for _ in range(3)]
            tool.terminate()
            result = tool.result()
        assert rows[2] == b"2 15 35 - panicked".split(), (way, rows)
        assert result.exit_code == -signal.SIGTERM, (way, result)


@check
def a_port_that_is_unplugged_finishes_the_table():
    for way in WAYS:
        board, console = pty.openpty()
        tty.setraw(console)
        os.write(board, b"U-Boot U-Boot U-B")
        with reading(way, console, os.ttyname(console)) as tool:
            tool.read_line()  # The heading comes with the first row, so the bytes have been read.
            os.close(board)
            result = tool.result()
        os.close(console)
        assert (result.exit_code, result.stdout) == (2, UNPLUGGED), (way, result)
        assert result.stderr.endswith(b": the system reported an error\n"), (way, result)


@check
def one_terminal_may_be_the_input_and_the_output_and_ctrl_d_is_its_end():
    keyboard, terminal = pty.openpty()
    os.write(keyboard, NOISY)
    result = run(*OPTIONS, stdin=terminal, stdout=terminal)
    assert result.exit_code == 2 and b"the device stopped giving input" in result.stderr, result
    os.close(terminal)
    with open(keyboard, "rb") as screen:
        assert any(line.startswith(b"1 attempt in 14 bytes") for line in screen)

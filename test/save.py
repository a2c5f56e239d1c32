#!/usr/bin/env python3
# Has the built program, $PROGRAM, save its table to real files, links, pipes and devices.
import itertools
import os
import pty
import select
import signal
import subprocess
import time
import tty
from pathlib import Path

COMMAND = [os.environ["PROGRAM"], "-b", "U-Boot", "-r", "login:", "--times"]
CAPTURE = b"U-Boot\nlogin:\nU-Boot\nlogin:\n" + b" " * 32
OLD = b"ATTEMPT       START\n" + b"a row from last night\n" * 100


def run(*arguments, stdin=subprocess.DEVNULL, stdout=subprocess.PIPE):
    result = subprocess.run(
        [*COMMAND, *arguments], stdin=stdin, stdout=stdout, stderr=subprocess.PIPE, timeout=20
    )
    return result.returncode, result.stdout, result.stderr


def is_refused(result, reason):
    return result[0] == 2 and not result[1] and reason in result[2]


def wait_until(condition):
    deadline = time.monotonic() + 20
    while not condition():
        assert time.monotonic() < deadline, "it took too long"
        time.sleep(0.02)


def names_of(name):
    os.symlink(name, f"{name}.symbolic")
    os.link(name, f"{name}.hard")
    return [name, os.path.abspath(name), f"{name}.symbolic", f"{name}.hard"]


night, table = Path("night.log"), Path("table.txt")
night.write_bytes(CAPTURE)
table.write_bytes(OLD)
night_names, table_names = names_of("night.log"), names_of("table.txt")
os.mkfifo("pipe")
TABLE = run("night.log")[1]

# The file is emptied in place, so its links get the table too.
for name in table_names:
    table.write_bytes(OLD)
    assert run("--save", name, "night.log") == (0, TABLE, b""), name
    assert all(Path(other).read_bytes() == TABLE for other in table_names), name

# PATH may be a device or a pipe.
assert run("--save", os.devnull, "night.log") == (0, TABLE, b"")
assert run("--save", os.devnull, "night.log", stdout=subprocess.DEVNULL) == (0, None, b"")
with subprocess.Popen(["timeout", "20", "cat", "pipe"], stdout=subprocess.PIPE) as reader:
    assert run("--save", "pipe", "night.log") == (0, TABLE, b"")
    assert reader.stdout.read() == TABLE

if os.path.exists("/dev/full"):
    message = b'bootsplit: the table is incomplete: "/dev/full": the disk is full\n'
    assert run("--save", "/dev/full", "night.log") == (3, b"", message)

# The capture is never emptied, however it's opened and whatever it's called.
for name in night_names:
    for operand, follow in itertools.product(night_names, [[], ["--follow"]]):
        result = run("--save", name, *follow, operand)
        assert is_refused(result, b"same file as the capture"), (name, operand, follow, result)

    for mode, offset in itertools.product(["rb", "r+b"], [0, 7]):
        with open(night, mode) as stdin:
            stdin.seek(offset)
            result = run("--save", name, stdin=stdin)
        assert is_refused(result, b"same file as the capture"), (name, mode, offset, result)

assert night.read_bytes() == CAPTURE
assert is_refused(run("--save", "pipe", "pipe"), b"same file as the capture")

# Nor is the table typed into a port that's the capture, or written to any other device that is.
board, console = pty.openpty()
tty.setraw(console)
os.write(board, CAPTURE)
for device, opened in [(os.ttyname(console), console), (os.devnull, subprocess.DEVNULL)]:
    link = f"device{opened}"
    os.symlink(device, link)
    for name in [device, link]:
        for operands in [[device], [link], ["--follow", device]]:
            result = run("--save", name, *operands)
            assert is_refused(result, b"same file as the capture"), (name, operands, result)

    for name, operands in itertools.product([device, link, "/dev/stdin"], [[], ["-"]]):
        result = run("--save", name, *operands, stdin=opened)
        assert is_refused(result, b"same file as the capture"), (name, operands, result)

assert not select.select([board], [], [], 0)[0], "something was sent to the board"

# A terminal that isn't the capture may be PATH, and standard output too.
assert run("--save", os.ttyname(console), night, stdin=console, stdout=console) == (0, None, b"")

# Nor is it emptied when the run isn't reading it, or has it through a pipe.
for name in night_names:
    assert is_refused(run("--save", name), b"isn't a table"), name
    with subprocess.Popen(["cat", night], stdout=subprocess.PIPE) as cat:
        assert is_refused(run("--save", name, stdin=cat.stdout), b"isn't a table"), name

assert night.read_bytes() == CAPTURE

# A file in /proc has bytes in it, though its size is 0.
if os.path.exists("/proc/self/comm"):
    assert is_refused(run("--save", "/proc/self/comm", night), b"isn't a table")

# Nor may PATH be standard output, which would get each row twice.
for name, mode in itertools.product([*table_names, "/dev/stdout"], ["ab", "wb", "r+b"]):
    table.write_bytes(OLD)
    with open(table, mode) as stdout:
        before = table.read_bytes()  # The mode of > has emptied it by now.
        result = run("--save", name, night, stdout=stdout)
    assert is_refused(result, b"same file as standard output"), (name, mode, result)
    assert table.read_bytes() == before, (name, mode)

assert is_refused(run("--save", "/dev/stdout", night), b"same file as standard output")

# Last night's table outlasts a capture that's refused once it's open.
table.write_bytes(OLD)
with open(night, "ab") as stdout:
    assert is_refused(run("--save", table, night, stdout=stdout), b"same file as standard output")
assert is_refused(run("--save", table, stdin=os.open(".", os.O_RDONLY)), b"it's a folder")
assert table.read_bytes() == OLD

# PATH is emptied before a named pipe has a writer, and Ctrl-C finishes the table in it.
for operands, exit_code in [(["pipe"], -signal.SIGINT), (["--follow", "live.log"], 0)]:
    table.write_bytes(OLD)
    Path("live.log").write_bytes(b"")
    tool = subprocess.Popen(
        [*COMMAND, "--save", table, *operands], stdout=subprocess.PIPE, stderr=subprocess.PIPE
    )
    try:
        wait_until(lambda: table.read_bytes() == b"")
        with open(operands[-1], "wb", buffering=0) as logger:
            logger.write(CAPTURE)
            wait_until(lambda: b"ready" in table.read_bytes())
            tool.send_signal(signal.SIGINT)
            printed, _ = tool.communicate(timeout=20)
    finally:
        tool.kill()
    assert (tool.returncode, printed, table.read_bytes()) == (exit_code, TABLE, TABLE), operands


def replace_with_a_file_as_long():
    Path("edited").write_bytes(b"x" * len(TABLE))
    os.rename("edited", table)


# A run doesn't succeed if PATH lost its table on the way, but it still prints all of it.
for change in [table.unlink, replace_with_a_file_as_long, lambda: table.write_bytes(b"")]:
    table.write_bytes(OLD)
    tool = subprocess.Popen(
        [*COMMAND, "--save", table],
        stdin=subprocess.PIPE,
        stdout=subprocess.PIPE,
        stderr=subprocess.PIPE,
        bufsize=0,
    )
    tool.stdin.write(CAPTURE)
    heading = tool.stdout.readline()
    change()
    rest, errors = tool.communicate(timeout=20)
    assert (tool.returncode, heading + rest) == (3, TABLE) and b"table.txt" in errors, change

# PATH gets every row, though the table's reader takes only the first, as `head -1` does.
Path("long.log").write_bytes((b"U-Boot\nlogin:\n" + b"." * 8000) * 3000)
LONG_TABLE = run("long.log")[1]
CLOSED = b'bootsplit: the table is incomplete: "standard output": it\'s closed\n'
table.write_bytes(OLD)
tool = subprocess.Popen(
    [*COMMAND, "--save", table, "long.log"], stdout=subprocess.PIPE, stderr=subprocess.PIPE
)
tool.stdout.readline()
tool.stdout.close()
assert (tool.wait(timeout=20), tool.stderr.read()) == (3, CLOSED)
assert table.read_bytes() == LONG_TABLE, table.read_bytes().count(b"\n")

# So it does if the output can't take even the first, whatever becomes of the message.
reader, closed_pipe = os.pipe()
os.close(reader)
window, closed_terminal = pty.openpty()
os.close(window)
outputs = [closed_pipe, closed_terminal, os.open(os.devnull, os.O_RDONLY)]
if os.path.exists("/dev/full"):
    outputs.append(os.open("/dev/full", os.O_WRONLY))
for output, is_shared in itertools.product(outputs, [False, True]):
    table.write_bytes(OLD)
    result = subprocess.run(
        [*COMMAND, "--save", table, "long.log"],
        stdout=output,
        stderr=output if is_shared else subprocess.PIPE,
        timeout=20,
    )
    assert result.returncode == 3 and table.read_bytes() == LONG_TABLE, (output, result)
    assert is_shared or result.stderr.count(b'"standard output"') == 1, (output, result)

# A followed run goes on saving with no screen, until its signal.
table.write_bytes(OLD)
Path("live.log").write_bytes(CAPTURE)
tool = subprocess.Popen(
    [*COMMAND, "--save", table, "-f", "live.log"], stdout=closed_terminal, stderr=closed_terminal
)
try:
    wait_until(lambda: b"ready" in table.read_bytes())
    with open("live.log", "ab") as logger:
        logger.write(CAPTURE)
    wait_until(lambda: table.read_bytes().count(b"banner") == 3)
    tool.send_signal(signal.SIGHUP)
    assert (tool.wait(timeout=20), table.read_bytes()) == (-signal.SIGHUP, run("live.log")[1])
finally:
    tool.kill()

#!/usr/bin/env python3
# Has the built program save its table to real files, links, pipes and devices.
import itertools
import os
import pty
import select
import signal
import subprocess
import tty
from pathlib import Path

import harness
from harness import DEVNULL, PIPE, TIME_LIMIT, Tool, table_of, wait_until

OPTIONS = ["-b", "U-Boot", "-r", "login:", "--times"]
CAPTURE = b"U-Boot\nlogin:\nU-Boot\nlogin:\n" + b" " * 32
TABLE = table_of(CAPTURE, OPTIONS)
LONG_CAPTURE = (b"U-Boot\nlogin:\n" + b"." * 8000) * 3000
LONG_TABLE = table_of(LONG_CAPTURE, OPTIONS)
OLD_TABLE = b"ATTEMPT       START\n" + b"a row from last night\n" * 100

night, table = Path("night.log"), Path("table.txt")


def check(function):
    """Each check begins with a capture, last night's table and a named pipe of its own."""

    @harness.check
    def with_files():
        night.write_bytes(CAPTURE)
        table.write_bytes(OLD_TABLE)
        os.mkfifo("pipe")
        function()


def start_saving(path, *operands, **streams):
    return Tool(*OPTIONS, "--save", path, *operands, **streams)


def save(path, *operands, **streams):
    with start_saving(path, *operands, **streams) as tool:
        return tool.result()


def assert_refused(result, reason, *case):
    assert result.exit_code == 2 and not result.stdout and reason in result.stderr, (case, result)


def names_of(path):
    os.symlink(path, f"{path}.symbolic")
    os.link(path, f"{path}.hard")
    return [path, path.absolute(), f"{path}.symbolic", f"{path}.hard"]


def closed_terminal():
    window, terminal = pty.openpty()
    os.close(window)
    return terminal


# What PATH may be.


@check
def a_file_is_emptied_in_place_so_its_links_get_the_table_too():
    names = names_of(table)
    for name in names:
        table.write_bytes(OLD_TABLE)
        assert save(name, night) == (0, TABLE, b""), name
        assert all(Path(other).read_bytes() == TABLE for other in names), name


@check
def path_may_be_a_pipe():
    with subprocess.Popen(["timeout", str(TIME_LIMIT), "cat", "pipe"], stdout=PIPE) as reader:
        assert save("pipe", night) == (0, TABLE, b"")
        assert reader.stdout.read() == TABLE


@check
def a_device_that_is_not_the_capture_may_be_path_and_standard_output_too():
    assert save(os.devnull, night) == (0, TABLE, b"")
    assert save(os.devnull, night, stdout=DEVNULL) == (0, None, b"")
    _window, terminal = pty.openpty()
    assert save(os.ttyname(terminal), night, stdin=terminal, stdout=terminal) == (0, None, b"")


# What PATH can't be.


@check
def the_capture_is_never_emptied_however_it_is_opened_or_named():
    names = names_of(night)
    for name in names:
        for operand, follow in itertools.product(names, [[], ["--follow"]]):
            result = save(name, *follow, operand)
            assert_refused(result, b"same file as the capture", name, operand, follow)

        for mode, offset in itertools.product(["rb", "r+b"], [0, 7]):
            with open(night, mode) as stdin:
                stdin.seek(offset)
                result = save(name, stdin=stdin)
            assert_refused(result, b"same file as the capture", name, mode, offset)

    assert night.read_bytes() == CAPTURE


@check
def a_capture_is_not_emptied_when_the_run_is_not_reading_it_or_has_it_through_a_pipe():
    for name in names_of(night):
        assert_refused(save(name), b"isn't a table", name)
        with subprocess.Popen(["cat", night], stdout=PIPE) as cat:
            assert_refused(save(name, stdin=cat.stdout), b"isn't a table", name)

    assert night.read_bytes() == CAPTURE


@check
def a_named_pipe_that_is_the_capture_is_refused():
    assert_refused(save("pipe", "pipe"), b"same file as the capture")


@check
def the_table_is_not_written_to_a_port_or_any_other_device_that_is_the_capture():
    board, console = pty.openpty()
    tty.setraw(console)
    os.write(board, CAPTURE)
    for device, opened in [(os.ttyname(console), console), (os.devnull, DEVNULL)]:
        link = f"device{opened}"
        os.symlink(device, link)
        for name in [device, link]:
            for operands in [[device], [link], ["--follow", device]]:
                assert_refused(save(name, *operands), b"same file as the capture", name, operands)

        for name, operands in itertools.product([device, link, "/dev/stdin"], [[], ["-"]]):
            result = save(name, *operands, stdin=opened)
            assert_refused(result, b"same file as the capture", name, operands)

    assert not select.select([board], [], [], 0)[0], "something was sent to the board"


@check
def a_file_in_proc_is_not_taken_to_be_empty_though_its_size_is_0():
    if os.path.exists("/proc/self/comm"):
        assert_refused(save("/proc/self/comm", night), b"isn't a table")


@check
def standard_output_is_refused_since_it_would_get_each_row_twice():
    for name, mode in itertools.product([*names_of(table), "/dev/stdout"], ["ab", "wb", "r+b"]):
        table.write_bytes(OLD_TABLE)
        with open(table, mode) as stdout:
            before = table.read_bytes()  # The mode of > has emptied it by now.
            result = save(name, night, stdout=stdout)
        assert_refused(result, b"same file as standard output", name, mode)
        assert table.read_bytes() == before, (name, mode)

    assert_refused(save("/dev/stdout", night), b"same file as standard output")


# When PATH is emptied.


@check
def last_nights_table_outlasts_a_capture_that_is_refused_once_it_is_open():
    with open(night, "ab") as stdout:
        assert_refused(save(table, night, stdout=stdout), b"same file as standard output")
    assert_refused(save(table, stdin=os.open(".", os.O_RDONLY)), b"it's a folder")
    assert table.read_bytes() == OLD_TABLE


@check
def path_is_emptied_before_the_first_byte_comes_and_ctrl_c_finishes_it():
    Path("live.log").write_bytes(b"")
    for operands, exit_code in [(["pipe"], -signal.SIGINT), (["--follow", "live.log"], 0)]:
        table.write_bytes(OLD_TABLE)
        with start_saving(table, *operands) as tool:
            wait_until(lambda: table.read_bytes() == b"")
            with open(operands[-1], "wb", buffering=0) as logger:
                logger.write(CAPTURE)
                wait_until(lambda: b"ready" in table.read_bytes())
                tool.send_signal(signal.SIGINT)
                result = tool.result()
        assert (result.exit_code, result.stdout) == (exit_code, TABLE), (operands, result)
        assert table.read_bytes() == TABLE, operands


# When PATH fails.


@check
def a_full_device_stops_the_run():
    if os.path.exists("/dev/full"):
        message = b'bootsplit: the table is incomplete: "/dev/full": the disk is full\n'
        assert save("/dev/full", night) == (3, b"", message)


@check
def a_run_whose_path_lost_its_table_prints_all_of_it_and_fails():
    def replace_with_a_file_as_long():
        Path("edited").write_bytes(b"x" * len(TABLE))
        os.rename("edited", table)

    for change in [table.unlink, replace_with_a_file_as_long, lambda: table.write_bytes(b"")]:
        table.write_bytes(OLD_TABLE)
        with start_saving(table, stdin=PIPE) as tool:
            tool.stdin.write(CAPTURE)
            tool.read_line()
            change()
            result = tool.result()
        assert (result.exit_code, result.stdout) == (3, TABLE), (change, result)
        assert b"table.txt" in result.stderr, (change, result)


# When standard output fails.


@check
def path_gets_every_row_though_the_reader_takes_only_the_first_as_head_does():
    night.write_bytes(LONG_CAPTURE)
    with start_saving(table, night) as tool:
        tool.read_line()
        tool.stdout.close()
        result = tool.result()
    message = b'bootsplit: the table is incomplete: "standard output": it\'s closed\n'
    assert (result.exit_code, result.stderr) == (3, message), result
    assert table.read_bytes() == LONG_TABLE, table.read_bytes().count(b"\n")


@check
def path_gets_every_row_though_the_output_takes_none_whatever_becomes_of_the_message():
    night.write_bytes(LONG_CAPTURE)
    reader, closed_pipe = os.pipe()
    os.close(reader)
    outputs = [closed_pipe, closed_terminal(), os.open(os.devnull, os.O_RDONLY)]
    if os.path.exists("/dev/full"):
        outputs.append(os.open("/dev/full", os.O_WRONLY))
    for output, is_shared in itertools.product(outputs, [False, True]):
        table.write_bytes(OLD_TABLE)
        result = save(table, night, stdout=output, stderr=output if is_shared else PIPE)
        assert result.exit_code == 3 and table.read_bytes() == LONG_TABLE, (output, result)
        assert is_shared or result.stderr.count(b'"standard output"') == 1, (output, result)


@check
def a_followed_run_goes_on_saving_with_no_screen_until_its_signal():
    screen = closed_terminal()
    with start_saving(table, "-f", night, stdout=screen, stderr=screen) as tool:
        wait_until(lambda: b"ready" in table.read_bytes())
        with open(night, "ab") as logger:
            logger.write(CAPTURE)
        wait_until(lambda: table.read_bytes().count(b"banner") == 3)
        tool.send_signal(signal.SIGHUP)
        assert tool.result().exit_code == -signal.SIGHUP
    assert table.read_bytes() == table_of(CAPTURE * 2, OPTIONS)

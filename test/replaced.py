#!/usr/bin/env python3
# Has the built program follow a real file whose name then goes to another, or to none.
import itertools
import os
import shutil
import signal
import time
from pathlib import Path

from harness import Tool, check, in_empty_folder, table_of

OPTIONS = ["-b", "U-Boot", "-r", "login:"]
FIRST, REST = b"U-Boot\nlogin:\nU-Boot\nlog", b"in:\n"
TABLE = table_of(FIRST + REST, OPTIONS)


def new_file(path):
    path.parent.mkdir(exist_ok=True)
    path.write_bytes(b"U-Boot\n" * 9)
    return path


def link_to(target, path):
    path.unlink()
    path.symlink_to(target)


REPLACEMENTS = {
    "removed": lambda path: (path.unlink(), new_file(path)),
    "rotated": lambda path: (path.rename(path.with_name("rotated")), new_file(path)),
    "renamed over": lambda path: new_file(path.with_name("new")).rename(path),
    "linked to another": lambda path: link_to(new_file(path.parent.with_name("new")), path),
    "now a pipe": lambda path: (path.unlink(), os.mkfifo(path)),
    "folder removed": lambda path: (shutil.rmtree(path.parent), new_file(path)),
    "folder moved": lambda path: (path.parent.rename(path.parent.with_name("old")), new_file(path)),
}

# After these, the name leads to nothing or to the same file.
OTHER_CHANGES = {
    "only removed": lambda path: path.unlink(),
    "only renamed": lambda path: path.rename(path.with_name("rotated")),
    "folder only moved": lambda path: path.parent.rename(path.parent.with_name("old")),
    "linked to nothing": lambda path: link_to("missing", path),
    "linked to itself": lambda path: link_to(path.name, path),
    "moved and linked": lambda path: path.symlink_to(path.rename(path.parent.with_name("moved"))),
}


def follow(change, is_link, pause):
    """Sends SIGINT that long after the change, or never if the pause is None."""
    with in_empty_folder():
        path = Path("logs/night.log").absolute()
        path.parent.mkdir()
        if is_link:
            path.symlink_to("../tonight.log")
        with open(path, "wb", buffering=0) as logger:
            logger.write(FIRST)
            with Tool(*OPTIONS, "--follow", "logs/night.log") as tool:
                tool.read_line()  # By now it has the file open.
                logger.write(REST)
                change(path)
                if pause is not None:
                    time.sleep(pause)
                    tool.send_signal(signal.SIGINT)
                return tool.result()


@check
def a_replacement_ends_the_run_with_the_old_files_table():
    message = b'bootsplit: "logs/night.log": it was replaced while it was being followed\n'
    for (case, change), is_link in itertools.product(REPLACEMENTS.items(), [False, True]):
        result = follow(change, is_link, None)
        assert result == (2, TABLE, message), (case, is_link, result)


@check
def after_any_other_change_it_stays_with_the_file():
    for (case, change), is_link in itertools.product(OTHER_CHANGES.items(), [False, True]):
        if not (is_link and case == "moved and linked"):  # A relative link can't be moved.
            result = follow(change, is_link, 0.3)
            assert result == (0, TABLE, b""), (case, is_link, result)

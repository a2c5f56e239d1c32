#!/usr/bin/env python3
# Has the built program, $PROGRAM, read a capture in each way, with its output opened in each way.
# It has to refuse just when the two are one file, and never change the capture.
import itertools
import os
import subprocess
import tempfile
from pathlib import Path

COMMAND = [os.environ["PROGRAM"], "-b", "U-Boot", "-r", "login:"]
CAPTURES = [b"", b"U-Boot\nlogin:\nU-Boot\nlogin:\n"]
NAMES = ["night.log", "./night.log", "symbolic", "hard"]
OUTPUT_MODES = {">>": "ab", ">": "wb", "1<>": "r+b"}

# The operands, and the mode and offset at which standard input has the capture open, if it does.
INPUTS = [([name], None, 0) for name in NAMES] + [
    (operands, mode, offset)
    for operands in [[], ["-"], ["/dev/stdin"]]
    for mode in ["rb", "r+b"]
    for offset in [0, 7]
]


def run(capture, operands, input_mode, offset, output_name, output_mode):
    """Returns the finished run, and what the output file held after it."""
    with tempfile.TemporaryDirectory(dir=".") as name:
        folder = Path(name)
        night = folder / "night.log"
        night.write_bytes(capture)
        (folder / "symbolic").symlink_to("night.log")
        os.link(night, folder / "hard")
        (folder / "copy").write_bytes(capture)
        with (
            open(night if input_mode else os.devnull, input_mode or "rb") as stdin,
            open(folder / output_name, output_mode) as stdout,
        ):
            stdin.seek(offset)
            before = night.read_bytes()  # The mode of > has emptied it by now.
            result = subprocess.run(
                COMMAND + operands,
                cwd=folder,
                stdin=stdin,
                stdout=stdout,
                stderr=subprocess.PIPE,
                timeout=20,
            )

        assert night.read_bytes() == before, "the capture was changed"
        return result, (folder / output_name).read_bytes()


for capture, (operands, mode, offset), (redirect, output_mode) in itertools.product(
    CAPTURES, INPUTS, OUTPUT_MODES.items()
):
    case = (capture, operands, mode, offset, redirect)
    follows = [[]] if operands in [[], ["-"]] else [[], ["--follow"]]
    for follow, output_name in itertools.product(follows, ["night.log", "symbolic", "hard"]):
        result, _ = run(capture, follow + operands, mode, offset, output_name, output_mode)
        assert result.returncode == 2, (case, follow, output_name, result)
        assert b"same file" in result.stderr, (case, follow, output_name, result)

    # Another file gets the table that a pipe would, though it began with the same bytes. Opening
    # /dev/stdin by name starts the file over.
    unread = capture if operands == ["/dev/stdin"] else capture[offset:]
    table = subprocess.run(COMMAND, input=unread, stdout=subprocess.PIPE, check=True).stdout
    result, output = run(capture, operands, mode, offset, "copy", output_mode)
    assert (result.returncode, result.stderr) == (0, b""), (case, result)
    assert output == (capture + table if redirect == ">>" else table), (case, output)

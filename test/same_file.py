#!/usr/bin/env python3
# Has the built program read a capture in each way, with its output opened in each way. It has to
# refuse just when the two are one file, and never change the capture.
import itertools
import os
from pathlib import Path

from harness import check, in_empty_folder, run, table_of

OPTIONS = ["-b", "U-Boot", "-r", "login:"]
TWO_BOOTS = b"U-Boot\nlogin:\nU-Boot\nlogin:\n"
NAMES = ["night.log", "./night.log", "symbolic", "hard"]
OUTPUT_MODES = ["ab", "wb", "r+b"]  # These are the shell's >>, > and 1<>.

# The operands, and the mode and offset at which standard input has the capture open, if it does.
INPUTS = [([name], None, 0) for name in NAMES] + [
    (operands, mode, offset)
    for operands in [[], ["-"], ["/dev/stdin"]]
    for mode in ["rb", "r+b"]
    for offset in [0, 7]
]

CASES = list(itertools.product([b"", TWO_BOOTS], INPUTS, OUTPUT_MODES))

night = Path("night.log")


def run_with_output(output_name, case, options=()):
    """Returns the run's result, and what the output file held after it."""
    capture, (operands, input_mode, offset), output_mode = case
    with in_empty_folder():
        night.write_bytes(capture)
        os.symlink(night, "symbolic")
        os.link(night, "hard")
        Path("copy").write_bytes(capture)
        with (
            open(night if input_mode else os.devnull, input_mode or "rb") as stdin,
            open(output_name, output_mode) as stdout,
        ):
            stdin.seek(offset)
            before = night.read_bytes()  # The mode of > has emptied it by now.
            result = run(*OPTIONS, *options, *operands, stdin=stdin, stdout=stdout)

        assert night.read_bytes() == before, ("the capture was changed", case)
        return result, Path(output_name).read_bytes()


@check
def the_capture_is_refused_as_the_output_under_any_name():
    for case in CASES:
        _, (operands, _, _), _ = case
        follows = [[]] if operands in [[], ["-"]] else [[], ["--follow"]]
        for follow, name in itertools.product(follows, ["night.log", "symbolic", "hard"]):
            result, _ = run_with_output(name, case, follow)
            assert result.exit_code == 2, (case, follow, name, result)
            assert b"same file" in result.stderr, (case, follow, name, result)


@check
def a_copy_of_the_capture_gets_the_table_that_a_pipe_would():
    for case in CASES:
        capture, (operands, _, offset), output_mode = case

        # Opening /dev/stdin by name starts the file over.
        table = table_of(capture if operands == ["/dev/stdin"] else capture[offset:], OPTIONS)
        result, output = run_with_output("copy", case)
        assert (result.exit_code, result.stderr) == (0, b""), (case, result)
        assert output == (capture + table if output_mode == "ab" else table), (case, output)


@check
def a_table_is_not_appended_to_the_followed_file_and_read_as_more_boots():
    night.write_bytes(TWO_BOOTS)
    with open(night, "ab") as stdout:
        result = run(*OPTIONS, "-p", "Kernel panic", "--follow", night, stdout=stdout)
    assert result.exit_code == 2 and b"same file" in result.stderr, result
    assert night.read_bytes() == TWO_BOOTS


@check
def the_message_is_given_even_if_standard_error_is_the_capture_too():
    night.write_bytes(TWO_BOOTS)
    with open(night, "ab") as output:
        result = run("-b", "U-Boot", night, stdout=output, stderr=output)
    message = b'bootsplit: "night.log": it\'s the same file as standard output\n'
    assert (result.exit_code, night.read_bytes()) == (2, TWO_BOOTS + message), result

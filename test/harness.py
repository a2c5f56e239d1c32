# What the Python scripts here share: running the built program, $PROGRAM, and naming their checks.
import os
import subprocess
import tempfile
import time
from collections import namedtuple
from contextlib import contextmanager
from subprocess import DEVNULL, PIPE

PROGRAM = os.path.abspath(os.environ["PROGRAM"])
TIME_LIMIT = 20  # seconds

# A stream that wasn't a pipe is None. A run that ended by a signal has minus its number.
Result = namedtuple("Result", ["exit_code", "stdout", "stderr"])


class Tool(subprocess.Popen):
    """A run of the program, which is killed if it outlasts its `with` block."""

    def __init__(self, *arguments, stdin=DEVNULL, stdout=PIPE, stderr=PIPE):
        command = [PROGRAM, *arguments]
        super().__init__(command, stdin=stdin, stdout=stdout, stderr=stderr, bufsize=0)
        self.lines_read = b""

    def __exit__(self, *exception):
        self.kill()
        return super().__exit__(*exception)

    def read_line(self):
        """Waits for a line of the table, which is still a part of the result."""
        line = self.stdout.readline()
        self.lines_read += line
        return line

    def result(self, input=None):
        """Waits for the run to end."""
        rest, errors = self.communicate(input, timeout=TIME_LIMIT)
        return Result(self.returncode, None if rest is None else self.lines_read + rest, errors)


def run(*arguments, **streams):
    with Tool(*arguments, **streams) as tool:
        return tool.result()


def table_of(capture, options):
    """Returns what the program prints for a capture that's piped to it."""
    with Tool(*options, stdin=PIPE) as tool:
        result = tool.result(capture)
    assert result.exit_code == 0, result
    return result.stdout


def wait_until(condition):
    deadline = time.monotonic() + TIME_LIMIT
    while not condition():
        assert time.monotonic() < deadline, "it took too long"
        time.sleep(0.02)


@contextmanager
def in_empty_folder():
    before = os.getcwd()
    with tempfile.TemporaryDirectory(dir=before) as folder:
        os.chdir(folder)
        try:
            yield
        finally:
            os.chdir(before)


def check(function):
    """Runs the function at once, in a folder of its own."""
    with in_empty_folder():
        function()

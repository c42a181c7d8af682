#!/usr/bin/env python3
# Checks what real commands leave in their logs.
import os
import subprocess
import tempfile
from contextlib import contextmanager
from pathlib import Path

PROGRAM = os.environ["PROGRAM"]


# Runs a chart, which has to end with this exit code, and gives the folder that it ran in.
@contextmanager
def ran(chart, exit_code=0):
    with tempfile.TemporaryDirectory(dir=".") as folder:
        Path(folder, "chart").write_text(chart)
        run = subprocess.run(
            [PROGRAM, "run", "chart", "--out", "out"], cwd=folder, stdin=subprocess.DEVNULL,
            capture_output=True, text=True, timeout=60,
        )
        assert (run.returncode, run.stderr) == (exit_code, ""), (chart, run.stdout[-500:], run.stderr)
        yield Path(folder)


def words(folder, file):
    return (folder / file).read_text().split()


def writing_to_dev_stderr_keeps_the_log():
    line = (
        "echo one; echo two > /dev/stderr; echo three > /dev/stdout; "
        "echo four | tee /dev/stderr > /dev/null; echo five; test -e tried || { touch tried; false; }"
    )
    with ran(f"step push\n run {line}\n retry 1\nstep look\n run cp out/push.log seen\n") as folder:
        assert words(folder, "seen") == "one two three four five".split() * 2, words(folder, "seen")


writing_to_dev_stderr_keeps_the_log()

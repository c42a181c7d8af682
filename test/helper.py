#!/usr/bin/env python3
# Kills the helper process that watches a step. The step's work outlives that, so nothing may start
# the step again unless it's forced to.
import os
import subprocess
import tempfile
from pathlib import Path

PROGRAM = os.environ["PROGRAM"]


def call(folder, *arguments):
    return subprocess.run(
        [PROGRAM, *arguments], cwd=folder, stdin=subprocess.DEVNULL, capture_output=True, text=True,
        timeout=60,
    )


def a_try_whose_helper_is_killed_is_the_last():
    with tempfile.TemporaryDirectory(dir=".") as folder:
        Path(folder, "chart").write_text(
            "step pump\n run test -e tried || { touch tried; sleep 2 & kill -9 $PPID; wait; }\n"
            " retry 1\n"
        )
        ran = call(folder, "run", "chart", "--out", "out")
        assert ran.returncode == 1, ran.stdout
        refused = call(folder, "continue", "chart", "--out", "out")
        assert (refused.returncode, refused.stdout) == (2, "") and "--force" in refused.stderr


a_try_whose_helper_is_killed_is_the_last()

#!/usr/bin/env python3
# Kills the helper process that watches a step. The step's work outlives that, so nothing may start
# the step again unless it's forced to.
import itertools
import os
import subprocess
import tempfile
from concurrent.futures import ThreadPoolExecutor
from pathlib import Path

PROGRAM = os.environ["PROGRAM"]


def call(folder, *arguments):
    return subprocess.run(
        [PROGRAM, *arguments], cwd=folder, stdin=subprocess.DEVNULL, capture_output=True, text=True,
        timeout=60,
    )


def a_try_whose_helper_is_killed_is_the_last():
    with tempfile.TemporaryDirectory(dir=".") as folder:
        Path(folder, "chart").write_text(
            "step pump\n run test -e tried || { touch tried; sleep 2 & kill -9 $PPID; wait; }\n"
            " retry 1\n"
        )
        ran = call(folder, "run", "chart", "--out", "out")
        assert ran.returncode == 1, ran.stdout
        refused = call(folder, "continue", "chart", "--out", "out")
        assert (refused.returncode, refused.stdout) == (2, "") and "--force" in refused.stderr


# On a busy machine, this often comes before the helper has said that the command has started.
def so_is_one_that_kills_its_helper_at_once():
    with tempfile.TemporaryDirectory(dir=".") as folder:
        Path(folder, "chart").write_text("step pump\n run kill -9 $PPID; sleep 1\n retry 1\n")
        ran = call(folder, "run", "chart", "--out", "out")
        assert ran.returncode == 1 and "try 2" not in ran.stdout, ran.stdout
        assert call(folder, "continue", "chart", "--out", "out").returncode == 2, ran.stdout


# The work outlasts SIGTERM, and goes on until its folder is removed. $1 is the helper.
WORK = """
echo >> tries
trap 'kill -9 $1' TERM
touch ready
[ -e at-once ] && kill -9 $1
while [ -e ready ]; do sleep 0.1; done
"""

# The shell that the helper watches may be the work, or may die before it.
LINES = ["exec sh work $PPID", "sh work $PPID; true", "setsid sh work $PPID & wait"]

# When the helper is killed: at once, or as the step is being stopped for one of these reasons.
# Each has the step's timeout, what another branch runs, and the run's exit code.
WHEN_READY = "until [ -e ready ]; do sleep 0.05; done"
MOMENTS = {
    "at-once": ("1m", "sleep 50", 1),
    "timeout": ("2s", "sleep 50", 1),
    "sibling": ("1m", f"{WHEN_READY}; false", 1),
    "abort": ("1m", f"{WHEN_READY}; kill $(awk '/^PPid/ {{ print $2 }}' /proc/$PPID/status); sleep 50", 3),
}


def the_work_is_only_started_again_by_force(line, moment, retry, grace):
    case = (line, moment, retry, grace)
    timeout, other, exit_code = MOMENTS[moment]
    with tempfile.TemporaryDirectory(dir=".") as folder:
        Path(folder, moment).touch()
        Path(folder, "work").write_text(WORK)
        chart = (
            f"parallel\n branch\n  step pump\n   run {line}\n   timeout {timeout}\n   {retry}\n"
            f" branch\n  step other\n   run {other}\nfailure step undo\n run touch undone\n"
        )
        Path(folder, "chart").write_text(chart)
        ran = call(folder, "run", "chart", "--out", "out", "--grace", grace)
        assert Path(folder, "tries").read_text() == "\n", ("it ran twice", case)
        assert ran.returncode == exit_code, case
        assert Path(folder, "undone").exists() == (exit_code == 1), case

        Path(folder, "chart").write_text(chart.replace(line, "true").replace(other, "true"))
        again = ["continue", "chart", "--out", "out"]
        for options, code in [([], 2), (["--plan"], 0)]:
            told = call(folder, *again, *options)
            assert told.returncode == code and "`pump` got SIGKILL" in told.stderr, ("no reason", case)
        assert call(folder, *again, "--force").returncode == 0, case
        assert call(folder, "replay", "out/trace.jsonl").returncode == 0, case


with ThreadPoolExecutor(16) as pool:
    checks = [pool.submit(a_try_whose_helper_is_killed_is_the_last)] + [
        pool.submit(the_work_is_only_started_again_by_force, *case)
        for case in itertools.product(LINES, MOMENTS, ["", "retry 1"], ["30s", "2m"])
    ]
    checks += [pool.submit(so_is_one_that_kills_its_helper_at_once) for _ in range(100)]

problems = [repr(check.exception()) for check in checks if check.exception()]
assert not problems, "\n".join([f"{len(problems)} of {len(checks)} failed"] + problems)

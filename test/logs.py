#!/usr/bin/env python3
# Checks what real commands leave in their logs.
import itertools
import os
import resource
import subprocess
import tempfile
import time
from contextlib import contextmanager
from pathlib import Path

PROGRAM = os.environ["PROGRAM"]


# Runs a chart, which has to end with this exit code, and gives the folder that it ran in.
@contextmanager
def ran(chart, exit_code=0):
    with tempfile.TemporaryDirectory(dir=".") as folder:
        Path(folder, "chart").write_text(chart)
        run = subprocess.run(
            [PROGRAM, "run", "chart", "--out", "out"], cwd=folder, stdin=subprocess.DEVNULL,
            capture_output=True, text=True, timeout=60,
        )
        assert (run.returncode, run.stderr) == (exit_code, ""), (chart, run.stdout[-500:], run.stderr)
        yield Path(folder)


def words(folder, file):
    return (folder / file).read_text().split()


def writing_to_dev_stderr_keeps_the_log():
    line = (
        "echo one; echo two > /dev/stderr; echo three > /dev/stdout; "
        "echo four | tee /dev/stderr > /dev/null; echo five; test -e tried || { touch tried; false; }"
    )
    with ran(f"step push\n run {line}\n retry 1\nstep look\n run cp out/push.log seen\n") as folder:
        assert words(folder, "seen") == "one two three four five".split() * 2, words(folder, "seen")


WAYS = [
    "echo {}",
    "echo {} >&2",
    "echo {} > /dev/stdout",
    "echo {} >> /dev/stderr",
    "echo {} 1<> /dev/stderr",
    "echo {} > /dev/fd/2",
    "echo {} > /proc/$$/fd/1",
    "echo {} | tee /dev/stderr > /dev/null",
    "echo {} | dd of=/dev/stdout status=none",
    "echo {} > word; cp word /dev/stderr",
    "truncate -s 0 /dev/stdout 2> /dev/null; echo {}",
]
EVERY_PAIR = [way for pair in itertools.product(WAYS, WAYS) for way in pair]
PRINT = "; ".join(way.format(index) for index, way in enumerate(EVERY_PAIR))
PRINTED = [str(index) for index in range(len(EVERY_PAIR))]


# The command `a` prints in every way, after every other. `look` is the next command to start.
def every_kind_of_command_keeps_all_that_it_prints():
    look = "step look\n run cp out/a.log seen\n"
    for chart, exit_code, times in [
        (f"step a\n run {PRINT}\n{look}", 0, 1),
        (f"condition a\n run {PRINT}\nwait until a\nwait until a\n{look}", 0, 2),
        (f"step a\n run {PRINT}; false\n retry 2\nfailure {look}", 1, 3),
        (f"step a\n run {PRINT}; kill -9 $$\nfailure {look}", 1, 1),
        (f"step a\n run trap '{PRINT}; exit' TERM; sleep 60 & wait\n timeout 2s\nfailure {look}", 1, 1),
    ]:
        with ran(chart, exit_code) as folder:
            assert words(folder, "seen") == PRINTED * times, (chart[:12], chart[-60:])


# Whatever a step leaves running, the next finds all that it printed, and isn't kept waiting for it.
def a_log_is_complete_before_the_next_step_starts():
    for leftover, count in [("true", 30), ("sleep 20", 30), ("timeout 10 yes", 3)]:
        steps = "".join(
            f"step a{i}\n run {leftover} & echo $! > pid; seq 100000; echo end\n"
            f"step look{i}\n run grep -q end out/a{i}.log && {{ kill $(cat pid) || [ '{leftover}' = true ]; }}\n"
            for i in range(count)
        )
        with ran(steps):
            pass


def what_a_step_leaves_running_logs_on_after_the_runner_has_gone():
    line = "echo early; (until [ -e go ]; do sleep 0.05; done; echo late > /dev/stderr) &"
    with ran(f"step serve\n run {line}\n timeout 20s\n") as folder:
        (folder / "go").touch()
        deadline = time.monotonic() + 30
        while "late" not in words(folder, "out/serve.log") and time.monotonic() < deadline:
            time.sleep(0.02)
        assert words(folder, "out/serve.log") == ["early", "late"]


def a_continuation_adds_to_the_same_logs():
    chart = "step migrate\n run echo ok\nstep pack\n run echo bad; false\n"
    with ran(chart, 1) as folder:
        (folder / "chart").write_text(chart.replace("bad; false", "ok > /dev/stdout"))
        arguments = [PROGRAM, "continue", "chart", "--out", "out"]
        subprocess.run(arguments, cwd=folder, stdin=subprocess.DEVNULL, capture_output=True, check=True)
        assert (folder / "out/pack.log").read_text() == "bad\nok\n"
        assert (folder / "out/migrate.log").read_text() == "ok\n"


# Sets $runner, and $cat to the process that copies the first step's output.
FIND = (
    "runner=$(awk '/^PPid/ { print $2 }' /proc/$PPID/status); "
    "read copier _ < /proc/$runner/task/$runner/children; "
    "until [ -n \"$cat\" ]; do read cat _ < /proc/$copier/task/$copier/children; done"
)


def a_step_prints_on_through_any_trouble():
    for trouble, after in [
        ("kill -STOP $runner", "kill -CONT $runner"),
        ("kill -TERM $copier $cat", ":"),
        ("kill -KILL $cat; sleep 0.2", ":"),
    ]:
        with ran(f"step a\n run {FIND}; {trouble}; seq 100000; {after}\n") as folder:
            assert len(words(folder, "out/a.log")) == 100000, trouble


def the_next_step_waits_for_a_slow_copier():
    line = f"{FIND}; kill -STOP $cat; echo end; (sleep 0.5; kill -CONT $cat; sleep 2) &"
    with ran(f"step a\n run {line}\nstep look\n run grep -q end out/a.log\n"):
        pass


# The limit on a file's size stands in for a full disk.
def a_step_outlasts_a_log_that_cannot_grow():
    limit = resource.getrlimit(resource.RLIMIT_FSIZE)
    resource.setrlimit(resource.RLIMIT_FSIZE, (100_000, limit[1]))
    try:
        with ran("step a\n run seq 100000\n") as folder:
            assert (folder / "out/a.log").stat().st_size == 100_000
    finally:
        resource.setrlimit(resource.RLIMIT_FSIZE, limit)


problems = []
for check in [
    writing_to_dev_stderr_keeps_the_log,
    every_kind_of_command_keeps_all_that_it_prints,
    a_log_is_complete_before_the_next_step_starts,
    what_a_step_leaves_running_logs_on_after_the_runner_has_gone,
    a_continuation_adds_to_the_same_logs,
    a_step_prints_on_through_any_trouble,
    the_next_step_waits_for_a_slow_copier,
    a_step_outlasts_a_log_that_cannot_grow,
]:
    try:
        check()
    except AssertionError as error:
        problems.append(f"{check.__name__}: {error}")

assert not problems, "\n".join(problems)

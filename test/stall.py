#!/usr/bin/env python3
# Holds the runner up while its commands end. Each has to count by its own exit.
import fcntl
import itertools
import os
import signal
import subprocess
import time
from pathlib import Path

from harness import REPLAY, RUN, Folder, run_checks

TIMEOUT = 12


def branch(name, command, setting):
    return f" branch\n  step {name}\n   run {command}\n   {setting}\n"


# A command's helper ends with it. The runner's other children are shells that copy the logs.
def commands_have_ended(pid):
    children = Path(f"/proc/{pid}/task/{pid}/children").read_text().split()
    statuses = [Path(f"/proc/{child}/status").read_text() for child in children]
    return all("zombie" in status or status.startswith("Name:\tsh\n") for status in statuses)


# Runs branches whose `count` commands each begin with GATE. Those all end while the runner is held
# by SIGSTOP, and then `meanwhile` is called. Returns the exit code and the outcomes.
GATE = "echo >> ready; flock -s gate true"


def run_held(branches, count, meanwhile):
    with Folder(f"parallel\n{branches}") as folder, open(folder.path / "gate", "w") as gate:
        fcntl.flock(gate, fcntl.LOCK_EX)
        runner = folder.start(*RUN, stdin=subprocess.PIPE)
        folder.wait_until(lambda: len(folder.read("ready")) == count, "start of every command")
        runner.send_signal(signal.SIGSTOP)
        os.waitpid(runner.pid, os.WUNTRACED)
        fcntl.flock(gate, fcntl.LOCK_UN)
        folder.wait_until(lambda: commands_have_ended(runner.pid), "end of every command")
        meanwhile(runner)
        runner.send_signal(signal.SIGCONT)
        exit_code = runner.wait(60)
        folder.expect_exit(0, *REPLAY)
        return exit_code, sorted(folder.outcomes())


def outlast_the_timeout(_):
    time.sleep(TIMEOUT)


def fifty_steps_that_ended_in_time_succeed():
    branches = "".join(branch(f"s{i}", GATE, f"timeout {TIMEOUT}s") for i in range(50))
    got = run_held(branches, 50, outlast_the_timeout)
    assert got == (0, ["succeeded"] * 50), f"{got[1].count('succeeded')} of 50 succeeded"


def type_abort(runner):
    runner.stdin.write("abort\n")
    runner.stdin.flush()


def endless_wait(timeout):
    return f" branch\n  wait until s0 succeeded and not s0 succeeded\n   timeout {timeout}s\n"


# What's waiting when the runner wakes. Each has a setting for every step, the first step's exit
# code, another branch, what's done meanwhile, and the run's exit code.
TROUBLES = {
    "timeout": (f"timeout {TIMEOUT}s", 0, "", outlast_the_timeout, 0),
    "wait": ("", 0, endless_wait(TIMEOUT), outlast_the_timeout, 1),
    "signal": ("", 0, endless_wait(60), lambda runner: runner.terminate(), 3),
    "typed": ("", 0, endless_wait(60), type_abort, 3),
    "failure": ("", 1, "", lambda _: None, 1),
}


def each_counts_by_its_own_exit(count, trouble):
    setting, first_code, other, meanwhile, exit_code = TROUBLES[trouble]
    branches = branch("s0", f"{GATE}; exit {first_code}", setting)
    branches += "".join(branch(f"s{i}", f"{GATE}; sleep 0.2", setting) for i in range(1, count))
    got = run_held(branches + other, count, meanwhile)
    expected = ["failed"] * first_code + ["succeeded"] * (count - first_code)
    assert got == (exit_code, expected), (got[0], set(got[1]))


# The runner can also be held up by its own moves. It makes thousands here, with no launch.
def a_step_that_ends_while_the_runner_is_busy_succeeds():
    waits = " branch\n  wait until quick succeeded\n" * 6000
    chart = f"parallel\n{branch('quick', 'sleep 0.1', 'timeout 1s')}{waits}"
    with Folder(chart, patience=300) as folder:
        folder.expect_exit(0, *RUN)
        folder.expect_exit(0, *REPLAY)
        assert folder.outcomes() == ["succeeded"]


checks = [fifty_steps_that_ended_in_time_succeed, a_step_that_ends_while_the_runner_is_busy_succeeds]
for count, trouble in itertools.product([2, 33, 150], TROUBLES):
    checks.append((each_counts_by_its_own_exit, count, trouble))
run_checks(checks, at_once=4)

#!/usr/bin/env python3
# Holds the runner up while its commands end. Each has to count by its own exit.
import fcntl
import itertools
import json
import os
import signal
import subprocess
import tempfile
import time
from concurrent.futures import ThreadPoolExecutor
from pathlib import Path

PROGRAM = os.environ["PROGRAM"]
TIMEOUT = 12


def wait_until(condition):
    deadline = time.monotonic() + 60
    while not condition():
        assert time.monotonic() < deadline, "timed out"
        time.sleep(0.02)


def branch(name, command, setting):
    return f" branch\n  step {name}\n   run {command}\n   {setting}\n"


def outcomes(folder):
    subprocess.run([PROGRAM, "replay", "out/trace.jsonl"], cwd=folder, check=True, capture_output=True)
    events = map(json.loads, Path(folder, "out/trace.jsonl").read_text().splitlines()[1:])
    return sorted(event["outcome"] for event in events if event["event"] == "ended")


# A command's helper ends with it. The runner's other children are shells that copy the logs.
def commands_have_ended(pid):
    children = Path(f"/proc/{pid}/task/{pid}/children").read_text().split()
    statuses = [Path(f"/proc/{child}/status").read_text() for child in children]
    return all("zombie" in status or status.startswith("Name:\tsh\n") for status in statuses)


# Runs branches whose `count` commands each begin with GATE. Those all end while the runner is held
# by SIGSTOP, and then `meanwhile` is called. Returns the exit code and the outcomes.
GATE = "echo >> ready; flock -s gate true"


def run_held(branches, count, meanwhile):
    with tempfile.TemporaryDirectory(dir=".") as folder, open(f"{folder}/gate", "w") as gate:
        fcntl.flock(gate, fcntl.LOCK_EX)
        Path(folder, "ready").touch()
        Path(folder, "chart").write_text(f"parallel\n{branches}")
        with subprocess.Popen(
            [PROGRAM, "run", "chart", "--out", "out"], cwd=folder, stdin=subprocess.PIPE,
            stdout=subprocess.DEVNULL,
        ) as runner:
            try:
                wait_until(lambda: Path(folder, "ready").stat().st_size == count)
                runner.send_signal(signal.SIGSTOP)
                os.waitpid(runner.pid, os.WUNTRACED)
                fcntl.flock(gate, fcntl.LOCK_UN)
                wait_until(lambda: commands_have_ended(runner.pid))
                meanwhile(runner)
                runner.send_signal(signal.SIGCONT)
                return runner.wait(60), outcomes(folder)
            finally:
                runner.kill()


def outlast_the_timeout(_):
    time.sleep(TIMEOUT)


def fifty_steps_that_ended_in_time_succeed():
    branches = "".join(branch(f"s{i}", GATE, f"timeout {TIMEOUT}s") for i in range(50))
    got = run_held(branches, 50, outlast_the_timeout)
    assert got == (0, ["succeeded"] * 50), f"{got[1].count('succeeded')} of 50 succeeded"


def type_abort(runner):
    runner.stdin.write(b"abort\n")
    runner.stdin.flush()


def endless_wait(timeout):
    return f" branch\n  wait until s0 succeeded and not s0 succeeded\n   timeout {timeout}s\n"


# What's waiting when the runner wakes. Each has a setting for every step, the first step's exit
# code, another branch, what's done meanwhile, and the run's exit code.
TROUBLES = {
    "timeout": (f"timeout {TIMEOUT}s", 0, "", outlast_the_timeout, 0),
    "wait": ("", 0, endless_wait(TIMEOUT), outlast_the_timeout, 1),
    "signal": ("", 0, endless_wait(60), lambda runner: runner.terminate(), 3),
    "typed": ("", 0, endless_wait(60), type_abort, 3),
    "failure": ("", 1, "", lambda _: None, 1),
}


def each_counts_by_its_own_exit(count, trouble):
    setting, first_code, other, meanwhile, exit_code = TROUBLES[trouble]
    branches = branch("s0", f"{GATE}; exit {first_code}", setting)
    branches += "".join(branch(f"s{i}", f"{GATE}; sleep 0.2", setting) for i in range(1, count))
    got = run_held(branches + other, count, meanwhile)
    expected = ["failed"] * first_code + ["succeeded"] * (count - first_code)
    assert got == (exit_code, expected), (count, trouble, got[0], set(got[1]))


# The runner can also be held up by its own moves. It makes thousands here, with no launch.
def a_step_that_ends_while_the_runner_is_busy_succeeds():
    with tempfile.TemporaryDirectory(dir=".") as folder:
        waits = " branch\n  wait until quick succeeded\n" * 6000
        Path(folder, "chart").write_text(f"parallel\n{branch('quick', 'sleep 0.1', 'timeout 1s')}{waits}")
        arguments = [PROGRAM, "run", "chart", "--out", "out"]
        subprocess.run(arguments, cwd=folder, stdin=subprocess.DEVNULL, stdout=subprocess.DEVNULL)
        assert outcomes(folder) == ["succeeded"], "busy"


with ThreadPoolExecutor(4) as pool:
    checks = [
        pool.submit(fifty_steps_that_ended_in_time_succeed),
        pool.submit(a_step_that_ends_while_the_runner_is_busy_succeeds),
    ] + [
        pool.submit(each_counts_by_its_own_exit, count, trouble)
        for count, trouble in itertools.product([2, 33, 150], TROUBLES)
    ]

problems = [repr(check.exception()) for check in checks if check.exception()]
assert not problems, "\n".join([f"{len(problems)} of {len(checks)} failed"] + problems)

#!/usr/bin/env python3
# Holds the runner up while its commands end. Each has to count by its own exit.
import fcntl
import json
import os
import signal
import subprocess
import tempfile
import time
from pathlib import Path

PROGRAM = os.environ["PROGRAM"]
TIMEOUT = 6


def wait_until(condition):
    deadline = time.monotonic() + 60
    while not condition():
        assert time.monotonic() < deadline, "timed out"
        time.sleep(0.02)


def branch(name, command, setting):
    return f" branch\n  step {name}\n   run {command}\n   {setting}\n"


def outcomes(folder):
    subprocess.run([PROGRAM, "replay", "out/trace.jsonl"], cwd=folder, check=True, capture_output=True)
    events = map(json.loads, Path(folder, "out/trace.jsonl").read_text().splitlines()[1:])
    return sorted(event["outcome"] for event in events if event["event"] == "ended")


def children_have_ended(pid):
    children = Path(f"/proc/{pid}/task/{pid}/children").read_text().split()
    return all("zombie" in Path(f"/proc/{child}/status").read_text() for child in children)


# Runs branches whose `count` commands each begin with GATE. Those all end while the runner is held
# by SIGSTOP, and then `meanwhile` is called. Returns the exit code and the outcomes.
GATE = "echo >> ready; flock -s gate true"


def run_held(branches, count, meanwhile):
    with tempfile.TemporaryDirectory(dir=".") as folder, open(f"{folder}/gate", "w") as gate:
        fcntl.flock(gate, fcntl.LOCK_EX)
        Path(folder, "ready").touch()
        Path(folder, "chart").write_text(f"parallel\n{branches}")
        with subprocess.Popen(
            [PROGRAM, "run", "chart", "--out", "out"], cwd=folder, stdin=subprocess.PIPE,
            stdout=subprocess.DEVNULL,
        ) as runner:
            try:
                wait_until(lambda: Path(folder, "ready").stat().st_size == count)
                runner.send_signal(signal.SIGSTOP)
                os.waitpid(runner.pid, os.WUNTRACED)
                fcntl.flock(gate, fcntl.LOCK_UN)
                wait_until(lambda: children_have_ended(runner.pid))
                meanwhile(runner)
                runner.send_signal(signal.SIGCONT)
                return runner.wait(60), outcomes(folder)
            finally:
                runner.kill()


def outlast_the_timeout(_):
    time.sleep(TIMEOUT)


def fifty_steps_that_ended_in_time_succeed():
    branches = "".join(branch(f"s{i}", GATE, f"timeout {TIMEOUT}s") for i in range(50))
    got = run_held(branches, 50, outlast_the_timeout)
    assert got == (0, ["succeeded"] * 50), f"{got[1].count('succeeded')} of 50 succeeded"


fifty_steps_that_ended_in_time_succeed()

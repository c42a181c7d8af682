#!/usr/bin/env python3
# Continues runs that have real processes, with real locks.
import os
import signal
import subprocess
import time
from pathlib import Path

PROGRAM = os.environ["PROGRAM"]


def start(*arguments):
    return subprocess.Popen(
        [PROGRAM, *arguments], stdin=subprocess.DEVNULL, stdout=subprocess.DEVNULL,
        stderr=subprocess.PIPE, text=True,
    )


def expect_exit(code, *arguments):
    process = start(*arguments)
    _, errors = process.communicate(timeout=60)
    assert process.returncode == code, f"{arguments}: exit code {process.returncode}: {errors}"
    return errors


def wait_until(condition):
    deadline = time.monotonic() + 60
    while not condition():
        assert time.monotonic() < deadline, "timed out"
        time.sleep(0.01)


def lines_of(name):
    return Path(name).read_text().splitlines() if Path(name).exists() else []


# A process that an earlier step has left running doesn't keep the folder locked.
Path("pump.chart").write_text(
    "step pump\n run sleep 60 & echo $! > pump.pid\nstep check\n run test -e mended\n"
)
expect_exit(1, "run", "pump.chart", "--out", "pump")
Path("mended").touch()
try:
    expect_exit(0, "continue", "pump.chart", "--out", "pump")
finally:
    os.kill(int(Path("pump.pid").read_text()), signal.SIGTERM)

# Each time that the runner is killed, eight try to take its place. The step fails if it's active
# already, since it can't have its lock then.
Path("race.chart").write_text(
    "step migrate\n run echo >> migrated\n"
    "step work\n run flock -n work.lock sh -c 'echo >> worked; until [ -e go ]; do sleep 0.05; done'\n"
)
again = ["continue", "race.chart", "--out", "race", "--force"]
runners = [start("run", "race.chart", "--out", "race") for _ in range(8)]
try:
    for count in range(1, 11):
        wait_until(lambda: sum(runner.poll() == 2 for runner in runners) == 7)
        wait_until(lambda: len(lines_of("worked")) == count)
        [winner] = [runner for runner in runners if runner.poll() is None]
        if count == 10:
            break

        winner.kill()
        winner.wait()
        runners = [start(*again) for _ in range(8)]

    winner.send_signal(signal.SIGUSR1)
    wait_until(lambda: '"paused"' in lines_of("race/trace.jsonl")[-1])
    assert "still going" in expect_exit(2, *again)
    winner.send_signal(signal.SIGUSR2)
    Path("go").touch()
    assert winner.wait(timeout=60) == 0
finally:
    for runner in runners:
        runner.kill()

assert len(lines_of("migrated")) == 1 and len(lines_of("worked")) == 10
assert Path("race/trace.jsonl").read_text().count('"outcome":"lost"') == 9
expect_exit(0, "replay", "race/trace.jsonl")

# A runner of an earlier build takes no lock, but has its trace open.
Path("old.chart").write_text("step check\n run false\n")
expect_exit(1, "run", "old.chart", "--out", "old")
with open("old/trace.jsonl", "a"):
    assert "still going" in expect_exit(2, "continue", "old.chart", "--out", "old", "--force")

# A split of 1,000 branches, each of which is marked done but the first.
Path("wide.chart").write_text(
    "parallel\n" + "".join(f" branch\n  step s{i}\n   run test -e wide.ok\n" for i in range(1000))
)
expect_exit(1, "run", "wide.chart", "--out", "wide")
Path("wide.ok").touch()
earlier = lines_of("wide/trace.jsonl")
expect_exit(0, "continue", "wide.chart", "--out", "wide", *[f"--done=s{i}" for i in range(1, 1000)])
assert sum('"event":"started"' in line for line in lines_of("wide/trace.jsonl")[len(earlier):]) == 1
expect_exit(0, "replay", "wide/trace.jsonl")

#!/usr/bin/env python3
# Retries steps that have real processes.
import json
import os
import subprocess
from pathlib import Path

PROGRAM = os.environ["PROGRAM"]


def expect_exit(code, *arguments):
    ran = subprocess.run(
        [PROGRAM, *arguments], stdin=subprocess.DEVNULL, capture_output=True, text=True, timeout=60
    )
    assert ran.returncode == code, f"{arguments}: exit code {ran.returncode}: {ran.stdout[-2000:]}"
    return ran.stdout


# Runs a chart, and returns the outcomes of each step. Its trace has to replay.
def run(name, code, chart, *options):
    Path(f"{name}.chart").write_text(chart)
    expect_exit(code, "run", f"{name}.chart", "--out", name, *options)
    expect_exit(0, "replay", f"{name}/trace.jsonl")
    outcomes = {}
    for line in Path(f"{name}/trace.jsonl").read_text().splitlines():
        entry = json.loads(line)
        if entry.get("event") == "ended":
            outcomes.setdefault(entry["activation"]["name"], []).append(entry["outcome"])

    return outcomes


# By the commands' own clocks, the tries are as far apart as the chart says.
run("spaced", 0, "step push\n run date +%s%N >> times; test $(wc -l < times) -ge 3\n"
    " retry 2 after 400ms\n")
times = [int(line) for line in Path("times").read_text().split()]
assert len(times) == 3 and all(b - a >= 400_000_000 for a, b in zip(times, times[1:])), times

# A try is stopped though another branch never rests. The next can only have the lock once all that
# the last one started has ended.
for name, grace, trap in [("plain", "5s", ":"), ("deaf", "300ms", "trap '' TERM"), ("long", "2m", ":")]:
    outcomes = run(name, 0, f"""
parallel
  branch
    step hang
      run {trap}; flock -n lock sh -c 'if mkdir {name}.tried; then setsid sleep 100; fi'
      timeout 2s
      retry 1
  branch
    step spin
      run true
    select
      when not hang succeeded
        goto spin
      otherwise
""", "--grace", grace)
    assert outcomes["hang"] == ["timed_out", "succeeded"], (name, outcomes["hang"])

# Steps that end by themselves just as they time out are retried like any other, up to the limit.
branches = "".join(
    f" branch\n  step s{i}\n   run sleep 0.0{i}; false\n   timeout 30ms\n   retry 100\n"
    for i in range(1, 6)
)
outcomes = run("racing", 1, f"parallel\n{branches}")
assert max(len(tries) for tries in outcomes.values()) == 101, outcomes

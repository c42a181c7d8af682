#!/usr/bin/env python3
# Runs the built program, $PROGRAM, with real signals, pipes and a terminal.
import fcntl
import itertools
import json
import os
import pty
import signal
import subprocess
import time
from pathlib import Path

PROGRAM = os.environ["PROGRAM"]


def command(name, chart):
    Path(f"{name}.chart").write_text(chart)
    return [PROGRAM, "run", f"{name}.chart", "--out", name]


def events(name):
    trace = Path(name, "trace.jsonl")
    whole_lines = trace.read_text().split("\n")[1:-1] if trace.exists() else []
    return [json.loads(line) for line in whole_lines]


def wait_for(name, kind, count=1):
    deadline = time.monotonic() + 30
    while sum(event["event"] == kind for event in events(name)) < count:
        assert time.monotonic() < deadline, f"{name}: no {kind} in {events(name)[-5:]}"
        time.sleep(0.02)


def start_shell():
    pid, terminal = pty.fork()
    if pid == 0:
        os.execv("/bin/sh", ["sh", "-i"])
    return pid, terminal


def end_shell(pid, terminal):
    os.close(terminal)
    os.waitpid(pid, 0)


def abort_reaches_a_busy_loop():
    chart = "step spin\n run true\ngoto spin"
    with subprocess.Popen(command("spin", chart), stdin=subprocess.DEVNULL, stdout=subprocess.DEVNULL) as run:
        try:
            wait_for("spin", "ended", 20)
            run.send_signal(signal.SIGTERM)
            assert run.wait(30) == 3
        finally:
            run.kill()
    kinds = [event["event"] for event in events("spin")]
    assert kinds.count("started") == kinds.count("ended")


def stalled_reader_and_endless_input_delay_no_timeout():
    name = "n" * 200
    chart = f"step {name}\n run sleep 60\n timeout 2s"
    with subprocess.Popen(["yes"], stdout=subprocess.PIPE) as yes:
        arguments = command("stall", chart) + ["--watch", "1ms"]
        with subprocess.Popen(arguments, stdin=yes.stdout, stdout=subprocess.PIPE) as run:
            try:
                wait_for("stall", "finished")
                assert run.stdout.read().endswith(f"run failed: {name} timed out\n".encode())
                assert run.wait(30) == 1
            finally:
                run.kill()
                yes.kill()


def a_warning_that_nobody_reads_delays_no_timeout():
    reader, writer = os.pipe()
    filler = b"\n" * fcntl.fcntl(writer, fcntl.F_GETPIPE_SZ)
    os.write(writer, filler)
    Path("warn/long.log").mkdir(parents=True)
    arguments = command("warn", "step long\n run sleep 60\n timeout 1s")
    with subprocess.Popen(arguments, stdin=subprocess.DEVNULL, stdout=writer, stderr=writer) as run:
        os.close(writer)
        try:
            wait_for("warn", "finished")
            with open(reader) as output:
                assert "stepchart: the output of long isn't being logged" in output.read()
            assert run.wait(30) == 1
        finally:
            run.kill()


def keys_pause_resume_and_abort():
    pid, terminal = start_shell()
    try:
        line = " ".join(command("keys", "step long\n run sleep 60"))
        os.write(terminal, f"{line}\n".encode())
        for before, keys in [("started", b"\x1a"), ("paused", b"resume\n"), ("resumed", b"\x03")]:
            wait_for("keys", before)
            os.write(terminal, keys)
        wait_for("keys", "finished")
        assert events("keys")[-1]["verdict"] == "aborted"
    finally:
        end_shell(pid, terminal)


def typing_at_the_shell_does_not_suspend_a_background_run():
    pid, terminal = start_shell()
    try:
        line = " ".join(command("behind", "step long\n run sleep 60\n timeout 2s"))
        os.write(terminal, f"{line} & sleep 1\n".encode())
        wait_for("behind", "started")
        os.write(terminal, b"true\n")
        wait_for("behind", "finished")
    finally:
        end_shell(pid, terminal)


# Sends signals that are all pending at once, as they are when a script sends them in a row. Returns
# whether that leaves the run paused.
def is_paused_after(name, was_paused, signals):
    arguments = command(name, "step long\n run sleep 60")
    with subprocess.Popen(arguments, stdin=subprocess.DEVNULL, stdout=subprocess.DEVNULL) as run:
        try:
            wait_for(name, "started")
            if was_paused:
                run.send_signal(signal.SIGUSR1)
                wait_for(name, "paused")

            run.send_signal(signal.SIGSTOP)
            os.waitpid(run.pid, os.WUNTRACED)
            for number in [*signals, signal.SIGTERM, signal.SIGCONT]:
                run.send_signal(number)
            assert run.wait(30) == 3
        finally:
            run.kill()
    kinds = [event["event"] for event in events(name)]
    return kinds.count("paused") > kinds.count("resumed")


def a_pause_right_after_a_resume_holds():
    assert is_paused_after("nudge", True, [signal.SIGUSR2, signal.SIGUSR1])


def no_burst_of_signals_loses_a_pause():
    for was_paused, length in itertools.product([False, True], [1, 2, 3]):
        for burst in itertools.product([signal.SIGUSR1, signal.SIGUSR2], repeat=length):
            name = "-".join([str(was_paused)] + [number.name for number in burst])
            assert is_paused_after(name, was_paused, burst) == (signal.SIGUSR1 in burst), name


abort_reaches_a_busy_loop()
stalled_reader_and_endless_input_delay_no_timeout()
a_warning_that_nobody_reads_delays_no_timeout()
keys_pause_resume_and_abort()
typing_at_the_shell_does_not_suspend_a_background_run()
no_burst_of_signals_loses_a_pause()
a_pause_right_after_a_resume_holds()

#!/usr/bin/env python3
# Controls the built program by real keys and signals, and gives it pipes that are stalled or flooded.
import fcntl
import itertools
import os
import signal
import subprocess

from harness import RUN, Folder, Terminal, run_checks

PATIENCE = 30  # This has to be well below the minute that a step sleeps for.


def abort_reaches_a_busy_loop():
    with Folder("step spin\n run true\ngoto spin", PATIENCE) as folder:
        runner = folder.start(*RUN)
        folder.wait_for("ended", 20)
        runner.send_signal(signal.SIGTERM)
        assert runner.wait(PATIENCE) == 3
        assert len(folder.events("started")) == len(folder.events("ended"))


def stalled_reader_and_endless_input_delay_no_timeout():
    name = "n" * 200
    with Folder(f"step {name}\n run sleep 60\n timeout 2s", PATIENCE) as folder:
        yes = folder.enter_context(subprocess.Popen(["yes"], stdout=subprocess.PIPE))
        runner = folder.start(*RUN, "--watch", "1ms", stdin=yes.stdout, stdout=subprocess.PIPE)
        folder.wait_for("finished")
        assert runner.stdout.read().endswith(f"run failed: {name} timed out\n")
        assert runner.wait(PATIENCE) == 1


def a_warning_that_nobody_reads_delays_no_timeout():
    reader, writer = os.pipe()
    os.write(writer, b"\n" * fcntl.fcntl(writer, fcntl.F_GETPIPE_SZ))
    with Folder("step long\n run sleep 60\n timeout 1s", PATIENCE) as folder:
        (folder.path / "out/long.log").mkdir(parents=True)
        runner = folder.start(*RUN, stdout=writer, stderr=writer)
        os.close(writer)
        folder.wait_for("finished")
        with open(reader) as output:
            assert "stepchart: the output of long isn't being logged" in output.read()
        assert runner.wait(PATIENCE) == 1


def keys_pause_resume_and_abort():
    with Terminal(["/bin/sh"], "step long\n run sleep 60", PATIENCE) as shell:
        shell.type('"$PROGRAM" run chart --out out\n')
        for before, keys in [("started", "\x1a"), ("paused", "resume\n"), ("resumed", "\x03")]:
            shell.wait_for(before)
            shell.type(keys)
        shell.wait_for("finished")
        assert shell.events()[-1]["verdict"] == "aborted"


# Sends signals that are all pending at once, as they are when a script sends them in a row. Returns
# whether that leaves the run paused.
def is_paused_after(was_paused, signals):
    with Folder("step long\n run sleep 60", PATIENCE) as folder:
        runner = folder.start(*RUN)
        folder.wait_for("started")
        if was_paused:
            runner.send_signal(signal.SIGUSR1)
            folder.wait_for("paused")

        runner.send_signal(signal.SIGSTOP)
        os.waitpid(runner.pid, os.WUNTRACED)
        for number in [*signals, signal.SIGTERM, signal.SIGCONT]:
            runner.send_signal(number)
        assert runner.wait(PATIENCE) == 3
        return len(folder.events("paused")) > len(folder.events("resumed"))


def a_pause_right_after_a_resume_holds():
    assert is_paused_after(True, [signal.SIGUSR2, signal.SIGUSR1])


def no_burst_of_signals_loses_a_pause():
    for was_paused, length in itertools.product([False, True], [1, 2, 3]):
        for burst in itertools.product([signal.SIGUSR1, signal.SIGUSR2], repeat=length):
            assert is_paused_after(was_paused, burst) == (signal.SIGUSR1 in burst), (was_paused, burst)


run_checks([
    abort_reaches_a_busy_loop,
    stalled_reader_and_endless_input_delay_no_timeout,
    a_warning_that_nobody_reads_delays_no_timeout,
    keys_pause_resume_and_abort,
    no_burst_of_signals_loses_a_pause,
    a_pause_right_after_a_resume_holds,
])

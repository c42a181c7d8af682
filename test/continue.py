#!/usr/bin/env python3
# Continues runs that have real processes, with real locks.
import os
import signal
import subprocess

from harness import CONTINUE, REPLAY, RUN, Folder, run_checks


def what_a_step_left_running_does_not_keep_the_folder_locked():
    chart = "step pump\n run sleep 60 & echo $! > pump.pid\nstep check\n run test -e mended\n"
    with Folder(chart) as folder:
        folder.expect_exit(1, *RUN)
        folder.callback(os.kill, int(folder.read("pump.pid")), signal.SIGTERM)
        folder.write("mended")
        folder.expect_exit(0, *CONTINUE)


# Each time that the runner is killed, eight try to take its place. The step fails if it's active
# already, since it can't have its lock then.
def only_one_of_eight_runners_launches_anything():
    chart = (
        "step migrate\n run echo >> migrated\n"
        "step work\n run flock -n work.lock sh -c 'echo >> worked; until [ -e go ]; do sleep 0.05; done'\n"
    )
    again = [*CONTINUE, "--force"]
    with Folder(chart) as folder:
        for count in range(1, 11):
            arguments = RUN if count == 1 else again
            runners = [folder.start(*arguments, stderr=subprocess.DEVNULL) for _ in range(8)]
            folder.wait_until(lambda: sum(runner.poll() == 2 for runner in runners) == 7, "refusals")
            folder.wait_until(lambda: folder.read("worked") == "\n" * count, "work")
            [winner] = [runner for runner in runners if runner.poll() is None]
            if count < 10:
                winner.kill()
                winner.wait()

        winner.send_signal(signal.SIGUSR1)
        folder.wait_until(lambda: folder.events()[-1]["event"] == "paused", "pause")
        assert "still going" in folder.expect_exit(2, *again).stderr
        winner.send_signal(signal.SIGUSR2)
        folder.write("go")
        assert winner.wait(60) == 0

        assert folder.read("migrated") == "\n" and folder.read("worked") == "\n" * 10
        assert folder.outcomes().count("lost") == 9
        folder.expect_exit(0, *REPLAY)


# A runner of an earlier build takes no lock.
def a_run_is_still_going_while_its_trace_is_open():
    with Folder("step check\n run false\n") as folder:
        folder.expect_exit(1, *RUN)
        with open(folder.path / "out/trace.jsonl", "a"):
            assert "still going" in folder.expect_exit(2, *CONTINUE, "--force").stderr


def all_but_one_of_a_thousand_branches_are_marked_done():
    branches = "".join(f" branch\n  step s{i}\n   run test -e mended\n" for i in range(1000))
    with Folder(f"parallel\n{branches}") as folder:
        folder.expect_exit(1, *RUN)
        folder.write("mended")
        earlier_starts = len(folder.events("started"))
        folder.expect_exit(0, *CONTINUE, *[f"--done=s{i}" for i in range(1, 1000)])
        assert len(folder.events("started")) == earlier_starts + 1
        folder.expect_exit(0, *REPLAY)


run_checks([
    what_a_step_left_running_does_not_keep_the_folder_locked,
    only_one_of_eight_runners_launches_anything,
    a_run_is_still_going_while_its_trace_is_open,
    all_but_one_of_a_thousand_branches_are_marked_done,
])

#!/usr/bin/env python3
# Runs the built program, $PROGRAM, from an interactive bash, which takes the terminal away from it.
import itertools
import json
import os
import pty
import subprocess
import time
from concurrent.futures import ThreadPoolExecutor
from contextlib import contextmanager
from pathlib import Path

PROGRAM = os.environ["PROGRAM"]


# A terminal with an interactive bash, in a folder of its own.
class Session:
    def __init__(self, folder, terminal, shell):
        self.folder, self.terminal, self.shell = folder, terminal, shell

    def type(self, keys):
        os.write(self.terminal, keys.encode())

    def events(self):
        trace = self.folder / "out/trace.jsonl"
        whole_lines = trace.read_text().split("\n")[1:-1] if trace.exists() else []
        return [json.loads(line) for line in whole_lines]

    def wait_until(self, condition, what):
        deadline = time.monotonic() + 20
        while not condition():
            assert time.monotonic() < deadline, f"{self.folder}: no {what}"
            time.sleep(0.02)

    def wait_for(self, kind):
        self.wait_until(lambda: any(event["event"] == kind for event in self.events()), kind)

    def press_ctrl_z(self):
        self.type("\x1a")
        self.wait_for("paused")
        self.wait_until(lambda: os.tcgetpgrp(self.terminal) == self.shell, "prompt")

    def bring_back(self):
        job = int((self.folder / "job").read_text())
        self.type("fg\n")
        self.wait_until(lambda: os.tcgetpgrp(self.terminal) == job, "return to the foreground")

    # Types a line that the shell leaves unread for a while, as it does when it's busy.
    def type_ahead(self, line):
        self.type("touch busy; sleep 0.5\n")
        self.wait_until((self.folder / "busy").exists, "busy shell")
        self.type(f"{line}\n")


@contextmanager
def session(name, chart, script):
    folder = Path(name)
    folder.mkdir()
    (folder / "chart").write_text(chart)
    (folder / "go.sh").write_text(f"echo $$ > job\n{script}\n")
    terminal, device = pty.openpty()
    shell = subprocess.Popen(
        ["setsid", "--ctty", "bash", "--norc", "-i"], stdin=device, stdout=device, stderr=device,
        cwd=folder, env={**os.environ, "HISTFILE": "/dev/null"},
    )
    os.close(device)
    try:
        yield Session(folder, terminal, shell.pid)
    finally:
        os.close(terminal)
        shell.wait(30)


def ctrl_z_in_a_script_leaves_the_timeout_on():
    chart = "step heat\n run sleep 60\n timeout 2s\nfailure step undo\n run touch undone"
    with session("script", chart, '"$PROGRAM" run chart --out out; echo $? > code') as bash:
        bash.type("sh go.sh\n")
        bash.wait_for("started")
        bash.press_ctrl_z()
        bash.type_ahead("status")
        bash.wait_for("ended")
        assert bash.events()[-1]["outcome"] == "timed_out"
        assert not Path("script/undone").exists()

        bash.bring_back()
        bash.type("resume\n")
        bash.wait_until(lambda: Path("script/code").exists(), "exit code")
        bash.wait_until(lambda: Path("script/code").read_text() == "1\n", "exit code of 1")
        assert Path("script/undone").exists()


# What else is in the runner's job. Linux suspends a whole job if any of it uses the terminal.
SCRIPTS = {
    "alone": "exec RUNNER",
    "script": "RUNNER; echo $?",
    "piped": "RUNNER | cat",
    "reader": "RUNNER | { until [ -e busy ]; do sleep 0.1; done; head -n 1 < /dev/tty; cat; }",
}


# However the run comes to be in the background, and whatever uses the terminal then, its step is
# stopped on time. Back in the foreground, it takes requests.
def times_out_in_the_background(command, script, way, mode):
    force = "--force" if command == "continue" else ""
    runner = f'"$PROGRAM" {command} chart --out out --watch 500ms {force}'
    chart = "step heat\n run sleep 60\n timeout 3s\nfailure step undo\n run sleep 60"
    name = f"{command},{script},{way},{mode}"
    with session(name, chart, SCRIPTS[script].replace("RUNNER", runner)) as bash:
        if command == "continue":
            # Another thread's fork could keep the file open, and the run would seem to be going.
            header = {"chart_file": "chart", "chart": chart}
            (bash.folder / "header").write_text(f"{json.dumps(header)}\n")
            bash.type("mkdir out; cp header out/trace.jsonl; ")

        bash.type(f"stty {mode}; sh go.sh {'&' if way == 'ampersand' else ''}\n")
        bash.wait_for("started")
        if way != "ampersand":
            bash.press_ctrl_z()
        if way == "bg":
            bash.type("bg\n")

        bash.type_ahead("abort")  # This is the shell's, and the runner mustn't take it.
        bash.wait_for("ended")
        [ended] = [event for event in bash.events() if event["event"] == "ended"]
        assert ended["outcome"] == "timed_out" and ended["duration"] < 8, (bash.folder, ended)

        # The other reader may take one line.
        bash.bring_back()
        bash.type("status\nabort\nabort\n")
        bash.wait_for("finished")
        assert bash.events()[-1]["verdict"] == "aborted", bash.folder


# On a terminal, the program starts itself again.
def the_runner_keeps_its_name_arguments_and_descriptors():
    chart = "step look\n run cat /proc/$(cat job)/comm\n"
    script = """ln -s "$PROGRAM" named; exec ./named run /dev/fd/3 --out out --grace '1m 1s' 3< chart"""
    with session("same", chart, script) as bash:
        bash.type("sh go.sh\n")
        bash.wait_for("finished")
        assert Path("same/out/look.log").read_text() == "named\n"


with ThreadPoolExecutor(20) as pool:
    checks = [
        pool.submit(ctrl_z_in_a_script_leaves_the_timeout_on),
        pool.submit(the_runner_keeps_its_name_arguments_and_descriptors),
    ] + [
        pool.submit(times_out_in_the_background, command, script, way, mode)
        for command, script, way, mode in itertools.product(
            ["run", "continue"], SCRIPTS, ["ampersand", "ctrl-z", "bg"], ["tostop", "-tostop"]
        )
        if script != "alone" or way == "ampersand"  # Alone, it keeps the terminal after Ctrl-Z.
    ]

problems = [repr(check.exception()) for check in checks if check.exception()]
assert not problems, "\n".join([f"{len(problems)} of {len(checks)} failed"] + problems)

#!/usr/bin/env python3
# Runs the built program, $PROGRAM, from an interactive bash, which takes the terminal away from it.
import json
import os
import pty
import subprocess
import time
from contextlib import contextmanager
from pathlib import Path

PROGRAM = os.environ["PROGRAM"]
CTRL_Z = "\x1a"


# A terminal with an interactive bash, in a folder of its own.
class Session:
    def __init__(self, folder, terminal):
        self.folder, self.terminal = folder, terminal

    def type(self, keys):
        os.write(self.terminal, keys.encode())

    def events(self):
        trace = self.folder / "out/trace.jsonl"
        whole_lines = trace.read_text().split("\n")[1:-1] if trace.exists() else []
        return [json.loads(line) for line in whole_lines]

    def wait_until(self, condition, what):
        deadline = time.monotonic() + 20
        while not condition():
            assert time.monotonic() < deadline, f"{self.folder}: no {what}"
            time.sleep(0.02)

    def wait_for(self, kind):
        self.wait_until(lambda: any(event["event"] == kind for event in self.events()), kind)

    # Types a line that the shell leaves unread for a while, as it does when it's busy.
    def type_ahead(self, line):
        self.type("touch busy; sleep 0.5; rm busy\n")
        self.wait_until((self.folder / "busy").exists, "prompt")
        self.type(f"{line}\n")


@contextmanager
def session(name, files):
    folder = Path(name)
    folder.mkdir()
    for file, text in files.items():
        (folder / file).write_text(f"{text}\n")
    terminal, device = pty.openpty()
    shell = subprocess.Popen(
        ["setsid", "--ctty", "bash", "--norc", "-i"], stdin=device, stdout=device, stderr=device,
        cwd=folder, env={**os.environ, "HISTFILE": "/dev/null"},
    )
    os.close(device)
    try:
        yield Session(folder, terminal)
    finally:
        os.close(terminal)
        shell.wait(30)


def ctrl_z_in_a_script_leaves_the_timeout_on():
    files = {
        "chart": "step heat\n run sleep 60\n timeout 2s\nfailure step undo\n run touch undone",
        "go.sh": '"$PROGRAM" run chart --out out\necho $? > code',
    }
    with session("script", files) as bash:
        bash.type("sh go.sh\n")
        bash.wait_for("started")
        bash.type(CTRL_Z)
        bash.wait_for("paused")
        bash.type_ahead("status")
        bash.wait_for("ended")
        assert bash.events()[-1]["outcome"] == "timed_out"
        assert not Path("script/undone").exists()

        bash.type("fg\n")
        time.sleep(0.5)
        bash.type("resume\n")
        bash.wait_until(lambda: Path("script/code").exists(), "exit code")
        bash.wait_until(lambda: Path("script/code").read_text() == "1\n", "exit code of 1")
        assert Path("script/undone").exists()


ctrl_z_in_a_script_leaves_the_timeout_on()

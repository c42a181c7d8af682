# What the Python scripts here share. It has no #! line, so that it isn't run as one of them.
import json
import os
import pty
import subprocess
import tempfile
import time
from concurrent.futures import ThreadPoolExecutor
from contextlib import ExitStack
from pathlib import Path
from traceback import format_exception

PROGRAM = os.environ["PROGRAM"]

RUN = ["run", "chart", "--out", "out"]
CONTINUE = ["continue", "chart", "--out", "out"]
REPLAY = ["replay", "out/trace.jsonl"]


# A new folder for the built program to run in, which has this text in a file named chart. A wait
# fails after `patience` seconds. Leaving its `with` block kills what it started, and removes it.
class Folder(ExitStack):
    def __init__(self, chart, patience=60):
        super().__init__()
        temporary = tempfile.TemporaryDirectory(dir=".", ignore_cleanup_errors=True)
        self.path = Path(self.enter_context(temporary))
        self.patience = patience
        self.write("chart", chart)

    def write(self, name, text=""):
        (self.path / name).write_text(text)

    def has(self, name):
        return (self.path / name).exists()

    # A file that's missing is taken as empty, since a command may not have made it yet.
    def read(self, name):
        return (self.path / name).read_text() if self.has(name) else ""

    def start(self, *arguments, stdin=subprocess.DEVNULL, stdout=subprocess.DEVNULL, stderr=None):
        process = subprocess.Popen(
            [PROGRAM, *arguments], cwd=self.path, stdin=stdin, stdout=stdout, stderr=stderr, text=True
        )
        self.enter_context(process)
        self.callback(process.kill)
        return process

    # Runs the program, which has to end with this exit code. The result has what it printed.
    def expect_exit(self, code, *arguments):
        process = self.start(*arguments, stdout=subprocess.PIPE, stderr=subprocess.PIPE)
        output, errors = process.communicate(timeout=self.patience)
        assert process.returncode == code, (
            f"{arguments[:6]}: exit code {process.returncode}: {output[-1000:]}{errors[-1000:]}"
        )
        return subprocess.CompletedProcess(arguments, code, output, errors)

    # The events that are in the trace so far, or just those of one kind.
    def events(self, kind=None):
        events = map(json.loads, self.read("out/trace.jsonl").split("\n")[1:-1])
        return [event for event in events if kind in (None, event["event"])]

    # The outcomes that are in the trace so far, or just those of one command.
    def outcomes(self, name=None):
        ends = self.events("ended")
        return [end["outcome"] for end in ends if name in (None, end["activation"]["name"])]

    def wait_until(self, condition, what):
        deadline = time.monotonic() + self.patience
        while not condition():
            assert time.monotonic() < deadline, f"no {what}, after {self.events()[-3:]}"
            time.sleep(0.02)

    def wait_for(self, kind, count=1):
        self.wait_until(lambda: len(self.events(kind)) >= count, f"`{kind}` event")


# A folder with an interactive shell in it, on a terminal of its own.
class Terminal(Folder):
    def __init__(self, shell, chart, patience):
        super().__init__(chart, patience)
        self.terminal, device = pty.openpty()
        self.shell = subprocess.Popen(
            ["setsid", "--ctty", *shell, "-i"], stdin=device, stdout=device, stderr=device,
            cwd=self.path, env={**os.environ, "HISTFILE": "/dev/null"},
        )
        os.close(device)
        self.callback(self.shell.wait, 30)
        self.callback(os.close, self.terminal)

    def type(self, keys):
        os.write(self.terminal, keys.encode())


# Runs every check, and then fails with the problems of all of them. A check is a function, or a
# tuple of a function and its arguments.
def run_checks(checks, at_once=1):
    calls = [check if isinstance(check, tuple) else (check,) for check in checks]
    with ThreadPoolExecutor(at_once) as pool:
        results = [pool.submit(*call) for call in calls]

    problems = [
        f"{function.__name__}{tuple(arguments)}\n{''.join(format_exception(result.exception()))}"
        for (function, *arguments), result in zip(calls, results)
        if result.exception()
    ]
    assert not problems, "\n".join([f"{len(problems)} of {len(calls)} failed"] + problems)

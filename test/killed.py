#!/usr/bin/env python3
# However a condition's program is run, and whichever signal kills it, no branch is taken, even with
# `allow any`. If it gives an answer, one is.
import os
import resource
import signal
import subprocess
import tempfile
from pathlib import Path

PROGRAM = os.environ["PROGRAM"]

HARMLESS = {
    signal.SIGCHLD, signal.SIGCONT, signal.SIGURG, signal.SIGWINCH,
    signal.SIGSTOP, signal.SIGTSTP, signal.SIGTTIN, signal.SIGTTOU,
}
COMMANDS = ["sh sensor", "exec sh sensor", "true | sh sensor", "sh sensor && true"]


# Returns the runner's exit code, and the steps that ran.
def run(command, sensor, setting=""):
    with tempfile.TemporaryDirectory(dir=".") as name:
        folder = Path(name)
        (folder / "sensor").write_text(sensor)
        (folder / "chart").write_text(
            "select\n when hot\n  step cool\n   run touch cool.ran\n"
            " otherwise\n  step heat\n   run touch heat.ran\n"
            f"condition hot\n run {command}\n {setting}\n"
            "failure step undo\n run touch undo.ran\n"
        )
        options = dict(cwd=folder, stdin=subprocess.DEVNULL, stdout=subprocess.DEVNULL, timeout=30)
        code = subprocess.run([PROGRAM, "run", "chart", "--out", "out"], **options).returncode
        subprocess.run([PROGRAM, "replay", "out/trace.jsonl"], check=True, **options)
        return code, [file.stem for file in folder.glob("*.ran")]


resource.setrlimit(resource.RLIMIT_CORE, (0, 0))
for command in COMMANDS:
    for number in signal.valid_signals() - HARMLESS:
        for setting in ["", "allow any"]:
            got = run(command, f"kill -{int(number)} $$", setting)
            assert got == (1, ["undo"]), f"`{command}` {setting}, signal {int(number)}: {got}"

    assert run(command, "exit 0") == (0, ["cool"])
    assert run(command, "exit 1") == (0, ["heat"])
    for code in [2, 125, 128, 193, 255]:
        assert run(command, f"exit {code}") == (1, ["undo"]), f"`{command}`, exit code {code}"
        assert run(command, f"exit {code}", "allow any") == (0, ["heat"]), f"`{command}`, {code}"

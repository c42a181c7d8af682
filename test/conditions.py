#!/usr/bin/env python3
# However a condition's program is run, and whichever signal kills it, no branch is taken, even with
# `allow any`. If it gives an answer, one is.
import resource
import signal

from harness import REPLAY, RUN, Folder, run_checks

HARMLESS = {
    signal.SIGCHLD, signal.SIGCONT, signal.SIGURG, signal.SIGWINCH,
    signal.SIGSTOP, signal.SIGTSTP, signal.SIGTTIN, signal.SIGTTOU,
}
COMMANDS = ["sh sensor", "exec sh sensor", "true | sh sensor", "sh sensor && true"]


def only_this_step_runs(step, command, sensor, setting):
    chart = (
        "select\n when hot\n  step cool\n   run touch cool.ran\n"
        " otherwise\n  step heat\n   run touch heat.ran\n"
        f"condition hot\n run {command}\n {setting}\n"
        "failure step undo\n run touch undo.ran\n"
    )
    with Folder(chart, patience=30) as folder:
        folder.write("sensor", sensor)
        folder.expect_exit(1 if step == "undo" else 0, *RUN)
        folder.expect_exit(0, *REPLAY)
        assert [file.stem for file in folder.path.glob("*.ran")] == [step]


# Each has what the sensor does, the condition's setting, and the step that has to follow.
CASES = [("exit 0", "", "cool"), ("exit 1", "", "heat")]
for number in signal.valid_signals() - HARMLESS:
    CASES += [(f"kill -{int(number)} $$", setting, "undo") for setting in ["", "allow any"]]
for code in [2, 125, 128, 193, 255]:
    CASES += [(f"exit {code}", "", "undo"), (f"exit {code}", "allow any", "heat")]

resource.setrlimit(resource.RLIMIT_CORE, (0, 0))
run_checks(
    (only_this_step_runs, step, command, sensor, setting)
    for command in COMMANDS
    for sensor, setting, step in CASES
)

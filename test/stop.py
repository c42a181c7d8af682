#!/usr/bin/env python3
# However a `run` line starts a script, stopping it sends the script one SIGTERM, lets it finish its
# cleanup, and runs no more of the line. The failure step comes after that.
# The argument is how many seconds a cleanup takes. slow/grace.sh passes over a minute.
import sys

from harness import RUN, Folder, run_checks

CLEANUP = int(sys.argv[1]) if sys.argv[1:] else 1

WORK = "sh -c 'touch ready; exec sleep 300'"
TRAP = f"trap 'echo term >> log; sleep {CLEANUP} && echo cooled >> log; exit 0' TERM"
SCRIPTS = {
    "cool-down": f"{TRAP}\n{WORK} & wait",
    "foreground": f"{TRAP}\n{WORK}",
    "outer": "sh cool-down\necho next >> log",
    "stubborn": f"trap '' TERM\necho $$ > pid\n{WORK}",
    "next": "echo next >> log",
    # It waits for the first of many processes that have left its group, and that get their signals
    # one by one. So the others give it time to go on, if it's able to.
    "scatter": (
        "setsid sleep 300 & first=$!\n"
        "for i in $(seq 200); do setsid sleep 300 & done\n"
        "sleep 0.5; touch ready; wait $first; echo next >> log"
    ),
}

# The shell ends at the SIGTERM in these.
PLAIN_LINES = [
    "sh cool-down",
    "sh cool-down; true",
    "sh cool-down; sh next",
    "sh cool-down && sh next",
    "sh cool-down || sh next",
    "sh foreground; sh next",
    "sh cool-down & wait; sh next",
    "sh cool-down & sleep 300; sh next",
    "sh cool-down & while true; do /bin/true; done",
    "sh cool-down | cat; sh next",
    "(sh cool-down; sh next); sh next",
    'sh next "$(sh cool-down)"',
    "while true; do sh cool-down; sh next; done",
    "set -e; sh outer; sh next",
    "exec sh outer",
    "sh cool-down & kill -STOP $$; sh next",
]

# In these, what the shell has become takes the SIGTERM itself, and then exits with 0.
HANDLING_LINES = [
    "exec sh cool-down",
    "exec sh foreground",
    ". ./cool-down; sh next",
    "trap 'wait; exit 0' TERM; sh cool-down & wait; sh next",
    "exec python3 sigwait.py",
]

SCATTERING_LINES = [". ./scatter", "(. ./scatter); true", "sh scatter | cat", "exec bash scatter"]

# While it's in sigwait, /proc doesn't show that a program handles SIGTERM.
SIGWAIT = """
import signal, subprocess
child = subprocess.Popen(["sh", "-c", "sleep 0.5; exec sh cool-down"])
signal.pthread_sigmask(signal.SIG_BLOCK, [signal.SIGTERM])
signal.sigwait([signal.SIGTERM])
child.wait()
"""


# Stops the line once it's at work. Returns the log, the line's exit, and how long it took to stop.
def stop(line, grace):
    chart = (
        f"parallel\n branch\n  step heat\n   run {line}\n"
        " branch\n  step break\n   run until [ -e ready ]; do sleep 0.05; done; false\n"
        "failure step undo\n"
        ' run [ -e pid ] && kill -0 "$(cat pid)" && echo alive >> log; echo undo >> log\n'
    )
    with Folder(chart, patience=200) as folder:
        for name, text in {**SCRIPTS, "sigwait.py": SIGWAIT}.items():
            folder.write(name, f"{text}\n")
        folder.expect_exit(1, *RUN, "--grace", grace)
        [stopping] = folder.events("stopping")
        [ended] = [end for end in folder.events("ended") if end["outcome"] == "stopped"]
        return folder.read("log").split(), ended["exit"], ended["elapsed"] - stopping["elapsed"]


def cleans_up(line, grace, expected_exit):
    log, exit, seconds = stop(line, grace)
    assert (log, exit) == (["term", "cooled", "undo"], expected_exit), (log, exit)
    assert CLEANUP <= seconds < CLEANUP + 20, seconds


def goes_no_further(line, grace):
    log, exit, _ = stop(line, grace)
    assert (log, exit) == (["undo"], {"signal": 15}), (log, exit)


def is_killed(line, expected_exit):
    log, exit, seconds = stop(line, f"{CLEANUP}s")
    assert (log, exit) == (["undo"], expected_exit), (log, exit)
    assert CLEANUP <= seconds < CLEANUP + 20, seconds


checks = [
    (is_killed, "sh stubborn; sh next", {"signal": 15}),
    (is_killed, "exec sh stubborn", {"signal": 9}),
]
for grace in [grace for grace in [50, 120] if grace > CLEANUP]:
    for lines, exit in [(PLAIN_LINES, {"signal": 15}), (HANDLING_LINES, {"code": 0})]:
        checks += [(cleans_up, line, f"{grace}s", exit) for line in lines]
    checks += [(goes_no_further, line, f"{grace}s") for line in SCATTERING_LINES]
run_checks(checks, at_once=100)

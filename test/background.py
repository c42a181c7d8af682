#!/usr/bin/env python3
# Runs the built program, $PROGRAM, from an interactive shell, which takes the terminal away from it.
import itertools
import json
import os

from harness import Terminal, run_checks


# A terminal with bash, where `sh go.sh` runs this script.
class Bash(Terminal):
    def __init__(self, chart, script):
        super().__init__(["bash", "--norc"], chart, patience=20)
        self.write("go.sh", f"echo $$ > job\n{script}\n")

    def press_ctrl_z(self):
        self.type("\x1a")
        self.wait_for("paused")
        self.wait_until(lambda: os.tcgetpgrp(self.terminal) == self.shell.pid, "prompt")

    def bring_back(self):
        job = int(self.read("job"))
        self.type("fg\n")
        self.wait_until(lambda: os.tcgetpgrp(self.terminal) == job, "return to the foreground")

    # Types a line that the shell leaves unread for a while, as it does when it's busy.
    def type_ahead(self, line):
        self.type("touch busy; sleep 0.5\n")
        self.wait_until(lambda: self.has("busy"), "busy shell")
        self.type(f"{line}\n")


def typing_at_the_shell_does_not_suspend_a_background_run():
    with Terminal(["/bin/sh"], "step long\n run sleep 60\n timeout 2s", patience=30) as shell:
        shell.type('"$PROGRAM" run chart --out out & sleep 1\n')
        shell.wait_for("started")
        shell.type("true\n")
        shell.wait_for("finished")


def ctrl_z_in_a_script_leaves_the_timeout_on():
    chart = "step heat\n run sleep 60\n timeout 2s\nfailure step undo\n run touch undone"
    with Bash(chart, '"$PROGRAM" run chart --out out; echo $? > code') as bash:
        bash.type("sh go.sh\n")
        bash.wait_for("started")
        bash.press_ctrl_z()
        bash.type_ahead("status")
        bash.wait_for("ended")
        assert bash.events()[-1]["outcome"] == "timed_out"
        assert not bash.has("undone")

        bash.bring_back()
        bash.type("resume\n")
        bash.wait_until(lambda: bash.read("code") == "1\n", "exit code of 1")
        assert bash.has("undone")


# What else is in the runner's job. Linux suspends a whole job if any of it uses the terminal.
SCRIPTS = {
    "alone": "exec RUNNER",
    "script": "RUNNER; echo $?",
    "piped": "RUNNER | cat",
    "reader": "RUNNER | { until [ -e busy ]; do sleep 0.1; done; head -n 1 < /dev/tty; cat; }",
}


# However the run comes to be in the background, and whatever uses the terminal then, its step is
# stopped on time. Back in the foreground, it takes requests.
def times_out_in_the_background(command, script, way, mode):
    force = "--force" if command == "continue" else ""
    runner = f'"$PROGRAM" {command} chart --out out --watch 500ms {force}'
    chart = "step heat\n run sleep 60\n timeout 3s\nfailure step undo\n run sleep 60"
    with Bash(chart, SCRIPTS[script].replace("RUNNER", runner)) as bash:
        if command == "continue":
            # Another thread's fork could keep the file open, and the run would seem to be going.
            header = {"chart_file": "chart", "chart": chart}
            bash.write("header", f"{json.dumps(header)}\n")
            bash.type("mkdir out; cp header out/trace.jsonl; ")

        bash.type(f"stty {mode}; sh go.sh {'&' if way == 'ampersand' else ''}\n")
        bash.wait_for("started")
        if way != "ampersand":
            bash.press_ctrl_z()
        if way == "bg":
            bash.type("bg\n")

        bash.type_ahead("abort")  # This is the shell's, and the runner mustn't take it.
        bash.wait_for("ended")
        [ended] = bash.events("ended")
        assert ended["outcome"] == "timed_out" and ended["duration"] < 8, ended

        # The other reader may take one line.
        bash.bring_back()
        bash.type("status\nabort\nabort\n")
        bash.wait_for("finished")
        assert bash.events()[-1]["verdict"] == "aborted"


# On a terminal, the program starts itself again.
def the_runner_keeps_its_name_arguments_and_descriptors():
    chart = "step look\n run cat /proc/$(cat job)/comm\n"
    script = """ln -s "$PROGRAM" named; exec ./named run /dev/fd/3 --out out --grace '1m 1s' 3< chart"""
    with Bash(chart, script) as bash:
        bash.type("sh go.sh\n")
        bash.wait_for("finished")
        assert bash.read("out/look.log") == "named\n"


checks = [
    typing_at_the_shell_does_not_suspend_a_background_run,
    ctrl_z_in_a_script_leaves_the_timeout_on,
    the_runner_keeps_its_name_arguments_and_descriptors,
] + [
    (times_out_in_the_background, command, script, way, mode)
    for command, script, way, mode in itertools.product(
        ["run", "continue"], SCRIPTS, ["ampersand", "ctrl-z", "bg"], ["tostop", "-tostop"]
    )
    if script != "alone" or way == "ampersand"  # Alone, it keeps the terminal after Ctrl-Z.
]
run_checks(checks, at_once=20)

#!/usr/bin/env python3
# Kills the helper process that watches a step. The step's work outlives that, so nothing may start
# the step again unless it's forced to.
import itertools

from harness import CONTINUE, REPLAY, RUN, Folder, run_checks


def a_try_whose_helper_is_killed_is_the_last():
    line = "test -e tried || { touch tried; sleep 2 & kill -9 $PPID; wait; }"
    with Folder(f"step pump\n run {line}\n retry 1\n") as folder:
        folder.expect_exit(1, *RUN)
        refused = folder.expect_exit(2, *CONTINUE)
        assert refused.stdout == "" and "--force" in refused.stderr


# On a busy machine, this often comes before the helper has said that the command has started.
def so_is_one_that_kills_its_helper_at_once():
    with Folder("step pump\n run kill -9 $PPID; sleep 1\n retry 1\n") as folder:
        ran = folder.expect_exit(1, *RUN)
        assert "try 2" not in ran.stdout, ran.stdout
        folder.expect_exit(2, *CONTINUE)


# The work outlasts SIGTERM, and goes on until its folder is removed. $1 is the helper.
WORK = """
echo >> tries
trap 'kill -9 $1' TERM
touch ready
[ -e at-once ] && kill -9 $1
while [ -e ready ]; do sleep 0.1; done
"""

# The shell that the helper watches may be the work, or may die before it.
LINES = ["exec sh work $PPID", "sh work $PPID; true", "setsid sh work $PPID & wait"]

# When the helper is killed: at once, or as the step is being stopped for one of these reasons.
# Each has the step's timeout, what another branch runs, and the run's exit code.
WHEN_READY = "until [ -e ready ]; do sleep 0.05; done"
MOMENTS = {
    "at-once": ("1m", "sleep 50", 1),
    "timeout": ("2s", "sleep 50", 1),
    "sibling": ("1m", f"{WHEN_READY}; false", 1),
    "abort": ("1m", f"{WHEN_READY}; kill $(awk '/^PPid/ {{ print $2 }}' /proc/$PPID/status); sleep 50", 3),
}


def the_work_is_only_started_again_by_force(line, moment, retry, grace):
    timeout, other, exit_code = MOMENTS[moment]
    chart = (
        f"parallel\n branch\n  step pump\n   run {line}\n   timeout {timeout}\n   {retry}\n"
        f" branch\n  step other\n   run {other}\nfailure step undo\n run touch undone\n"
    )
    with Folder(chart) as folder:
        folder.write(moment)
        folder.write("work", WORK)
        folder.expect_exit(exit_code, *RUN, "--grace", grace)
        assert folder.read("tries") == "\n", "it has to run just once"
        assert folder.has("undone") == (exit_code == 1)

        folder.write("chart", chart.replace(line, "true").replace(other, "true"))
        for options, code in [([], 2), (["--plan"], 0)]:
            assert "`pump` got SIGKILL" in folder.expect_exit(code, *CONTINUE, *options).stderr
        folder.expect_exit(0, *CONTINUE, "--force")
        folder.expect_exit(0, *REPLAY)


checks = [a_try_whose_helper_is_killed_is_the_last]
for case in itertools.product(LINES, MOMENTS, ["", "retry 1"], ["30s", "2m"]):
    checks.append((the_work_is_only_started_again_by_force, *case))
checks += [so_is_one_that_kills_its_helper_at_once] * 100
run_checks(checks, at_once=16)

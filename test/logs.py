#!/usr/bin/env python3
# Checks what real commands leave in their logs.
import itertools
import resource

from harness import CONTINUE, RUN, Folder, run_checks


def run_with_no_warning(folder, exit_code=0):
    warnings = folder.expect_exit(exit_code, *RUN).stderr
    assert warnings == "", warnings


def writing_to_dev_stderr_keeps_the_log():
    line = (
        "echo one; echo two > /dev/stderr; echo three > /dev/stdout; "
        "echo four | tee /dev/stderr > /dev/null; echo five; test -e tried || { touch tried; false; }"
    )
    with Folder(f"step push\n run {line}\n retry 1\nstep look\n run cp out/push.log seen\n") as folder:
        run_with_no_warning(folder)
        assert folder.read("seen").split() == "one two three four five".split() * 2, folder.read("seen")


WAYS = [
    "echo {}",
    "echo {} >&2",
    "echo {} > /dev/stdout",
    "echo {} >> /dev/stderr",
    "echo {} 1<> /dev/stderr",
    "echo {} > /dev/fd/2",
    "echo {} > /proc/$$/fd/1",
    "echo {} | tee /dev/stderr > /dev/null",
    "echo {} | dd of=/dev/stdout status=none",
    "echo {} > word; cp word /dev/stderr",
    "truncate -s 0 /dev/stdout 2> /dev/null; echo {}",
]
EVERY_PAIR = [way for pair in itertools.product(WAYS, WAYS) for way in pair]
PRINT = "; ".join(way.format(index) for index, way in enumerate(EVERY_PAIR))
PRINTED = [str(index) for index in range(len(EVERY_PAIR))]


# The command `a` prints in every way, after every other. `look` is the next command to start.
def every_kind_of_command_keeps_all_that_it_prints():
    look = "step look\n run cp out/a.log seen\n"
    for chart, exit_code, times in [
        (f"step a\n run {PRINT}\n{look}", 0, 1),
        (f"condition a\n run {PRINT}\nwait until a\nwait until a\n{look}", 0, 2),
        (f"step a\n run {PRINT}; false\n retry 2\nfailure {look}", 1, 3),
        (f"step a\n run {PRINT}; kill -9 $$\nfailure {look}", 1, 1),
        (f"step a\n run trap '{PRINT}; exit' TERM; sleep 60 & wait\n timeout 2s\nfailure {look}", 1, 1),
    ]:
        with Folder(chart) as folder:
            run_with_no_warning(folder, exit_code)
            assert folder.read("seen").split() == PRINTED * times, (chart[:12], chart[-60:])


# Whatever a step leaves running, the next finds all that it printed, and isn't kept waiting for it.
def a_log_is_complete_before_the_next_step_starts():
    for leftover, count in [("true", 30), ("sleep 20", 30), ("timeout 10 yes", 3)]:
        steps = "".join(
            f"step a{i}\n run {leftover} & echo $! > pid; seq 100000; echo end\n"
            f"step look{i}\n run grep -q end out/a{i}.log && {{ kill $(cat pid) || [ '{leftover}' = true ]; }}\n"
            for i in range(count)
        )
        with Folder(steps) as folder:
            run_with_no_warning(folder)


def what_a_step_leaves_running_logs_on_after_the_runner_has_gone():
    line = "echo early; (until [ -e go ]; do sleep 0.05; done; echo late > /dev/stderr) &"
    with Folder(f"step serve\n run {line}\n timeout 20s\n", patience=30) as folder:
        run_with_no_warning(folder)
        folder.write("go")
        folder.wait_until(lambda: "late" in folder.read("out/serve.log"), "late line")
        assert folder.read("out/serve.log").split() == ["early", "late"]


def a_continuation_adds_to_the_same_logs():
    chart = "step migrate\n run echo ok\nstep pack\n run echo bad; false\n"
    with Folder(chart) as folder:
        run_with_no_warning(folder, 1)
        folder.write("chart", chart.replace("bad; false", "ok > /dev/stdout"))
        folder.expect_exit(0, *CONTINUE)
        assert folder.read("out/pack.log") == "bad\nok\n"
        assert folder.read("out/migrate.log") == "ok\n"


# Sets $runner, and $cat to the process that copies the first step's output.
FIND = (
    "runner=$(awk '/^PPid/ { print $2 }' /proc/$PPID/status); "
    "read copier _ < /proc/$runner/task/$runner/children; "
    "until [ -n \"$cat\" ]; do read cat _ < /proc/$copier/task/$copier/children; done"
)


def a_step_prints_on_through_any_trouble():
    for trouble, after in [
        ("kill -STOP $runner", "kill -CONT $runner"),
        ("kill -TERM $copier $cat", ":"),
        ("kill -KILL $cat; sleep 0.2", ":"),
    ]:
        with Folder(f"step a\n run {FIND}; {trouble}; seq 100000; {after}\n") as folder:
            run_with_no_warning(folder)
            assert len(folder.read("out/a.log").split()) == 100000, trouble


def the_next_step_waits_for_a_slow_copier():
    line = f"{FIND}; kill -STOP $cat; echo end; (sleep 0.5; kill -CONT $cat; sleep 2) &"
    with Folder(f"step a\n run {line}\nstep look\n run grep -q end out/a.log\n") as folder:
        run_with_no_warning(folder)


# The limit on a file's size stands in for a full disk.
def a_step_outlasts_a_log_that_cannot_grow():
    limit = resource.getrlimit(resource.RLIMIT_FSIZE)
    resource.setrlimit(resource.RLIMIT_FSIZE, (100_000, limit[1]))
    try:
        with Folder("step a\n run seq 100000\n") as folder:
            run_with_no_warning(folder)
            assert (folder.path / "out/a.log").stat().st_size == 100_000
    finally:
        resource.setrlimit(resource.RLIMIT_FSIZE, limit)


# They run one at a time, since the last lowers a limit of this whole process.
run_checks([
    writing_to_dev_stderr_keeps_the_log,
    every_kind_of_command_keeps_all_that_it_prints,
    a_log_is_complete_before_the_next_step_starts,
    what_a_step_leaves_running_logs_on_after_the_runner_has_gone,
    a_continuation_adds_to_the_same_logs,
    a_step_prints_on_through_any_trouble,
    the_next_step_waits_for_a_slow_copier,
    a_step_outlasts_a_log_that_cannot_grow,
])

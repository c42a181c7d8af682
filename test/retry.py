#!/usr/bin/env python3
# Retries steps that have real processes.
from harness import REPLAY, RUN, Folder, run_checks


def tries_are_spaced_by_the_commands_own_clocks():
    chart = "step push\n run date +%s%N >> times; test $(wc -l < times) -ge 3\n retry 2 after 400ms\n"
    with Folder(chart) as folder:
        folder.expect_exit(0, *RUN)
        folder.expect_exit(0, *REPLAY)
        times = [int(line) for line in folder.read("times").split()]
        assert len(times) == 3 and all(b - a >= 400_000_000 for a, b in zip(times, times[1:])), times


# The next try can only have the lock once all that the last one started has ended.
def a_try_is_stopped_though_another_branch_never_rests(grace, trap):
    chart = f"""
parallel
  branch
    step hang
      run {trap}; flock -n lock sh -c 'if mkdir tried; then setsid sleep 100; fi'
      timeout 2s
      retry 1
  branch
    step spin
      run true
    select
      when not hang succeeded
        goto spin
      otherwise
"""
    with Folder(chart) as folder:
        folder.expect_exit(0, *RUN, "--grace", grace)
        folder.expect_exit(0, *REPLAY)
        assert folder.outcomes("hang") == ["timed_out", "succeeded"], folder.outcomes("hang")


def steps_that_end_just_as_they_time_out_are_retried_up_to_the_limit():
    branches = "".join(
        f" branch\n  step s{i}\n   run sleep 0.0{i}; false\n   timeout 30ms\n   retry 100\n"
        for i in range(1, 6)
    )
    with Folder(f"parallel\n{branches}") as folder:
        folder.expect_exit(1, *RUN)
        folder.expect_exit(0, *REPLAY)
        tries = [len(folder.outcomes(f"s{i}")) for i in range(1, 6)]
        assert max(tries) == 101, tries


run_checks([
    tries_are_spaced_by_the_commands_own_clocks,
    (a_try_is_stopped_though_another_branch_never_rests, "5s", ":"),
    (a_try_is_stopped_though_another_branch_never_rests, "300ms", "trap '' TERM"),
    (a_try_is_stopped_though_another_branch_never_rests, "2m", ":"),
    steps_that_end_just_as_they_time_out_are_retried_up_to_the_limit,
])

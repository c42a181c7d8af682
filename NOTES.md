# Notes

## Open questions
None.

## Rules that must always hold
1. Nothing after a parallel split starts until every one of its branches has reached the convergence.
2. A selective split takes exactly one branch: the first one, in the chart's order, whose condition is true. It never passes over a branch because its condition broke, unless the chart allows that exit code.
3. After a timeout or any other failure, the failure step starts only when every command that was running, at every level of nested splits, has ended.
4. No step is active twice at once, however many runners are started on one folder.
5. Every command that was launched is in the trace, with its start, its end and its outcome.
6. Nothing starts while I have the run paused, or after I've aborted it, until I resume or continue it.
7. Continuing never runs a finished step again, unless a goto or my `--redo` goes back to it or above it.
8. Continuing never passes over an unfinished step or parallel branch, unless my `--done` or `--redo` says so.
9. After `--redo`, no test sees an old exit code of that step, or of one below it in its branch.
10. A step with `retry N` gets at most N + 1 tries each time that a token comes to it or the run is continued.
11. No try starts before it's due.
12. Neither a pause, Ctrl-Z nor running in the background keeps a timeout from stopping its step.
13. Nothing that a command prints erases any of its log.

## Other rules
These are the ones that neither SPEC.md nor README.md gives. The owner has settled the first four:
- A pause holds back the failure step too, since someone may have paused in order to work on the plant.
- If a sibling or a try that's being stopped isn't seen to end, the run ends as failed, with no failure step.
- A step's `allow any` covers a program that's killed, when the shell outlives it and exits with a code such as 137. With `run exec PROGRAM`, the step fails.
- If a pause signal and a resume signal arrive together, the pause wins, since Linux doesn't say which was sent last. So a script that sends them in a row leaves the run paused, in either order. Typed requests keep their order.

On charts:
- A name is made of letters, digits, `-` and `_`, isn't `and` or `not`, and is unique among the steps and conditions.
- A chart needs no failure step. If the failure step fails or times out, the run just ends.
- A chart also fails if a select, a wait or a condition times out, or if the chart is stuck. It's stuck when nothing is running and every token waits, either for other branches or at a select or a wait that has no timeout, and whose tests all fail on an exit code before they come to a condition. One that comes to a condition first goes on polling.
- A condition that's killed or can't be started fails the chart, whatever it allows.
- A select reads its conditions one at a time, from the top, and only as far as it needs to. Each round reads them afresh. Each of those commands is in the trace, but isn't printed.
- `STEP succeeded`, `failed` and `exited` are about the step's latest activation. All are false while it runs, between its tries, and from the moment that a parallel split around it fires again.
- Testing for an exit code that the step doesn't allow is a mistake in the chart.

On running:
- Before it acts on a timeout, an abort or a failure, the runner finds every command that has ended, and each counts by its own exit. It can't tell when they ended, so a step that overran while the runner was suspended by SIGSTOP, and has ended, isn't timed out. If several reach their timeouts together, each has `timed_out` until one of them fails the chart, and the rest are `stopped`.
- A pause also holds conditions and the timeouts of waits. On resuming, each select starts over, with its whole timeout. If one of its conditions is still running then, the select waits for it to end, and doesn't use its answer.
- A pause or an abort counts from when the runner receives it, which is when it enters the trace. A launch that's under way is completed first. All the requests that have come by then count before the next launch.
- Input is read at up to 100 lines a second, so an `abort` that's typed after a flood of lines waits for them. A signal doesn't.
- On a terminal, `run` and `continue` begin by starting this program again through /bin/sh, in the same process, to have SIGTTIN and SIGTTOU ignored. That needs /proc. Commands don't inherit it.
- A command has no input or terminal. It gets the runner's variables, except those whose names begin with `STET_`.
- A command that's being stopped is suspended by SIGSTOP for a moment, and gets SIGCONT after its SIGTERM. With a `--grace` of over a minute, that moment is 0.2 s. A shell that the SIGSTOP doesn't suspend, as in a disk call, gets its SIGTERM after a second, and requests and other branches wait meanwhile.
- If a command's log can't be opened, or its copier can't be started, the command still runs, and prints to the runner's output. What's printed while the disk is full is lost, and the command isn't told.
- While a log catches up with a command that has ended, requests and other branches wait.
- The run goes on if its input ends, its output is closed or stalls, or its disk fills.
- The trace is written as the run goes, and saved again whole at the end. If something else is in its file by then, such as another run's trace, that's left alone, and the run exits with 4. If the runner is killed, so are its commands, and the trace has their starts but no outcomes until it's continued.

On retrying:
- A try that can't be started, or is killed by any signal but SIGKILL, is tried again, like one that exits with a bad code. So is one whose shell outlives a killed program and exits with 137.
- The delay counts from when the exit or the timeout enters the trace.
- A pause holds the next try, but not its delay. Resuming neither shortens the delay nor starts it or the count over.
- Once the chart has failed or been aborted, there are no more tries.
- A step's first try is printed without a label.

On continuing:
- A trace has a recorded end if its last whole line says that the run has finished. Without one, `--force` is needed even if nothing was running, or nothing is left to launch.
- A token stands where `--plan` shows it with no `--done` or `--redo`, and `--done` takes just those steps. That includes the step after a split whose branches have all finished. Until that split has converged, `--redo` can still go back into one of its branches.
- `--done` doesn't take the place of `--force`. A condition that couldn't be killed, or got SIGKILL, doesn't call for `--force`.
- A failure step that was due but hadn't started is dropped.
- A change to a line's indentation is a difference, but space at its end isn't. If CHART stops short, the refusal names the line after its last. Any change to the text, even to a comment, is recorded as a changed chart.
- `--grace` and `--watch` aren't carried over from the last run.
- `--plan` makes every refusal but the one for `--force`. It prints nothing if all that's left is to record the run's completion.
- A last line is torn if it has no line break, or has a NUL, as a power cut can leave.
- A `lost` command has the exit `unknown`, and its end is the time of the continuation. The elapsed time leaves out the time between runners.
- A runner locks its folder with flock until it has saved its trace, and `--plan` does while it reads. A run also counts as going while any program has its trace open for writing, as a runner of an earlier build does.

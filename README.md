# stepchart
Runs a procedure that's written as a step chart. Steps run shell commands, parallel splits run several branches at once, and selective splits pick one. If a step times out, the others are stopped and the chart's failure step runs. Every run leaves a trace that can be replayed.

Build it with `stet build`, which writes tmp/main. Then, on Linux:

    tmp/main check examples/release.chart
    tmp/main run examples/release.chart --out tmp/release
    PACK_SECONDS=30 tmp/main run examples/release.chart --out tmp/late --watch 2s
    tmp/main replay tmp/late/trace.jsonl

The folder after `--out` gets trace.jsonl, which mustn't be there yet, and each command's output in NAME.log. A chart is code, and its commands have all your rights.

| Exit code | Meaning |
|-|-|
| 0 | The chart completed, the check passed or the trace replayed |
| 1 | The chart failed, or the trace is incomplete or doesn't replay |
| 2 | A mistake in the chart or the command line, or a file that can't be used. Nothing was run |
| 3 | The operator aborted |
| 4 | The trace couldn't be saved, so it was printed to standard error |

## Charts
Lines run from top to bottom, and indentation shows what belongs to what. A line that begins with # is a comment. See [examples/release.chart](examples/release.chart).

| Line | What's indented below it | What it does |
|-|-|-|
| `step NAME` | `run COMMAND`, and optionally `timeout 10m` and `allow 1 3` or `allow any` | Runs the command with /bin/sh. An exit code other than 0 fails the chart, unless it's allowed |
| `parallel` | `branch` lines, each with a sequence below it | Runs all the branches, and goes on once they've all ended |
| `select` | `when TEST` lines and optionally a last `otherwise`, each with a sequence below it. Optionally `every 1s` and `timeout 5m` | Takes the first branch whose test is true, and waits if there's none |
| `wait until TEST` | Optionally `every 1s` and `timeout 5m` | Waits for the test to be true |
| `goto STEP` | | Jumps back or ahead to a step, but not into or out of a parallel branch |
| `condition NAME` | `run COMMAND`, and optionally `timeout 5s` | Declares a condition, which is true when its command exits with 0 |
| `failure step NAME` | As for a step | Declares the step that runs if the chart fails |

A TEST is a condition's name, `STEP succeeded`, `STEP failed` or `STEP exited CODE`. Put `not` before any of them, and join several with `and`. The last two lines in the table aren't indented, and may come anywhere.

## While it runs
| To | Type this and Enter | Or send |
|-|-|-|
| See the active steps and their elapsed times | `status`, or nothing | |
| Hold new activations | `pause` | Ctrl-Z or SIGUSR1 |
| Go on | `resume` | SIGUSR2 |
| Stop everything, with no failure step | `abort` | Ctrl-C, SIGTERM, SIGHUP or SIGQUIT |

`--watch 5s` prints the status regularly. A command is stopped, with all that it started, by SIGTERM, and by SIGKILL after `--grace`, which is 5s by default.

## The trace
Its first line is JSON that holds the chart, and each later line is an event. An `ended` event has one activation's name, command, start, end, outcome and exit status. The outcomes are `succeeded`, `allowed`, `failed`, `timed_out` and `stopped`, and for a condition, `met` and `not_met`.

`replay` launches nothing. It prints the events, and checks that the chart would make exactly those moves, given the recorded exits and requests. It isn't a signature, so it can't notice an edit that describes another possible run.

## What's proved
These are about the engine (src/engine.stet and src/choice.stet), which decides each move, given the exits and the times that it's told of.
- A convergence only fires when each branch of its split is past its last step and is running nothing.
- The branch that a select takes is the first whose test is true, going by the exit codes and the conditions' answers that it holds.
- Once a running step is past its deadline, the chart fails before it makes any other move, and every running command is asked to stop. After that only the failure step can start, and only when no command is left.
- A branch never launches a command while its last one is still running.
- No command is forgotten before its end is reported, and the run doesn't finish while one is left.
- Nothing is launched in a pause or after an abort.

The runner is proved to launch only what the engine has just asked for, and to add it to the trace in memory first.

## What's only tested
- Reading a chart. That includes putting each step in just one branch, which is the other half of "no step is active twice". The runner also checks, at each launch, that the branch has no process.
- That tokens move when they should and at no other time, that deadlines are set rightly, and that a select's answers are fresh. test/model.tests compares the steps' start times with a plain model's, on generated charts.
- Starting and killing real processes, the operator's controls, writing the trace and replaying it. src/runner.tests simulates whole runs with faults, and the scripts in test/ use real processes, signals and a terminal.

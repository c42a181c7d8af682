# stepchart
stepchart runs a procedure, such as a release or a plant's start-up, that you've written as a chart of steps. Each step runs a shell command. A chart can run several branches at once, pick one branch of several, or wait for a condition. If a step fails or times out, it can be tried again. Otherwise the other steps are stopped, and the chart's failure step runs. Every run leaves a trace that can be replayed, and a run that stops short can be continued.

## A first run
This chart is examples/short.chart. It builds, then tests and packs at the same time, and ships once both are done.

    step build
      run sleep 1
    parallel
      branch
        step test
          run sleep 5
      branch
        step pack
          run sleep "${PACK_SECONDS:-0.2}"
          timeout 4s
    step ship
      run echo shipped
    failure step roll-back
      run echo rolling back

On Linux, `stet build` builds the program as tmp/main. `check` looks for mistakes in a chart, and prints nothing if there are none. `run` runs it:

    $ tmp/main check examples/short.chart
    $ tmp/main run examples/short.chart --out tmp/good
        0.0s  build started
        1.0s  build succeeded
        1.0s  split at line 3
        1.0s  test started
        1.0s  pack started
        1.2s  pack succeeded
        1.2s  branch at line 7 is done
        6.0s  test succeeded
        6.0s  branch at line 4 is done
        6.0s  split at line 3 converged
        6.0s  ship started
        6.0s  ship succeeded
        6.0s  run completed

The runner keeps its place in the chart with *tokens*. One token starts at the top and moves down. A `parallel` line is a *split*, which *fires* when the token comes to it, and gives each branch a token of its own. The split *converges* once all of those have reached the ends of their branches, and then the first token goes on.

If packing takes too long, the runner stops both branches, and then runs the failure step:

    $ PACK_SECONDS=30 tmp/main run examples/short.chart --out tmp/late
        0.0s  build started
        1.0s  build succeeded
        1.0s  split at line 3
        1.0s  test started
        1.0s  pack started
        5.0s  pack reached its timeout
        5.0s  test is being stopped
        5.0s  pack is being stopped
        5.0s  test stopped (signal 15)
        5.0s  pack timed out (signal 15)
        5.0s  roll-back started
        5.0s  roll-back succeeded
        5.0s  run failed: pack timed out

The folder after `--out` gets each command's output in NAME.log, and the run's trace in trace.jsonl. `run` refuses a folder that already has a trace. `tmp/main replay tmp/late/trace.jsonl` prints what happened again, and checks it against the chart.

**A chart is code, and its commands have all your rights.** Read the [known limits](#known-limits) before you rely on one.

The program's exit code says how it went:

| Exit code | Meaning |
|-|-|
| 0 | The chart completed, the check passed or the trace replayed |
| 1 | The chart failed, or the trace is incomplete or doesn't replay |
| 2 | A mistake in the chart or the command line, a file that can't be used, or a refusal to continue. Nothing was run |
| 3 | The operator aborted |
| 4 | The trace couldn't be saved, so it was printed to standard error |

## Charts
Lines run from top to bottom, and indentation shows what belongs to what. A line that begins with # is a comment. [examples/release.chart](examples/release.chart) is a longer chart, with a select and a wait.

| Line | What's indented below it | What it does |
|-|-|-|
| `step NAME` | `run COMMAND`, and optionally `timeout 10m`, `retry 2 after 30s`, and `allow 1 3` or `allow any` | Runs the command with /bin/sh. An exit code other than 0 fails the chart, unless it's allowed or the step has a try left |
| `parallel` | `branch` lines, each with a sequence below it | Runs all the branches, and goes on once they've all ended |
| `select` | `when TEST` lines and optionally a last `otherwise`, each with a sequence below it. Optionally `every 1s` and `timeout 5m` | Takes the first branch whose test is true. If there's none, it waits, and reads its conditions again as often as `every` says, or once a second |
| `wait until TEST` | Optionally `every 1s` and `timeout 5m` | Waits for the test to be true |
| `goto STEP` | | Jumps back or ahead to a step, but not into or out of a parallel branch |
| `condition NAME` | `run COMMAND`, and optionally `timeout 5s` and `allow 7 22` or `allow any` | Declares a condition, which is true when its command exits with 0, and false on 1. Any other code fails the chart, unless it's allowed |
| `failure step NAME` | As for a step, but not `retry` | Declares the step that runs if the chart fails |

A TEST is a condition's name, `STEP succeeded`, `STEP failed` or `STEP exited CODE`. Put `not` before any of them, and join several with `and`. The last two lines in the table aren't indented, and may come anywhere.

### Trying a step again
    step push
      run rsync -a build/ web:/srv/app/
      timeout 5m
      retry 2 after 30s

**`retry` is only for commands that are safe to repeat.** A try that failed or timed out may have done some or all of its work, and nothing undoes that.

With `retry N` or `retry N after TIME`, a step that would fail the chart, by its exit or its timeout, is tried up to N more times. N is from 1 to 100. Other branches go on meanwhile.
- A try that times out is stopped. The next is due TIME after the exit or the timeout, or at once with no `after`, but waits for the last one to end. It has the step's whole timeout.
- A try that succeeds, or exits with an allowed code, finishes the step. Tests see only that exit code.
- If the last try fails or times out, the chart fails. It also fails if any try couldn't be killed, and then the failure step isn't run.
- Each command is watched by a *helper*, which is a process named stet-exec. A try whose helper gets SIGKILL is the last, since its work may go on. The chart fails, the failure step runs, and `continue` needs `--force`.
- The count starts afresh whenever a token comes to the step, and on `continue`, where the first try has no delay.
- A retry is printed as `push started on try 2 of 3`. Between tries, the status has `waiting for try 2 of 3`, with how much of the delay has passed.

**The runner can't tell a SIGKILL to the helper from one to the command itself,** so it treats both alike, as after `run exec PROGRAM` runs out of memory. Its own SIGKILL, at the end of the [grace that a stopped command gets](#stopping-a-command), doesn't count. One that it only sees after the grace, as when it was suspended, passes for its own.

A try that ends by itself may leave processes running, as any command may, and they run on beside the next. So can [those of another user](#what-can-still-be-running-when-the-failure-step-starts).

### A condition's exit code
A condition answers by its command's exit code.

| Code | Meaning |
|-|-|
| 0 | True, whatever is allowed |
| 1 | False, whatever is allowed |
| 126, 127, or 129 to 192 | The chart fails, since that's how a shell says that a program couldn't be run or was killed. Listing one after `allow` is a mistake in the chart |
| Any other | False if `allow` lists it, or with `allow any`. Otherwise the chart fails |

When a condition fails the chart, its outcome is `failed`, no branch is taken, all that's running is stopped, and the failure step runs. It's the same under `not` and in `wait until`. But a command that exits with 1 when it breaks, as `cat temp | grep -q hot` does with no such file, still counts as false.

**A chart that polls with curl or ssh needs an `allow` line,** since they say "not yet" by other codes. Without one, the first poll that's refused fails the chart. For ssh, write `allow 255`, and for curl, something like this:

    condition up
      run curl -fsS http://localhost:8080/health
      allow 7 22

## While it runs
You can control a run from its terminal, or by signals.

| To | Type this and Enter | Or send |
|-|-|-|
| See the active steps and their elapsed times | `status`, or nothing | |
| Let nothing new start | `pause` | Ctrl-Z or SIGUSR1 |
| Go on | `resume` | SIGUSR2 |
| Stop everything, with no failure step | `abort` | Ctrl-C, SIGTERM, SIGHUP or SIGQUIT |

`--watch 5s` prints the status regularly.

Steps time out in the background too. If a script or make started the runner, Ctrl-Z suspends that and gives you the shell, while the runner stays awake, paused. What you type is the shell's until `fg`, which doesn't resume the run. In the background the runner still prints, even under `stty tostop`.

## Continuing a run
`continue CHART --out FOLDER` takes up a run that failed, was aborted or lost its runner. It has the options, controls and exit codes of `run`, starts unpaused, and can itself be continued. In the run into tmp/late above, `pack` timed out and `test` was stopped. This finishes it, without building again:

    $ tmp/main continue examples/short.chart --out tmp/late --plan
    line 5: step test
    line 8: step pack
    stepchart: --force is needed, since the failure step `roll-back` has started
    $ tmp/main continue examples/short.chart --out tmp/late --force
        5.0s  run continued with the same chart (examples/short.chart), by force
        5.0s  test started
        5.0s  pack started
        ...
       10.0s  run completed

**A failure step may have undone finished steps, and `continue` won't run them again.** If `roll-back` removed what `build` made, add `--redo build`. Check that before you give `--force`.

Each token goes on from where it stood:
- A step that ended as `succeeded` or `allowed` is finished, even if that was just after the failure. Its exit code still counts in tests.
- A step that failed, timed out, was stopped or has no outcome starts again, with its whole timeout. It may have done some or all of its work.
- A select keeps a branch that it took. A select or a wait that took none starts over, with fresh conditions and its whole timeout.
- A new failure runs the failure step again.

To mend a command, CHART may differ from the chart last used in its `run`, `timeout`, `every`, `allow` and `retry` lines, comments and blank lines. Recorded outcomes stand.

| Option | What it does |
|-|-|
| `--done STEP` | Says that you did by hand the step at which a token stands. It counts as succeeded, and isn't launched |
| `--redo STEP` | Moves a token back to STEP as a goto would, and drops any split that it waits on. STEP has to have started, or been marked `--done` in an earlier continuation. It also has to be at or above that token, so it can't be in a split that has converged |
| `--force` | Is needed if the trace has no recorded end. It's also needed if, since the run last began or continued, the failure step has started, or a step has no outcome, couldn't be killed, or got a SIGKILL that wasn't the runner's. Make sure that nothing of such a step is still running |
| `--plan` | Prints where each token would go on, and says why `--force` is needed, if it is. It launches and writes nothing |

`--done` and `--redo` may be repeated, but not for the same token, or for one in a dropped split.

`--redo STEP` takes away the exit codes of STEP and of every step that's written below it in its parallel branch, or in the chart if it's in none, at any depth. Each has none until it ends again or is marked `--done`, so after `--redo build`, a branch at `wait until test succeeded` waits for the new test. Other steps keep theirs. A goto takes none away.

**A branch that has already passed its wait isn't moved back.** If its token is at `ship`, that starts at once, beside the new build. `--plan` shows where it stands. To have it wait again, `--redo` a step above its wait too, or one above the whole split.

`continue` also refuses a chart with any other change, a trace that's missing or doesn't replay as far as it goes, a completed run, and a run that's still going. A refusal exits with 2 and changes nothing. Of two commands that are given at once, only one runs.

`continue` only knows what's in the folder:
- **A trace may be behind what happened.** A power cut can lose its last second, and a full disk more. That's why one with no recorded end needs `--force`, so first check whether the steps that `--plan` shows have run. If the cut has put zeros before the last line, the trace is refused until you cut it off there. After exit code 4, first put the trace that was printed in the folder.
- **A runner is noticed by its lock on the folder.** One whose folder has been removed and made again isn't noticed, and one on another machine may not be.

## Stopping a command
A command is stopped, with all that it started, by one SIGTERM. A cleanup then has all of `--grace`, which is 5s by default, and whatever is left after that gets SIGKILL. The `run` line doesn't go on to its next command, unless it traps or ignores SIGTERM itself.

Two forms of line can't give a cleanup over a minute. If the line's own process ends and leaves a cleanup running, that gets a second SIGTERM, 60 s after the first or when that process ends, whichever is later.

| Form | Such as | Write in its place |
|-|-|-|
| The line, or the program that it runs by `exec`, has a trap or a handler for SIGTERM that doesn't wait | `trap 'exit' TERM; sh cool-down & wait` | `trap 'wait; exit' TERM; sh cool-down & wait`, or leave out the `exec` |
| The line runs a program other than `sh` by `exec`, and that leaves the cleanup to its child | `exec ./calls-cool-down` | `./calls-cool-down; exit` |

Some versions of /bin/sh, such as bash, run a line's last command by `exec` without being asked, which `; exit` prevents. In bash, a trap on EXIT counts as one for SIGTERM. The runner needs /proc to tell the forms apart, and treats a line like these two if it can't within a second.

With any grace, a program that passes signals on, such as `timeout`, sends its child a SIGTERM of its own. In place of `run timeout 10m sh cool-down`, give the step a `timeout` line.

### What can still be running when the failure step starts
Every command that was being stopped has ended by then. But the failure step may have to deal with these:
- **What a finished step left behind.** After `run pump &`, the pump runs on. That includes a command that ends by itself just as it's about to be stopped, whose outcome is `stopped`.
- **The processes of a command whose helper was killed.** If the helper gets SIGKILL, the command counts as killed, but all that it started may live on.
- **Those of another user,** as under sudo, which the runner may not signal. They're given up on about 10 s after the SIGKILL, with a warning.

## Logs
A command prints to a pipe, and a `cat` copies that to the end of its log. So `> /dev/stderr`, `> /dev/stdout` and `tee /dev/stderr` add to the log like any other output, in order.
- What a command printed is in its log before the next step starts. If the copying takes over 5 s, as on a stalled disk, the run goes on with a warning.
- A process that a step leaves running doesn't hold it up, and goes on logging after the runner has exited. Its `cat`, and a shell that starts that again if a write fails, stay until then. If both are killed, the process gets SIGPIPE when it next prints.

## How many commands can run at once
The limit on open files bounds how many commands can run at once, since the runner keeps about three open for each. With `ulimit -n` at 1,024, it's about 336. A command that's launched beyond that can't be run, which fails the chart, so raise the limit before you run a wider split. Each command also takes three processes besides its own: its helper, and two for its log.

## Known limits
- **A wait that can never end polls forever if it names a condition first.** `wait until up and build succeeded` keeps running `up`, though `build` has ended with another code and can't run again, so the failure step never runs. Write `wait until build succeeded and up`, which fails the chart as stuck, or give the wait a `timeout`.
- **A select or a wait can time out though a test is true.** One that has a condition only sees a step's exit at its next round, so keep its `timeout` well above its `every` plus the time that its conditions take. The time that a wide split takes to launch its branches also counts against the timeout, so allow for that, or write the waiting branch first.
- **Commands don't get variables whose names begin with `STET_`.** Pass the value under another name, and set the variable in the line, as in `run STET_X="$MY_X" ./deploy`.
- **The runner reads its input.** In a loop such as `while read host`, it uses up the lines that were meant for the loop, so give it `< /dev/null`. After Ctrl-D, typed requests are ignored with no warning, even `abort`. Ctrl-C, Ctrl-Z and signals still work.
- **Commands run in the folder that the runner is started from, and that goes for `continue` too.** The trace doesn't record the folder, so start `continue` from the same one as `run`.
- **`continue` doesn't look again at a wait that was passed.** After `wait until safe`, a step that failed starts again at once, even if `safe` has become false. `--redo` a step above the wait, or have the step's own command check too.
- **A step that removes the `--out` folder ends the live trace as well as the lock.** A second runner can then run the same steps at the same time. The trace is saved again when the run ends, but a runner that's killed before then leaves none. Keep that folder outside all that a step cleans.
- **`pgrep -f NAME` finds the condition's own shell,** so it's always true. Write `pgrep -f '[m]y-server'`, which doesn't match its own line.
- **A failure step that fails leaves the same exit code and last line as one that succeeds.** To tell them apart, read that step's own line of the output, or the outcome in its `ended` event in the trace.

## The trace
The trace's first line is JSON that holds the chart, and each later line is an event, with a `sequence` number that counts from 1. Each launch of a command is an *activation*, and an `ended` event has its name, command, start, end, outcome and exit status. The outcomes are `succeeded`, `allowed`, `failed`, `timed_out`, `stopped` and `lost`, and for a condition, `met` and `not_met`. Each try is an activation with its own outcome, and has an `attempt` such as `{"number":2,"of":3}` if its step has a `retry` line. The exit `killed_in_grace` is a SIGKILL that came while the command was being stopped, before the runner's own was due. `killed_at_start` means that the helper went before it had said whether the command started, which counts as a SIGKILL to it.

`continue` adds to the same trace and logs. It drops a torn last line, gives each command that had no outcome the outcome `lost`, and adds a `continued` event with its chart, its options and whether the chart changed. The numbers and the elapsed time go on from the last event.

`replay` launches nothing. It prints the events, and checks that none is missing or out of order, that the elapsed time never runs backward, and that the chart would make each move, given the recorded exits, requests and times. That includes the number and spacing of a step's tries. It shows each continuation, and checks that it was allowed. It isn't a signature, so it can't notice an edit that describes another possible run. One such edit is to remove the moves just before a timeout and renumber the rest, since a runner that stalled would have skipped them too.

### Traces from earlier builds
A trace's first line says which version of the rules its run followed, and so does each `continued` event.
- An old trace replays by the rules that it followed. That includes one that an earlier build continued without `--force`, though it had no recorded end.
- If its events have no numbers, `replay` doesn't notice that the moves just before a timeout have been removed.
- It's continued under today's rules. So a step that got SIGKILL calls for `--force`, unless a later try finished it, and the continuation takes away any exit codes that an earlier `--redo` left and today's would not.
- A build that has older rules can't replay a trace that this one has written or continued.

## What's proved
The compiler proves these for every chart and every order of events. The proofs go by the exits and the times that are reported, and stop at the calls that start, stop and watch processes, and that write files. So a command counts as running until its end is reported, whatever it [leaves behind](#what-can-still-be-running-when-the-failure-step-starts). They don't say that a run ends, or that the runner never panics. They're about today's rules, and not those of an old trace. [What's only tested](#whats-only-tested) says what each group leaves out.

These hold of every chart that the parser accepts (src/parser.stet and src/chart.stet):
- No step is in two parallel branches.
- A split has one branch for each `branch` line below it, and every parallel branch belongs to a split.

These hold of the engine, which decides each move (src/engine.stet, src/ending.stet and src/choice.stet):
- A split only converges when each of its branches is past its last step and is running nothing. Each time that a split fires, its branches start from the top.
- A select only takes the first branch whose test is true, going by the exit codes and the conditions' answers that it has. A step that's running has no exit code.
- The chart only goes on after a condition that exits with 0, 1 or a code that it allows, and never after 126, 127 or 129 to 192. An answer doesn't fail a running chart, and is `met` on 0 and `not_met` otherwise.
- While the chart is running, a step's timeout is acted on before any other move.
- If a step times out or ends as `failed`, and has no try left, the chart fails, and every running command is asked to stop.
- Once the chart has failed, no branch is taken, and only the failure step can start. It starts at most once, only when no command is running, and never after one that couldn't be killed.
- Each time that a token comes to a step, the step gets at most N + 1 tries with `retry N`, and one without. The next try doesn't start until its delay has passed since the exit or the timeout. A pause, a resume or another branch changes neither that time nor the count. All of this assumes that the split around the step doesn't fire again between tries.
- A try that fails or times out while there's another left doesn't fail the chart, unless it couldn't be killed or is reported to have had a SIGKILL that wasn't the runner's. In those two cases the chart fails, so there's no other try.
- A try that times out is asked to stop, even in a pause.
- No step is active twice at once, and a branch runs one command at a time.
- No command is forgotten before its end is reported, and the run doesn't finish while one is left.
- Nothing is launched in a pause or after an abort.

These hold of continuing, given the options and the old run (src/continuing.stet, src/history.stet, src/hazards.stet and the engine):
- A step that ends as `succeeded` or `allowed` moves its token past it and leaves its exit code, even after a failure or an abort. No other outcome moves a token, and nor does stopping the other commands or running the failure step.
- With no `--done` or `--redo`, a continuation has the same tokens in the same places. A split that has fired stays fired, and a branch that hadn't reached its convergence is still waited for. Each step has all of its tries, and the first is due at once.
- With those options, a token can only be moved to just past a step that `--done` names, or back to one that `--redo` names.
- A continuation is given the old run's exit codes, before any are taken away. With `--redo`, it begins with none for that step, or for any below it in its branch.
- Apart from the failure step, a step only starts where a token stands.
- A trace with no recorded end is only continued with `--force`. So is a run in which the engine has a note of a step that calls for it. The engine makes such a note when a step couldn't be killed, or is reported to have had a SIGKILL that wasn't the runner's.
- A continuation begins by saving a trace that has all of the old one, less one last line at most. `--plan` starts no program, and only reads and locks files.

These hold of the runner, which carries the moves out (src/runner.stet, src/commands.stet and src/journal.stet):
- It launches only what the engine has just asked for, and no other code starts a program, except to copy a log, or to start the runner itself again on a terminal. The start is written to the trace file first, unless the disk refuses it.
- It launches nothing before it has taken an exclusive lock.
- After each launch, it looks for exits, and takes every request that's waiting, before it makes another move. A pause or an abort that it receives takes hold, and only a resume ends a pause.
- It only reports an exit code or a signal that the process was seen to end with.
- By the end of a run, every end that it saw has gone to the engine, and every outcome, move, pause, resume and abort that the engine gave is in the trace. The whole trace is then saved, or else printed to standard error.

## What's checked as it runs
The runner checks at each launch that the branch has no process, and the engine checks that each end is of a command that it has launched. The parser checks that linking a jump or a select replaces no step or split. A continuation checks that its chart has as many parts in each branch as the last. Each panics if it's wrong.

## What's only tested
The rest of reading a chart is only tested. That includes which lines belong to which branch, which steps are inside a split, which codes an `allow` line lists, what a `retry` line says, and where a goto or the end of a select's branch leads.

On generated charts, test/model.tests compares the steps' start times with a plain model's. test/runs.tests has test/referee.tests judge every move, among gotos, waits, failures, retries, changing conditions, pauses and aborts. They test these rules of the engine:
- Tokens move when they should and at no other time. So nothing but its convergence takes a token past a split, and a split doesn't fire again between the tries of a step inside it.
- Deadlines and wake-up times are set rightly, and the failure step's own timeout is acted on.
- A try does start once it's due, and so does the failure step. A chart that's stuck fails, within the [known limits](#known-limits).
- Each step gets the right outcome for its exit.
- The answers that a select has are its conditions' outcomes, and are fresh.

"No finished step runs again" and "nothing unfinished is passed over" are only proved in the parts above. test/continue.tests tests the rest of continuing, and so does the referee, on runs that are cut off at random and continued with random options:
- The run is rebuilt rightly from its trace, your options reach it, and the charts are compared rightly.
- `--done` and `--redo` take just the steps that they should, do move their tokens, and drop the right ones.
- Only the exit codes that a `--redo` went back over are taken away, and those steps get none until they end again or are marked `--done`.
- The engine notes a failure step that has started and a step that has no outcome, and keeps each note until the run is continued.
- Every other refusal is made, and `--plan` prints the right places.

All that depends on real processes and files is only tested. src/runner.tests simulates whole runs with faults, and the scripts in test/ use real processes, signals and a terminal:
- The lock is on the folder, lasts to the end and keeps other runners out. src/runner.tests and test/continue.py start several at once.
- A stopped command's descendants have all ended when its end is reported, a cleanup gets one SIGTERM and its time, and a stopped line goes no further (test/stop.py). Only slow/grace.sh, which is run by hand, tries a cleanup of over a minute.
- A SIGKILL that comes while a command is being stopped is told from the runner's own (test/killed_helper.py).
- A runner that was held up finds every command that has ended (test/stall.py).
- The operator's keys and signals reach the runner (test/controls.py), and it stays awake in the background (test/background.py).
- Logs behave as this page says (test/logs.py).

The trace's JSON, the progress lines, the status, `replay` and the rules of old traces are only tested too.

# Reviews

## 2027-01-07, at 329ce48
I found three bugs, all seen in the built program. None breaks SPEC.md's rules on convergence, choice, stopping or the trace.

### What I tried
- 1,500 random charts with real processes, nested splits, selects, gotos, timeouts and retries. They were paused, aborted or killed at random, and continued up to four times, with `--done`, `--redo` and graces from 0s to 2m. File locks showed no step running twice and no sibling beside the failure step, and every trace replayed as far as it went.
- A trace cut at 113 places and continued, one that's 40 days long, and one of 11 MB. Splits 3,000 wide and 1,000 deep, and a check of 20,000 steps.
- A stalled runner, a busy loop beside a try that ignores SIGTERM, a runner inside a step, nohup, closed streams, a terminal and a limit on file size.
- Links, pipes, an `--out` folder that's moved or removed during the run, CR LF, names that aren't UTF-8, and odd times.

I didn't try another user's processes, a real power cut or a cleanup of over a minute.

### Bugs, worst first
**1. A wait that can never end goes on forever if it names a condition first, so the failure step never runs.**

    condition up
      run true
    step build
      run exit 1
      allow 1
    wait until up and build succeeded
    failure step undo
      run true

- Right answer: the chart fails, `undo` runs, and the exit code is 1. `build` can't run again, and NOTES.md says that a chart fails "if every token is waiting for something that can no longer happen". The program does just that, at once, with `wait until build succeeded and up`.
- What it did: it printed `waiting at line 6`, and ran `up` every second until I aborted it after 30 s. `undo` never ran.

**2. A wait or a select can time out, and set off the failure step, though its test is true.**

This prints a chart in which `a` succeeds before the wait begins. It's within README.md's width for `ulimit -n 1024`. On a faster machine, shorten the timeout.

    printf 'step a\n  run true\nparallel\n'
    for i in $(seq 300); do printf '  branch\n    step s%s\n      run sleep 1\n' $i; done
    printf '  branch\n    wait until a succeeded\n      timeout 300ms\n'
    printf 'failure step undo\n  run true\n'

- Right answer: the run completes, since the test was true for the whole of the wait. It does if that branch is written first.
- What it did, in 5 runs of 5: `a succeeded` at 0.0s, and at 0.4s `undo` ran, with `run failed: the wait at line 905 timed out`.

A narrow chart shows it too:

    condition c
      run sleep 1; false
    parallel
      branch
        step a
          run sleep 0.2
      branch
        select
          timeout 0.8s
          when a succeeded
            step y
              run true
          when c
            step x
              run true

- Right answer: `y` runs. README.md says that a select "takes the first branch whose test is true, and waits if there's none". The first was true from 0.2s, whatever `c` might say.
- What it did: `a succeeded` at 0.2s, and `run failed: the wait at line 8 timed out` at 0.8s.

**3. A command doesn't get the variables whose names begin with `STET_`.** This one is minor.
- Input: a step with `run echo "[$STET_X] [$MY]"`, in a run that's started with `STET_X=1 MY=1`.
- Right answer: `[1] [1]`. NOTES.md says that a command runs "in the runner's folder, with its variables".
- What it did: it logged `[] [1]`, with no warning.

### For the owner to decide
I saw each of these. The notes admit most of them, but they could hurt.
1. **After a command's helper is killed, its work goes on beside whatever comes next.** With `run (sleep 1; echo working) & kill -9 $PPID; wait`, the failure step ran before `working` was printed. With `retry 1`, two tries worked at once. With neither, `continue --plan` didn't ask for `--force`. The failure step's part is settled in NOTES.md. Should a retry or a continuation go ahead too?
2. **Each failed try leaves its background processes.** `run sleep 9 & false` with `retry 2` had three running when the failure step started. This is the open question in NOTES.md.
3. **A step that removes the `--out` folder, as a clean step may, ends the lock and the live trace.** A second `run` then ran the same step at the same time, and one of the two exited with 4. A runner that was killed after the removal left no trace at all. README.md warns of the lock, but not of the trace.
4. **`continue` runs commands in the folder that it's started from.** A run that began in A and was continued from B ran the rest in B. There's no warning, and the trace doesn't record either folder.
5. **After a stray Ctrl-D at the terminal, typed requests are ignored, with no warning.** I typed `abort`, and the next step still started. Ctrl-C still works.
6. **A select that has a condition only notices a step's exit at its next round.** With `when c`, `when a succeeded`, `every 10s` and `timeout 2s`, it timed out 1.8 s after `a` had succeeded. Should it look once more before it gives up?
7. **A mistake can pass for an answer.** The condition `cat no-such-file | grep -q hot` is false, so `otherwise` is taken. A step with `allow any` whose program doesn't exist is `allowed`, and the run completes.
8. **A runner that's stopped as another runner's step interrupts its own steps' cleanups.** They get a SIGTERM from each runner, so a trap that was cleaning up was cut short and began again. README.md warns of this for programs such as `timeout`.
9. **A step can overrun its timeout and still succeed, if the runner is stalled.** With the runner held by SIGSTOP, a 1.2 s step with `timeout 0.5s` succeeded, and the chart went on.

## 2027-01-07, second review, at c3ed226
I looked where the review above didn't, and found three more bugs, all seen in the built program. The code hasn't changed since that review, so its bugs are still open.

### What I tried
- Job control at a terminal: Ctrl-Z, `bg` and `fg`, with the runner alone, in a pipeline, in a script and under make.
- Cleanups of over a minute, in 18 combinations of line and grace. Each got the signals and the time that README.md gives it. Killing the runner killed its commands, with a short grace or a long one.
- Up to 2,000 steps ending together, and up to 600 ending while the runner was suspended. 340,000 events of polling, with no leak of files or processes, and little slowing.
- What a command inherits, a runner started with signals blocked or ignored, and steps that replace the runner's program or folder.
- The largest times that are accepted, a chart of 70 MB, control characters, charts from pipes, odd `--out` paths, and `--redo` beside a waiting branch.

I didn't try another user's processes, a real power cut or a change of the date.

### Bugs, worst first
**1. If a script or make started the runner, Ctrl-Z can switch off every timeout.**

    step heat
      run sleep 4; touch overheated
      timeout 2s
    step next
      run true
    failure step undo
      run true

Put `tmp/main run heat.chart --out out` in go.sh, with `echo $?` on the next line, and run `sh go.sh` from an interactive bash. Press Ctrl-Z in the first second, and type `status` and Enter. After five seconds, type `fg`, and then `resume`.

- Right answer: `heat` is stopped at 2s, and `undo` runs on resuming. README.md offers Ctrl-Z as the way to pause, and NOTES.md says that in a pause "Timeouts still stop the running steps". That's what happens with no script.
- What it did: it printed `paused`, and bash's prompt came back. Once I typed, the runner was suspended and `heat` wasn't, so `overheated` was made. Then came `heat succeeded` at 5.5s, `next` ran, `undo` didn't, and the exit code was 0.
- That was in 3 runs of 5, and in one run each under make and with `bg` for `status`. With `stty tostop`, a run that's started with `&` misses its timeout in the same way, with nothing typed.
- Gap 9 above is the same overrun, but there it took a SIGSTOP. Here the documented key leads to it.

**2. If 33 or more steps end while the runner is held up, some that succeeded in time count as timed out or stopped, and `continue` runs them again.**

    echo parallel
    for i in $(seq 50); do
      printf '  branch\n    step s%s\n      run sleep 1; echo s%s >> done\n      timeout 3s\n' $i $i
    done
    printf 'failure step undo\n  run true\n'

Run the chart that this prints. Send the runner SIGSTOP at 0.5s, and SIGCONT at 4.5s. Bug 1 is another way for it to be suspended.

- Right answer: the run completes, as it does with 32 branches. All 50 steps had exited with 0 by 2s, well within their timeouts.
- What it did, in 5 runs of 5: `s50 timed out (exit code 0)`, 17 others were `stopped (exit code 0)`, `undo` ran, and the exit code was 1. `continue --force` then ran those 18 a second time, against NOTES.md's rule 9.
- With no `timeout` lines, and a SIGTERM just before the SIGCONT, 18 were `stopped`, and `continue` ran them again without asking for `--force`. README.md allows that for a command that ends "just as it's about to be stopped", but these had ended over two seconds before the abort.

**3. A command that writes to /dev/stderr erases its log, including the output of earlier tries.**
- Input: a step with `run echo first; echo second > /dev/stderr`.
- Right answer: both lines are in its log. README.md says that the log gets the command's output, and NOTES.md that it "is appended to". The same line shows both through a pipe.
- What it did: the log held only `second`, with no warning. With `retry 1`, a warning that was printed that way in the second try erased all that the failed try had printed. A shell's `>> log 2>&1` has the same fault, but here the user didn't choose a file.

### For the owner to decide
I saw each of these. The first two follow the notes, but they could hurt.
1. **After `--redo build`, another branch can ship on the old test result.** One branch was `build` and then `test`. The other was `wait until test succeeded and approved`, and then `ship`. I aborted after `test`, approved, and continued with `--redo build`. `ship` ran while `build` was running again, and then `test` failed. Should `--redo` also clear the exit codes of the steps that it goes back over?
2. **`continue` doesn't look again at the wait before a step.** With `wait until safe` and then `step open`, `open` failed, and `safe` became false. `continue` ran `open` at once, without `--force`. `--redo` can't name a wait.
3. **With a `--grace` of over a minute, the chart goes on for a while after a step is killed.** A step's shell got SIGKILL at 0.2s, and left a child with a 4 s cleanup. With `--grace 2m`, another branch started a new step at 1.0s, and the chart failed at 4.2s. With `--grace 30s` it failed at 0.2s, but the child was killed with no SIGTERM, so it didn't clean up.
4. **A condition such as `pgrep -f my-server` is always true,** since it finds the shell that's running it. The select took that branch with no such server. It's false at a prompt, and README.md has no warning.
5. **A failed rollback ends like a good one.** The exit code is 1, and the last line names only the first failure, so a calling script has to read the earlier lines or the trace.
6. **The runner uses up a calling script's input.** A `while read host` loop over three hosts ran the chart for the first alone, and only printed `type status, pause, resume or abort`. It needs `< /dev/null`, which README.md doesn't say.
7. **If a step removes the runner's folder and makes it again, later commands run in the one that's gone.** The next step couldn't find the file that had just been put there, and the failure step started in that removed folder too.

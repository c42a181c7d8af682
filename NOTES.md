# Notes

## Open questions
SPEC.md is silent on these. Each has the answer that the program uses for now.

- **Should an abort run the failure step?** It doesn't. An operator who aborts wants nothing more to start.
- **Should a pause hold back the failure step?** It does, since that's a new activation too, and someone may have paused in order to work on the plant. Timeouts still stop the running steps.
- **What does an exit code other than 0 do?** The same as a timeout, unless the step allows that code.
- **In nested splits, which branches are a step's siblings?** All that are running, at every level, since the chart has only one failure step.
- **What if a sibling can't be killed?** The failure step isn't started, and the run ends as failed.

## Rules that must always hold
1. Nothing after a parallel split starts until every one of its branches has reached the convergence.
2. A selective split takes exactly one branch: the first one, in the chart's order, whose condition is true.
3. After a timeout, everything that was running has stopped before the failure step starts.
4. No step is active twice at once.
5. Every command that was launched is in the trace, with its start, its end and its outcome.
6. Nothing starts while I have the run paused, or after I've aborted it.

# Notes

## Open questions
SPEC.md is a short brief. Where it can be read in two ways, the library takes the safer one.

- **What is the step up measured from?** From the trial just before, and not from the highest rate so far. So the load ramps back up after each baseline, and from zero at the start. That costs trials.
- **Which trials does a drifted baseline spoil?** All those between the steady baselines on either side of it, since nobody knows when the drift began.
- **Is a baseline that got faster a drift?** Yes. Passes on a cluster that has changed say nothing of the one that was meant.
- **Does a shortfall before the readings settle spoil the trial?** Yes, a shortfall in any reading does.

## Rules that must always hold
1. No trial runs above my ceiling.
2. No trial is more than my permitted step above the one before it, and the load only rises after a pass.
3. A rate is recommended only after it has passed as many times as I required.
4. A trial in which my generator fell short never counts as a pass.
5. A trial never counts as a pass unless the baselines before and after it were steady.
6. I'm never told that a rate is supported if the service was later overloaded at that rate or a lower one.
7. Every search ends, whatever the readings are.

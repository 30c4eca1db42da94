# Notes

## Open questions
None.

## Rules that must always hold
1. **Ceiling.** No trial runs above my ceiling.
2. **Step up.** No trial is more than my permitted step above the one before it, and the load only rises after a pass.
3. **Passes.** A rate is recommended only after it has passed as many times as I required.
4. **Shortfall.** A trial in which my generator fell short never counts as a pass.
5. **Drift.** A trial never counts unless the baselines before and after it were steady. A baseline is measured by the middle of its final readings, and isn't steady if it has moved by more than both my tolerance and the rule for stray errors allow. One that passes, with the same final readings in any order as the first that passed, is always steady.
6. **Overload.** I'm never told that a rate is supported if, since it passed, the service was overloaded on the way up at that rate or a lower one.
7. **Ending.** Every search ends, whatever the readings are.
8. **Limits.** A trial with a final reading over one of my limits never passes, however few errors it took. Of the passes in a row behind a recommended rate, only the first can have any reading over my limits.
9. **Blame.** I'm only told that the service couldn't carry the baseline rate if some trial breached a limit. For "not recovered", it has to be a recovery trial at the baseline rate.
10. **Resolution.** If a search with a resolution above zero ends as "recovered", a counted overload lies above my supported rate, by no more than that resolution.
11. **Healing.** No narrow trial runs until the latest overload has been followed by a recovery that cleared and a steady baseline.
12. **Recovery rate.** I'm never given a recovery rate above my supported rate, or above a recovery that cleared and counted earlier.
13. **Starting rate.** As long as every trial has passed, no climb trial runs below the step that my starting rate gives.
14. **Rising latency.** Of the passes behind a recommended rate, none has a middle latency more than my settle tolerance above that of the pass that began their row.
15. **Retries.** A ramp, or a recovery at the baseline rate, is never declared overloaded before its retries run out.

README.md explains these words. The service was "overloaded" at a rate if the search declared it so, which a failure that's tried again doesn't do.

## Other rules
### Plans and readings
- A plan is refused as invalid if its percentile isn't from 1% to 100%, or its starting rate is neither zero nor from the baseline rate to the ceiling. The message gives the range. A negative resolution is refused too.
- A request that's reported as neither an answer nor an error counts as an error. A reading with more outcomes than requests is refused.
- A reading's latency is the lowest bucket bound that covers the percentile, among good answers only.
- Times are kept to the nanosecond, and never rounded. A share of errors is rounded up to a part per million before it's compared with a limit or with another reading's.
- A reading owes requests for its window or for its elapsed time, whichever is longer. It owes a fraction of a request too, so sending 22 of 22.5 is over 2% short.
- Sending too much doesn't spoil a trial, even if it's above the ceiling.

### Trials
- A trial has settled when every pair of its final readings agree, by the settle tolerance or, for errors, the rule for stray errors. Latencies get no such allowance.
- A trial that directly follows a pass at its rate has no warm-up, whatever the purposes of the two.
- The last reading that sent anything is never part of a warm-up, since a hang may have blocked the generator after it.
- A shortfall in any reading spoils the trial, even in a warm-up. A trial that sent nothing at all fell short.
- Trials are compared, for a rise or a drift, by the middle of their final readings. That has the middle latency, and separately the middle errors, ordered by share and then by count. Of two in the center, the middle is the higher.
- The check for a rise covers clear and borderline passes in ramps, climbs, narrow trials and recoveries. It leaves out errors, falling latencies and baselines.

### Baselines and void rounds
- The step up is measured from the trial just before, and not from the highest rate so far. So the load ramps back up after each baseline, and from zero at the start.
- Each climb or narrow rate that clears counts toward the rates between baselines, and skipped steps don't. A baseline also follows each recovery that clears.
- A baseline that got faster has drifted too. Each unsteady baseline uses one of the baseline's retries, whatever was wrong with it.
- A void round loses all of its passes, even if the service just never recovered from an overload. Earlier rounds still count, even if the baseline now fails outright.
- A void round is run again from the step or the gap that it began with. But if a ramp was overloaded in it, or the climb at a gap's skipped bottom, the ordinary climb resumes at that step, and its next overload opens a new gap. The first round always keeps its step.
- An overload in a void round still rules out that rate and those above it, until they clear again.
- A recovery in a void round doesn't lower the start of the next recovery.

### Recovering and narrowing
- A recovery starts at the step below the overload, or at the last recovery that cleared and counted if that's lower.
- Recovery is never sought below the baseline rate. The search steps down from a rate that stays inconclusive, as it does from one that's overloaded.
- A gap's middle is rounded down. If it clears, it's the new bottom, and the next middle follows directly unless a baseline is due. If it's overloaded, it's the new top.
- If a ramp on the way to a narrow rate is overloaded, the gap then runs from the step below that ramp to the ramp's rate.
- If the step below an overload was skipped, the search recovers and narrows as usual. Unless a narrow rate has cleared, it then climbs at that step before it ends as "recovered". If that's overloaded too, it recovers again and goes on below it.

### Endings
- A search that gives up on a steady baseline, or on a ramp before the first, ends as "generator limited" if its last trial fell short. Otherwise it's "drifted" if any baseline has passed, or else "no baseline" if there was a breach, and "never settled" if there wasn't.
- Any later rate that's inconclusive on the way up ends the search, if the next baseline is steady. It's "generator limited" if that rate's last trial fell short, and otherwise "never settled".
- A recovery that's inconclusive at the baseline rate gets those endings in the same way. After any recovery in which no rate cleared, one last baseline says whether the round counts. It doesn't change the ending, and nothing is run again.
- An overload on the way up at the baseline rate ends the search as "no baseline", if the next baseline is steady.

# Notes

## Open questions
None.

## Rules that must always hold
1. **Ceiling.** No trial runs above my ceiling.
2. **Step up.** No trial is more than my permitted step above the one before it, and the load only rises after a pass.
3. **Passes.** A rate is recommended only after it has passed as many times as I required.
4. **Shortfall.** A trial in which my generator fell short never counts as a pass.
5. **Drift.** A trial never counts unless the baselines before and after it were steady. A baseline is measured by the middle of its final readings, and isn't steady if it has moved by more than both my tolerance and the rule for stray errors allow. One that passes, with the same final readings in any order as the first that passed, is always steady.
6. **Overload.** I'm never told that a rate is supported if, since it passed, the service was overloaded on the way up at that rate or a lower one.
7. **Ending.** Every search ends, whatever the readings are.
8. **Limits.** A trial with a final reading over one of my limits never passes, however few errors it took. Of the passes in a row behind a recommended rate, only the first can have any reading over my limits.
9. **Blame.** I'm only told that the service couldn't carry the baseline rate if some trial breached a limit. For "not recovered", it has to be a recovery trial at the baseline rate.
10. **Resolution.** If a search with a resolution above zero ends as "recovered", a counted overload lies above my supported rate, by no more than that resolution.
11. **Healing.** No narrow trial runs until the latest overload has been followed by a recovery that cleared and a steady baseline.
12. **Recovery rate.** I'm never given a recovery rate above my supported rate, or above a recovery that cleared and counted earlier.
13. **Starting rate.** As long as every trial has passed, no climb trial runs below the step that my starting rate gives.
14. **Rising latency.** Of the passes behind a recommended rate, none has a middle latency more than my settle tolerance above that of the pass that began their row.
15. **Retries.** A ramp, or a recovery at the baseline rate, is never declared overloaded before its retries run out.

Ramps, climbs and narrow trials are all "on the way up". The service was "overloaded" at a rate if the search declared it so, which a failure that's tried again doesn't do.

## Other rules
- A request that's reported as neither an answer nor an error counts as an error. A reading with more outcomes than requests is refused.
- The latency is the upper bound of the bucket that holds the percentile, among good answers only. So a bucket that straddles the latency limit counts as over it.
- A plan whose percentile is below 1% or above 100% is refused as invalid, with a message that gives that range.
- A plan with a negative resolution is refused as invalid.
- A plan whose starting rate is neither zero nor from the baseline rate to the ceiling is refused as invalid, with a message that gives that range.
- Times are kept to the nanosecond, and never rounded.
- A reading's share of errors is rounded up to a part per million before it's compared with a limit or with another reading's.
- A reading owes requests for its window or for its elapsed time, whichever is longer. It owes a fraction of a request too, so sending 22 of 22.5 is over 2% short.
- Sending too much doesn't spoil a trial, even if it's above the ceiling.
- A shortfall in any reading spoils the trial, even one from before the readings settled. The operator says how much is a shortfall, and the default is more than 1%.
- A trial that directly follows a pass at its rate has no warm-up, whatever the purposes of the two. Even so, only its final readings can make a pass borderline or a failure clear.
- A trial that breaches a limit has failed, even if the generator also fell short or the readings never settled.
- A trial that sent nothing at all fell short.
- A rate whose retries run out is an overload only if some trial at it breached a limit.
- The step up is measured from the trial just before, and not from the highest rate so far. So the load ramps back up after each baseline, and from zero at the start.
- A ramp needs one clear pass, and its passes never make a recommendation.
- A baseline that doesn't pass, for any reason, is unsteady, and uses up one of the baseline's retries.
- A baseline that got faster has drifted too.
- A drifted baseline voids every trial between the steady baselines on either side of it. So a service that never recovers from an overload loses that round's passes too.
- Earlier rounds still count after a drift that lasts, even if the baseline now fails outright. The report gives their supported rate, and its ending says what went wrong afterward.
- An overload in a void round still rules out that rate and those above it, until they clear again.
- A narrow rate that clears counts toward the rates between baselines. The next middle follows it directly, unless a baseline is due.
- If a ramp on the way to a narrow rate is overloaded, the gap then runs from the climb's step below that ramp to the ramp's rate.
- A void round of narrowing is run again from the gap that it began with. But if a ramp was overloaded in it, the ordinary climb resumes at that ramp's rate, and its next overload opens a new gap. The climb and the narrowing share the baseline's retries.
- A search that starts too high climbs at the skipped step below the overload before it ends as "recovered", unless a narrow rate has cleared. It does so even if that overloads the service again. One that ends otherwise before any rate has cleared gives no supported rate.
- A void first round is run again from the same first step, even if a ramp was overloaded in it. In any later void round, the ordinary climb resumes at the rate of an overloaded ramp, even a skipped step's.
- If the climb at a gap's skipped bottom is overloaded in a void round, the ordinary climb resumes at that step, as it does for a ramp.
- A recovery in a void round neither gives the recovery rate nor lowers the start of the next recovery. It does let the narrowing go on, and an earlier recovery rate be given again, once a baseline has been steady.
- Recovery is never sought below the baseline rate. The search steps down from a rate that stays inconclusive, as it does from one that's overloaded.

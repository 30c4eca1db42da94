# Notes

## Open questions
None.

## Rules that must always hold
1. No trial runs above my ceiling.
2. No trial is more than my permitted step above the one before it, and the load only rises after a pass.
3. A rate is recommended only after it has passed as many times as I required.
4. A trial in which my generator fell short never counts as a pass.
5. A trial never counts as a pass unless the baselines before and after it were steady.
6. I'm never told that a rate is supported if, since it passed, the service was overloaded on the way up at that rate or a lower one.
7. Every search ends, whatever the readings are.
8. A trial with a final reading over one of my limits never passes, however few errors it took.
9. A trial never counts if a baseline beside it has moved by more than both my tolerance and README.md's rule for stray errors allow. A baseline is measured by the middle of its final readings.
10. I'm only told that the service couldn't carry the baseline rate if some trial breached a limit.
11. Of the passes in a row behind a recommended rate, only the first can have a reading over my limits, and only before its final readings.
12. A baseline that passes, with the same final readings in any order as the first that passed, is always steady.
13. I'm only told "not recovered" if a recovery trial at the baseline rate breached a limit.

## Other rules
- A request that's reported as neither an answer nor an error counts as an error. A reading with more outcomes than requests is refused.
- The latency is the upper bound of the bucket that holds the percentile, among good answers only. So a bucket that straddles the latency limit counts as over it.
- A plan whose percentile is below 1% or above 100% is refused as invalid, with a message that gives that range.
- Times are kept to the nanosecond, and never rounded.
- A reading's share of errors is rounded up to a part per million before it's compared with a limit or with another reading's.
- A reading owes requests for its window or for its elapsed time, whichever is longer. It owes a fraction of a request too, so sending 22 of 22.5 is over 2% short.
- Sending too much doesn't spoil a trial, even if it's above the ceiling.
- A shortfall in any reading spoils the trial, even one from before the readings settled. The operator says how much is a shortfall, and the default is more than 1%.
- A trial that directly follows a pass at its rate has no warm-up, whatever the purposes of the two. Even so, only its final readings can make a pass borderline or a failure clear.
- A trial that breaches a limit has failed, even if the generator also fell short or the readings never settled.
- A trial that sent nothing at all fell short.
- A clear failure is an overload at once. A rate whose retries run out is one only if some trial at it breached a limit.
- The step up is measured from the trial just before, and not from the highest rate so far. So the load ramps back up after each baseline, and from zero at the start.
- A ramp needs one clear pass, and its passes never make a recommendation.
- A baseline that doesn't pass, for any reason, is unsteady, and uses up one of the baseline's retries.
- A baseline that got faster has drifted too.
- A drifted baseline voids every trial between the steady baselines on either side of it. So a service that never recovers from an overload loses that round's passes too.
- Earlier rounds still count after a drift that lasts, even if the baseline now fails outright. The report gives their supported rate, and its ending says what went wrong afterward.
- An overload in a void round still rules out that rate and those above it, until they clear again.
- Recovery is never sought below the baseline rate. The search steps down from a rate that stays inconclusive, as it does from one that's overloaded.

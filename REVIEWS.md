# Reviews

## 2027-01-07, at 2dae657
**No bug found.**

### What I tried
I read the Stet and the Go, ran the demo and README.md's example, and called the built library from a Go module that isn't committed.
- The ticket's seven cases, which give its numbers.
- 100,000 generated plans, against services with a known capacity and relief. Each found the right rates, both with and without a starting rate.
- 200,000 searches with random failures, borderline results, shortfalls, unsettled trials and drifts. They reached all seven endings. None broke the ceiling, the step or the starting step, or supported a rate on trials that don't count.
- 38,000 valid plans with settings and readings from zero to the largest int64. None aborted.
- 16 goroutines on one search, 10,000 open searches, 200,000 reports, use after `Close`, and a generator that panics. Answers were right, and memory stayed below 40 MB.
- A reading of two million buckets, tied, sorted, reversed or random, takes about 0.1 s at most. Skipping 4,000 steps takes 17 ms, and a search of 81,000 trials 3 s.

### For the owner to decide
Each of these follows the written rules, but could hurt a user. Unless it says otherwise, the plan and the service are those of the ticket's cases: 1,000 to 8,000 in steps of 1,000, a limit of 200 ms, a capacity of 4,150 and a relief of 3,200.

1. **A latency that keeps rising counts as settled,** if it rises slowly enough. Start at 4,000, and let a queue add 5 ms to every reading above 4,150. The search ends as "reached ceiling" and supports 8,000, with no warning. Should a steady rise count as unsettled?
2. **A starting rate shortens the load, so a slow overload can be missed.** Let the service fail after three unbroken minutes above 4,150. Starting at 8,000 gives "reached ceiling" and 8,000, with no overload seen. With no starting rate it's "recovered", but supports 7,000, though recovery trials failed at 7,000, 6,000 and 5,000. Should a rate be held for a minimum time?
3. **A starting rate can lose the supported rate.** Start at 4,000, with a service that never recovers, with one that never settles above 3,500, or with a generator that stops at 3,500. None gets a supported rate, while each gets 3,000 with no starting rate. In the first, 4,000 cleared, but its round is void. Should the last two climb at a skipped step, as after an overload?
4. **The recovery rate can be one that has since failed.** Start at 4,000 with a resolution of 500. After recovering at 3,000, the service is overloaded at 4,500, fails at 3,000 and 2,000, and recovers at 1,000. That round is void, and 4,500 clears in the rerun. The report says "recovered", with a recovery rate of 3,000. Should a void recovery lower it, as a void overload withdraws a supported rate?
5. **A hang can be blamed on the generator.** If the service hangs above 4,150 and blocks the generator before it sends anything, the search ends as "generator limited", with no overload and no recovery. It does so even if the service stays hung through every later baseline.
6. **A supported rate outlasts the service.** If baselines fail outright after the first round, "drifted" still supports 3,000. So does "not recovered", with a relief of 500. README.md says to read the ending first, but its examples use the rate whatever the ending.
7. **A starting rate that's too high can overload the service several times, even without narrowing.** Let it fail after one unbroken minute above 4,150. Starting at 8,000 overloads it three times in 39 trials, against once in 23 with no starting rate. The rates are the same. This bears on NOTES.md's open question.

README.md's other warnings are borne out:
- With one required pass, a stall in every fourth reading above 4,150, starting with a trial's first, is taken for a warm-up, and 8,000 is supported.
- With 4 ms of noise, a drift of 23 ms against a tolerance of 20 ms let trials count in 36 searches of 100. A baseline that goes from no errors to 0.09% stays steady.
- Random arrivals ended as "generator limited" in 78 searches of 100 with the default shortfall, and in none with 4%.
- After a void overload at 4,500 and a lasting drift, the overload rate given is the earlier 5,000.
- A generator that sends double what's asked isn't noticed, and the supported rate is 2,000. A healthy service whose only bucket straddles the latency limit gets "no baseline".

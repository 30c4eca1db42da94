# Reviews

## 2027-01-07, at dc5d407
**No bug found.** This review looked where the one below didn't.

### What I tried
I called the released library from Go modules that aren't committed.
- **Earlier versions.** 60,000 searches with random faults and no starting rate match e2c80d8, from before starting rates, in every trial, ending and rate. Another 60,000 with no resolution either match b15fa18, from before narrowing. Each set reached all seven endings.
- **A careless caller.** In 4,000 searches, I gave wrong requests, impossible readings and repeats around every reading, split and shuffled the buckets, reused their slice and took reports along the way. No final report changed.
- **Stopping.** I stopped 150 searches at every reading, by a cancel or a generator's error. Each of the 8,571 reports was that of the readings before the stop.
- **Percentiles.** 100,000 histograms with ties, empty buckets and huge counts agree with exact fractions.
- **The Go process.** It works under cgocheck2, ASan, the race detector, the CPU profiler and constant garbage collection, and as a static or PIE build. Running out of memory gives `ErrAborted`, and spares another open search.
- **A real service.** Over HTTP on loopback, ten workers that take 20 ms each got a supported rate of 562 and an overload at 600. They can carry only about 500, but that test's generator let the queue drain between readings, which `Generator`'s comment warns against.
- **Services that depend on time:** a backlog, a cold start, a stall in each trial in turn, and healing after a fixed delay. See below.
- **Cost.** 4,000 required passes, 4,000 readings to settle, 7,000 steps in one round and 20,000 failed baselines each take under a second. A report of 28,000 trials takes 43 ms. The worst that I could build, with 1,000 readings to settle and paired spikes, takes 4 s for 16,000 readings.

### For the owner to decide
None of these breaks a written rule, but each could hurt a user. The plan and the service are as in the review below, unless it says otherwise.

1. **One stall on a ramp wipes out the supported rate.** Take a ceiling of 50,000, a capacity of 41,500 and a relief of 40,000, which give 41,000 in 403 trials, 260 of them ramps. Let trial 353 alone, a ramp at 2,000, take 900 ms for its 30 seconds. The search ends as "recovered", with a supported rate of 1,000 and an overload at 2,000, after three hours of passes at far higher rates. Starting at 41,000, a stall in trial 1 gives the same rates. Should a clear failure be tried again, at a rate that has cleared or was skipped?
2. **The recovery rate can measure time, and not load.** Let the service heal a fixed time after the load drops, at any rate within its capacity. Delays of 0, 30, 60 and 90 seconds give recovery rates of 4,000, 3,000, 2,000 and 1,000. Two minutes gives "not recovered", though the last baseline is steady. Two and a half also lowers the supported rate to 3,000, and loses the overload rate. Should a recovery wait before it steps down, or README.md say to use a longer window?
3. **A cold start can end the search.** Let only the first 30 seconds be slow. At 900 ms, with steps of 1,000, the baseline is retried and 4,000 is supported. With steps of 500, as in README.md's example, the first trial is a ramp, and the search ends there as "no baseline". At 75 ms, with steps of 1,000, the cold baseline sets the standard, and it's "drifted" with no rate. Should a first ramp be retried as a baseline is, and README.md say to warm the service first?
4. **At low rates, one error is over the limit.** Divide the plan's and the service's rates by 100, and fail 0.03% of requests at random, against the limit of 0.1%. Only 81 searches of 200 support the right 40. Another 118 end as "recovered" with 10, 20 or 30. At the usual rates, all 200 are right. README.md warns that small readings hide a drift, but not that they invent overloads.
5. **A Go tool that vendors its modules can't build.** Follow "Use it" in README.md, and then run `go mod vendor`. It copies the archive, but not the headers or the C files, so the build stops with "lib/safeload.h: No such file or directory". `-mod=mod` works. Does your tool vendor?

If you build the library into lib/ under the temp folder, delete it afterward. cgo prefers that header to the package's own. With one from another version, the settings were shifted by a field, and valid plans were refused.

## 2027-01-07, at 2dae657
**No bug found.**

### What I tried
I read the Stet and the Go, ran the demo and README.md's example, and called the built library from a Go module that isn't committed.
- The ticket's seven cases, which give its numbers.
- 100,000 generated plans, against services with a known capacity and relief. Each found the right rates, both with and without a starting rate.
- 200,000 searches with random failures, borderline results, shortfalls, unsettled trials and drifts. They reached all seven endings. None broke the ceiling, the step or the starting step, or supported a rate on trials that don't count.
- 38,000 valid plans with settings and readings from zero to the largest int64. None aborted.
- 16 goroutines on one search, 10,000 open searches, 200,000 reports, use after `Close`, and a generator that panics. Answers were right, and memory stayed below 40 MB.
- A reading of two million buckets, tied, sorted, reversed or random, takes about 0.1 s at most. Skipping 4,000 steps takes 17 ms, and a search of 81,000 trials 3 s.

### For the owner to decide
Each of these follows the written rules, but could hurt a user. Unless it says otherwise, the plan and the service are those of the ticket's cases: 1,000 to 8,000 in steps of 1,000, a limit of 200 ms, a capacity of 4,150 and a relief of 3,200.

1. **A latency that keeps rising counts as settled,** if it rises slowly enough. Start at 4,000, and let a queue add 5 ms to every reading above 4,150. The search ends as "reached ceiling" and supports 8,000, with no warning. Should a steady rise count as unsettled?
2. **A starting rate shortens the load, so a slow overload can be missed.** Let the service fail after three unbroken minutes above 4,150. Starting at 8,000 gives "reached ceiling" and 8,000, with no overload seen. With no starting rate it's "recovered", but supports 7,000, though recovery trials failed at 7,000, 6,000 and 5,000. Should a rate be held for a minimum time?
3. **A starting rate can lose the supported rate.** Start at 4,000, with a service that never recovers, with one that never settles above 3,500, or with a generator that stops at 3,500. None gets a supported rate, while each gets 3,000 with no starting rate. In the first, 4,000 cleared, but its round is void. Should the last two climb at a skipped step, as after an overload?
4. **The recovery rate can be one that has since failed.** Start at 4,000 with a resolution of 500. After recovering at 3,000, the service is overloaded at 4,500, fails at 3,000 and 2,000, and recovers at 1,000. That round is void, and 4,500 clears in the rerun. The report says "recovered", with a recovery rate of 3,000. Should a void recovery lower it, as a void overload withdraws a supported rate?
5. **A hang can be blamed on the generator.** If the service hangs above 4,150 and blocks the generator before it sends anything, the search ends as "generator limited", with no overload and no recovery. It does so even if the service stays hung through every later baseline.
6. **A supported rate outlasts the service.** If baselines fail outright after the first round, "drifted" still supports 3,000. So does "not recovered", with a relief of 500. README.md says to read the ending first, but its examples use the rate whatever the ending.
7. **A starting rate that's too high can overload the service several times, even without narrowing.** Let it fail after one unbroken minute above 4,150. Starting at 8,000 overloads it three times in 39 trials, against once in 23 with no starting rate. The rates are the same. This bears on NOTES.md's open question.

README.md's other warnings are borne out:
- With one required pass, a stall in every fourth reading above 4,150, starting with a trial's first, is taken for a warm-up, and 8,000 is supported.
- With 4 ms of noise, a drift of 23 ms against a tolerance of 20 ms let trials count in 36 searches of 100. A baseline that goes from no errors to 0.09% stays steady.
- Random arrivals ended as "generator limited" in 78 searches of 100 with the default shortfall, and in none with 4%.
- After a void overload at 4,500 and a lasting drift, the overload rate given is the earlier 5,000.
- A generator that sends double what's asked isn't noticed, and the supported rate is 2,000. A healthy service whose only bucket straddles the latency limit gets "no baseline".

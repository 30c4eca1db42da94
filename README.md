# safeload

A library, called from Go, that finds how much traffic a service can sustain. Your tool keeps the load generator. The library says which rate to send next, and in the end gives you a supported rate, a recovery rate, an overload rate and every trial as evidence.

## Build it and try it
You need Go with cgo, and Stet to build the library.

```sh
stet release safeload.stet --lib c -o hosts/go/safeload/lib
cd hosts/go
go run ./demo                  # a simulated cluster that's swamped above 4,150 requests a second
go run ./demo -noisy 10        # the same, with a baseline that drifts
go run ./demo -generator 2500  # the same, with a generator that can't keep up
go run ./demo -start 4000      # the same, starting from the first search's supported rate
go test ./...
```

The first demo prints its trials, and then:

```text
ending:     recovered
supported:  4000 a second (trials 14 to 16)
recovery:   3000 a second (trials 20 to 22)
overload:   5000 a second (trial 17)
```

## Use it
In your own module, run `go mod edit -require example.com/safeload@v0.0.0 -replace example.com/safeload=DIR/hosts/go`, where DIR is this folder. If you vendor your dependencies, build the library first, as above. `go mod vendor` then copies all that your build needs, so run it again after each new build of the library.

```go
package main

import (
	"context"
	"fmt"
	"log"
	"time"

	"example.com/safeload/safeload"
)

// Put your generator here. It sends request.Rate requests a second for request.Window, and holds
// that rate until its next call.
func generate(ctx context.Context, request safeload.Request) (safeload.Reading, error) {
	sent := int64(float64(request.Rate) * request.Window.Seconds())
	return safeload.Reading{
		Elapsed: request.Window,
		Sent:    sent,
		Errors:  1,
		// Each good answer is in just one bucket. The counts aren't cumulative.
		Latencies: []safeload.Bucket{
			{UpTo: 50 * time.Millisecond, Count: sent - 3},
			{UpTo: safeload.Forever, Count: 2},
		},
	}, nil
}

func main() {
	// A baseline of 1,000 requests a second, a ceiling of 8,000 and steps of 500.
	plan := safeload.DefaultPlan(1000, 8000, 500, safeload.Limits{
		Percentile: 99 * safeload.Percent,
		Latency:    200 * time.Millisecond,
		Errors:     0.1 * safeload.Percent,
	})

	report, err := safeload.Run(context.Background(), plan, generate)
	// Stop your generator here.
	if err != nil {
		log.Fatal(err)
	}
	rate, ok := safeRate(report)
	if !ok {
		log.Fatalf("no safe rate was found, as the search ended with %q", report.Ending)
	}
	fmt.Println(rate, report.Ending) // 8000 reached ceiling
}

// safeRate gives the supported rate if the search ran its course, and otherwise zero. After any
// other ending, the service may no longer carry that rate.
func safeRate(report safeload.Report) (rate int64, ok bool) {
	if report.Ending != safeload.ReachedCeiling && report.Ending != safeload.Recovered {
		return 0, false
	}
	return report.Supported.Rate, true
}
```

[plan.go](hosts/go/safeload/plan.go) explains each setting, and [report.go](hosts/go/safeload/report.go) each part of the report. If `Run` is canceled or the generator fails, you get the report so far along with the error, and without the reading that was under way. To run the loop yourself, use `NewSearch`, `Next`, `Record`, `Report` and `Close`.

**A generator with random arrivals needs a wider permitted shortfall.** Chance alone leaves some of its readings short, and one short reading spoils a trial. With a baseline of 1,000 and the default of 1%, one such generator ended as "generator limited" in 96 searches of 100. With `plan.Trial.MaxShortfall = 4 * safeload.Percent`, it did so in none of 60.

## How a search goes
1. **Settle.** A trial takes readings at one rate until the last few agree, and the service is judged by those final readings. Earlier ones are taken for a warm-up, however bad they were, except that a trial is a borderline failure at best if:
   - it directly follows a pass or a borderline pass at the same rate, and any of its readings is over a limit, or
   - the last of its readings that sent anything is over a limit, as when the service hangs and blocks the generator.
2. **Baseline.** The first baseline that passes sets the standard for the environment.
3. **Climb,** from the baseline rate or from the plan's [starting rate](#starting-rate). Each rate has to pass several times in a row before the next step up. A borderline result, an unsettled trial or a shortfall by the generator earns more trials. So does a [latency that keeps rising](#a-rising-latency).
4. **Check for drift.** Every few rates, and at the end, the baseline is repeated. If it has moved, the trials since the last steady one are void, and are run again once it's back.
5. **Recover.** After an overload, the rate drops to the last one that cleared, and then steps down until the service passes often enough again.
6. **Narrow,** if the plan has a resolution. See [Narrowing](#narrowing).

A clear failure in a climb, a narrow trial or a recovery above the baseline rate is an overload at once. On a ramp, which brings the load up to the next rate within your permitted step, or in a recovery at the baseline rate, it's tried again as a borderline failure is. It uses one of the rate's retries, and the rate then needs the extra passes too. Its verdict is still "failed", and it's still a breach. The rate is only declared overloaded if its retries run out, and only then does a ramp withdraw a supported rate. **So a ramp that really is overloaded is held for longer:** three trials with the default plan, and not one.

**A service that's slow to heal gets a low recovery rate, or none,** since the search steps down while it's still draining. A longer window or more retries give it time. More retries only wait out clear failures at the baseline rate, so they won't raise a low recovery rate.

**Warm the service before you search.** A ramp or a baseline that fails from cold is tried again, but a cold baseline that passes still sets the standard, and the warm service may then look like a drift.

If a search gives up before any baseline has passed, it ends as "generator limited" if its last trial fell short. Otherwise it ends as "no baseline" if any of its trials was a failure or a borderline failure, and as "never settled" if none was.

If no rate clears on the way down, it ends as "not recovered" only if the last of them, the baseline rate, was declared overloaded. Otherwise it ends as "generator limited" if the last recovery trial fell short, and as "never settled" if it didn't. So those two endings can follow an overload. One last baseline says whether the round's trials count. It doesn't change the ending, and there's no new climb or narrowing.

The first trial at a rate keeps its warm-up, so with just one required pass, a stall that comes and goes can still be taken for one. Require more passes, or make the window long enough to hold the stall.

The supported rate is as fine as your step up or your resolution, and the recovery rate as fine as your step down.

**Read the ending before you use a supported rate.** Only an overload on the way up withdraws a rate. So after "drifted", or an overload with no recovery rate, it's what the service carried earlier, and the service may now fail even the baseline. Such an overload can end as "generator limited" or "never settled" as well as "not recovered", so look for recovery trials in the evidence. A recovery rate can outlast a drift too.

## Starting rate
To skip the low steps of a cluster that you've searched before, set `plan.StartingRate`, in requests a second. Zero, the default, means none. Any other must be from the baseline rate to the ceiling.

```go
// After the next release. If the last search found no safe rate, no step is skipped.
plan.StartingRate, _ = safeRate(report)
report, err = safeload.Run(context.Background(), plan, generate)
```

The climb's steps stay where they are: the baseline rate, each whole step above it, and the ceiling. It begins at the highest that's at or below the starting rate, so with a baseline and steps of 1,000, 4,125 begins it at 4,000. The first baseline still comes first, and the load then ramps through the skipped steps. They don't count toward the rates between baselines, and a void first round is run again from the same step. The demo takes 14 trials with `-start 4000`, and 24 without.

**If the starting rate is too high,** the first step or a ramp below it is overloaded, and no rate is supported yet, since a ramp's passes never make a recommendation. The search recovers and narrows as usual. Then, unless a narrow rate has cleared, it ramps to the skipped step below the overload and climbs there. If that clears, a steady baseline ends the search as "recovered". If it's overloaded, the search recovers again and goes on below it. The same happens if a later ramp is overloaded at the first step or below. Try `go run ./demo -start 6000`.

A search that ends in any other way before a rate has cleared, as when your generator can't reach the first step, gives no supported rate and no recovery rate. Search again from a lower starting rate.

## Narrowing
To climb in big steps and then close in, set `plan.Resolution`, in requests a second. Zero, the default, means no narrowing.

**Narrowing overloads the service several times,** and it has to recover from each. The gap halves with each rate that's tried, and any of them may be an overload: up to four more with steps of 1,000 and a resolution of 100, and nine with a resolution of 1. Void rounds and overloaded ramps add to that.

An overload on the climb opens a gap, from the step below it to its own rate. Once the service has recovered and a baseline has been steady, the load ramps to the gap's middle, rounded down. Trials there have the purpose "narrow", and are judged and repeated as a climb's are.
- If the rate clears, it's the gap's new bottom.
- If it's overloaded, it's the new top, and a recovery and a baseline follow. A recovery starts at the climb's step below the overload, or at the last recovery that cleared and counted if that's lower.
- If it's inconclusive, the search ends as it does after an inconclusive climb.

Once the gap is no wider than the resolution, and its bottom has cleared, a steady baseline ends the search as "recovered". With any other ending, the gap may be wider.

`go run ./demo -capacity 4500 -resolution 100` searches a cluster that slows past its latency limit at 4,346. The climb clears 4,000 and overloads 5,000. These are the trials that then decide each narrow rate:

```text
trial  purpose   rate  readings  p99     errors  verdict          decision    standing
26     narrow    4500  3         249ms   0.0%    failed           overloaded  counted
36     narrow    4250  3         177ms   0.0%    passed           cleared     counted
39     narrow    4375  3         207ms   0.0%    borderline fail  overloaded  counted
50     narrow    4312  3         191ms   0.0%    borderline pass  cleared     counted

ending:     recovered
supported:  4312 a second (trials 48 to 50)
recovery:   3000 a second (trials 40 to 42)
overload:   4375 a second (trial 39)
```

## The three rates
Ramps, climbs and narrow trials are "on the way up".
- **The supported rate** is the highest that a climb or a narrow trial cleared, in trials that count, with no overload on the way up since at that rate or below.
- **The recovery rate** is that of the last recovery that cleared and counts. There's none if there's no supported rate, if a ramp or a climb has been overloaded since, or until the latest overload on the way up has been followed by a recovery that cleared and then a steady baseline, even in a void round. "Recovered" always comes with a recovery rate. With narrowing, so may another ending or an unfinished search, so **don't take a recovery rate to mean "recovered".**
- **The overload rate** is that of the latest counted trial that declared an overload on the way up. There's none if the supported rate is at or above it. An overload that's void or unchecked isn't given, though it may be lower.

## A rising latency
A queue can grow too slowly for one trial's readings to disagree. So while a ramp, climb, narrow or recovery rate is being decided, each trial that would pass, clearly or not, is compared with the first of the passes in a row that it would join. If its middle latency, taken as for [drift](#drift), is higher by more than the settle tolerance, its verdict is "unsettled". That uses a retry and breaks the row. Errors, falling latencies and baselines aren't compared this way.

**A slower rise still goes unnoticed.** With the default plan and a tolerance of 20 ms, a rate can clear while its latency gains 3 ms with every reading. More required passes sharpen the check, and with just one, a rate's first trial can clear it with nothing to compare.

## Drift
A baseline is compared with the first that passed by the middle of their final readings.
- Each one's final readings are ordered by latency, and the two middle latencies are compared by the drift tolerance.
- Separately, they're ordered by share of errors, and then by count of failed requests. The two middle readings' errors are compared by the drift tolerance and the rule for stray errors.
- With an even number of final readings, the middle is the higher of the two in the center.

Settling compares every pair of a trial's final readings instead. Either tolerance may be the narrower.

**Noise can hide a drift just beyond the tolerance,** since it moves the middles too.

## Stray errors
A few errors can't always be told from a real change. So two readings with a and b failed requests count as having the same errors if their shares are within the plan's tolerance, or else if (a − b)² ≤ 9 × (a + b). For example, 0 and 9 errors always count as the same, while 0 and 10 only do if the tolerance covers them. This holds in every plan, both for whether a trial has settled and for whether a baseline has drifted.

Latencies get no such allowance, and nor do your limits. A final reading that's over a limit is over it, however few errors that took.

**The rule has a limit:** a small rise in errors goes unnoticed in a reading of few requests. With 10,000 requests in a reading, a baseline can go from no errors to 0.09% and still be steady. A longer window or a higher baseline rate makes the check sharper.

## What's proved, and what's tested
Proved of the Stet library, for every plan and every series of readings.

**The search**
- Every setting reaches the search's plan unchanged. Settings are only refused if one is outside its range in [plan.stet](plan.stet).
- Every search ends, as long as your generator keeps giving it readings. No settings or readings make it panic, though it can run out of memory.
- A reading is only refused if it's impossible, or isn't for the request that's waiting. A refused reading changes nothing.
- No request is above the ceiling, or more than the permitted step above the trial before it. The rate only rises after a trial that passed.
- No narrow trial is requested unless the resolution is above zero, and every overload on the way up has been followed by a recovery that cleared and then a steady baseline.
- Until some trial has breached a limit, no climb is requested below the step that the starting rate gives.

**Each trial**
- A reading's latency is the lowest bucket bound that covers the percentile of its good answers. Its share of errors is exact, rounded up to a part per million. So a reading is measured as over a limit exactly when its counts are.
- A trial ends as soon as its final readings agree, or at the most readings that the plan allows. They agree by the settle tolerance and the rule for stray errors.
- It passes exactly when it breached no limit, its final readings agree, no reading fell short by more than the plan permits, and its latency hasn't [risen too far](#a-rising-latency). A breach is a reading over a limit, other than in a [warm-up](#how-a-search-goes).
- Its verdict is always the one that its readings call for: a clear or borderline pass, a clear or borderline failure, a shortfall or unsettled. The one exception is a pass that has risen too far, which is always unsettled.
- A trial with a reading over a limit is a clear or borderline failure, unless a later reading sent something and kept within the limits.
- A ramp, a climb, a narrow trial or a recovery keeps to its rate until that's decided. The rate clears once it has the required passes in a row, or one for a ramp. It needs the extra passes too if any of its trials was less than a clear pass. It's declared overloaded exactly when its retries run out and one of its trials breached a limit, or when a climb, a narrow trial or a recovery above the baseline rate clearly fails.
- A ramp, or a recovery at the baseline rate, is never declared overloaded before its retries run out.

**The report**
- It lists every finished trial, at the rate that was requested.
- It marks a trial as counted exactly when the nearest baselines before and after it passed, and their middles agreed with that of the first baseline that passed, by the drift tolerance and the rule for stray errors. It marks voided and unchecked trials, and steady and unsteady baselines, exactly too.
- A baseline that passes, with the same final readings in any order as the first that passed, is steady.
- A supported rate or a recovery rate has cleared, with the required number of passes in a row, all of them counted. No later trial on the way up declared an overload at that rate or a lower one.
- Of those passes, only the first can have a reading over a limit, and only before its final readings. None has a middle latency more than the settle tolerance above that of the pass that began their row.
- If any climb or narrow rate meets those conditions, the highest is the supported rate. A ramp's or a recovery's passes never make a supported rate.
- The recovery rate and the overload rate are exactly as [The three rates](#the-three-rates) says. Only a search with a starting rate can lose its recovery rate by having no supported rate.
- A recovery rate was found on the way down from an overload, and is below it. The supported rate is then at most a step below that overload.
- A recovery rate is never above the supported rate, or above an earlier recovery that cleared and counts.
- "Recovered" comes with a recovery rate. With a resolution of zero, no other report has one.
- With a resolution above zero, "recovered" comes with an overload rate that's above the supported rate, by no more than the resolution.
- "Reached ceiling" comes with the ceiling as its supported rate.
- A search only ends as "no baseline" if some trial breached a limit, and as "not recovered" if a recovery trial at the baseline rate did.

**Only tested,** by examples and by whole searches against generated plans and services, which are compared trial for trial with a plain version in [model.tests](model.tests):
- The route: that the climb begins no higher than the starting rate's step, that each step up is a whole one, when a skipped step is climbed after all, that each narrow rate is the middle of its gap, where a recovery starts, how far each step down goes, where a void round starts again, and when baselines are run and retried.
- That a search doesn't give up too soon, gives the right reason for ending in every other respect, and so finds the best rates that the steps and the resolution allow.
- That a starting rate of zero changes nothing.
- That any starting rate gives the same ending and rates, if the service fails at once above a fixed capacity, settles below it and recovers, and the generator keeps up. Otherwise a starting rate can change the answer, or [leave no supported rate](#starting-rate).
- That such a service gets the same answers despite a stall on any ramp that passed, and still recovers if it's slow to heal, for as long as the retries last.
- How many trials a search takes. The proof that it ends gives no number.

The Go package is only tested too. That includes passing your plan and readings to the library, copying the report back, canceling, goroutines that share a search, and building the example above from a vendored copy.

**A pass only covers the time that its trial ran.** A service that takes longer to fail, or whose latency creeps up by no more than the settle tolerance over a row of passes, can pass at a rate that it can't sustain. With the default plan, a rate can clear in 90 seconds, and a ramp in 30. Use a longer window or more passes if your service is slow to show an overload.

Plans and readings are checked at run time, as they come in. The proofs start from the readings as your generator reports them. The library has to take its word for what it sent, and can't stop it from sending more than was asked. It also takes each answer to be as slow as its bucket's bound, so give your histogram a bound at the latency limit, or a bucket that straddles the limit will count as over it.

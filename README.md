# safeload

A library, called from Go, that finds how much traffic a service can sustain. Your tool keeps the load generator. The library says which rate to send next, and in the end gives you a supported rate, a recovery rate and every trial as evidence.

## Build it and try it
You need Go with cgo, and Stet to build the library.

```sh
stet release safeload.stet --lib c -o hosts/go/safeload/lib
cd hosts/go
go run ./demo                  # a simulated cluster that's swamped above 4,150 requests a second
go run ./demo -noisy 10        # the same, with a baseline that drifts
go run ./demo -generator 2500  # the same, with a generator that can't keep up
go test ./...
```

The first demo prints its trials, and then:

```text
ending:     recovered
supported:  4000 a second (trials 14 to 16)
recovery:   3000 a second (trials 20 to 22)
overload:   5000 a second (trial 17)
```

## Use it
In your own module, run `go mod edit -require example.com/safeload@v0.0.0 -replace example.com/safeload=DIR/hosts/go`, where DIR is this folder.

```go
package main

import (
	"context"
	"fmt"
	"log"
	"time"

	"example.com/safeload/safeload"
)

// Put your generator here. It sends request.Rate requests a second for request.Window, and holds
// that rate until its next call.
func generate(ctx context.Context, request safeload.Request) (safeload.Reading, error) {
	sent := int64(float64(request.Rate) * request.Window.Seconds())
	return safeload.Reading{
		Elapsed: request.Window,
		Sent:    sent,
		Errors:  1,
		// Each good answer is in just one bucket. The counts aren't cumulative.
		Latencies: []safeload.Bucket{
			{UpTo: 50 * time.Millisecond, Count: sent - 3},
			{UpTo: safeload.Forever, Count: 2},
		},
	}, nil
}

func main() {
	// A baseline of 1,000 requests a second, a ceiling of 8,000 and steps of 500.
	plan := safeload.DefaultPlan(1000, 8000, 500, safeload.Limits{
		Percentile: 99 * safeload.Percent,
		Latency:    200 * time.Millisecond,
		Errors:     0.1 * safeload.Percent,
	})

	report, err := safeload.Run(context.Background(), plan, generate)
	// Stop your generator here.
	if err != nil {
		log.Fatal(err)
	}
	if report.Supported == nil {
		log.Fatalf("no rate is supported: %s", report.Ending)
	}
	fmt.Println(report.Supported.Rate, report.Ending) // 8000 reached ceiling
}
```

[plan.go](hosts/go/safeload/plan.go) explains each setting, and [report.go](hosts/go/safeload/report.go) each part of the report. If `Run` is canceled or the generator fails, you get the report so far along with the error, and without the reading that was under way. To run the loop yourself, use `NewSearch`, `Next`, `Record`, `Report` and `Close`.

**A generator with random arrivals needs a wider permitted shortfall.** Chance alone leaves some of its readings short, and one short reading spoils a trial. With a baseline of 1,000 and the default of 1%, one such generator ended as "generator limited" in 96 searches of 100. With `plan.Trial.MaxShortfall = 4 * safeload.Percent`, it did so in none of 60.

## How a search goes
1. **Settle.** A trial takes readings at one rate until the last few agree, and the service is judged by those final readings. Earlier ones are taken for a warm-up, however bad they were, except that a trial is a borderline failure at best if:
   - it directly follows a pass or a borderline pass at the same rate, and any of its readings is over a limit, or
   - the last of its readings that sent anything is over a limit, as when the service hangs and blocks the generator.
2. **Baseline.** The first baseline that passes sets the standard for the environment.
3. **Climb.** Each rate has to pass several times in a row before the next step up. A borderline result, an unsettled trial or a shortfall by the generator earns more trials.
4. **Check for drift.** Every few rates, and at the end, the baseline is repeated. If it has moved, the trials since the last steady one are void, and are run again once it's back.
5. **Recover.** After an overload, the rate drops to the last one that cleared, and then steps down until the service passes often enough again.

If a search gives up before any baseline has passed, it ends as "generator limited" if its last trial fell short. Otherwise it ends as "no baseline" if any of its trials was a failure or a borderline failure, and as "never settled" if none was.

If no rate clears on the way down, it ends as "not recovered" only if the last of them, the baseline rate, was declared overloaded. Otherwise it ends as "generator limited" if the last recovery trial fell short, and as "never settled" if it didn't. So those two endings can follow an overload. One last baseline says whether the round's trials count. It doesn't change the ending, and there's no new climb.

The first trial at a rate keeps its warm-up, so with just one required pass, a stall that comes and goes can still be taken for one. Require more passes, or make the window long enough to hold the stall.

The supported rate is as fine as your step up, and the recovery rate as fine as your step down.

**Read the ending before you use a supported rate.** Only an overload on the way up withdraws a rate. So after "drifted", or an overload with no recovery rate, it's what the service carried earlier, and the service may now fail even the baseline. Such an overload can end as "generator limited" or "never settled" as well as "not recovered", so look for recovery trials in the evidence.

## Drift
A baseline is compared with the first that passed by the middle of their final readings.
- Each one's final readings are ordered by latency, and the two middle latencies are compared by the drift tolerance.
- Separately, they're ordered by share of errors, and then by count of failed requests. The two middle readings' errors are compared by the drift tolerance and the rule for stray errors.
- With an even number of final readings, the middle is the higher of the two in the center.

Settling compares every pair of a trial's final readings instead. Either tolerance may be the narrower.

**Noise can hide a drift just beyond the tolerance,** since it moves the middles too.

## Stray errors
A few errors can't always be told from a real change. So two readings with a and b failed requests count as having the same errors if their shares are within the plan's tolerance, or else if (a − b)² ≤ 9 × (a + b). For example, 0 and 9 errors always count as the same, while 0 and 10 only do if the tolerance covers them. This holds in every plan, both for whether a trial has settled and for whether a baseline has drifted.

Latencies get no such allowance, and nor do your limits. A final reading that's over a limit is over it, however few errors that took.

**The rule has a limit:** a small rise in errors goes unnoticed in a reading of few requests. With 10,000 requests in a reading, a baseline can go from no errors to 0.09% and still be steady. A longer window or a higher baseline rate makes the check sharper.

## What's proved, and what's tested
Proved of the Stet library, for every plan and every series of readings.

**The search**
- Every setting reaches the search's plan unchanged. Settings are only refused if one is outside its range in [plan.stet](plan.stet).
- Every search ends, as long as your generator keeps giving it readings. No settings or readings make it panic, though it can run out of memory.
- A reading is only refused if it's impossible, or isn't for the request that's waiting. A refused reading changes nothing.
- No request is above the ceiling, or more than the permitted step above the trial before it. The rate only rises after a trial that passed.

**Each trial**
- A reading's latency is the lowest bucket bound that covers the percentile, and its share of errors is exact, rounded up to a part per million. So a reading is measured as over a limit exactly when its counts are.
- A trial ends as soon as its final readings agree, or at the most readings that the plan allows. They agree by the settle tolerance and the rule for stray errors.
- It passes exactly when the generator kept up in all of its readings, to within the permitted shortfall, the final readings agree, and it breached no limit. A breach is a final reading over a limit, or an earlier one that step 1 above doesn't excuse. Whether it's borderline, a clear failure, a shortfall or unsettled is exact too.
- A trial with a reading over a limit is a failure or a borderline one, unless a later reading sent something and kept within the limits.
- A ramp, a climb or a recovery keeps to its rate until that's decided. The rate clears once it has its passes in a row, with the extra ones if any trial was less than a clear pass. It's declared overloaded exactly when a trial clearly fails, or when its retries run out and one of its trials breached a limit.

**The report**
- It lists every finished trial, at the rate that was requested.
- It marks a trial as counted exactly when the nearest baselines before and after it passed, and their middles agreed with that of the first baseline that passed, by the drift tolerance and the rule for stray errors. Its other standings are exact too.
- A baseline that passes, with the same final readings in any order as the first that passed, is steady.
- A supported rate or a recovery rate cleared, with the required number of passes in a row, all of them counted. No later ramp or climb was an overload at that rate or a lower one. The report gives the highest rate that meets all of this, and only gives none if there is none.
- Of those passes, only the first can have a reading over a limit, and only before its final readings.
- A recovery rate is below an overload on the way up, with only recovery trials in between. The report has one exactly when the search ends as "recovered". It then has a supported rate too, which is at most a step below the overload and no lower than the recovery rate.
- "Reached ceiling" comes with the ceiling as its supported rate.
- A search only ends as "no baseline" if some trial breached a limit, and as "not recovered" if a recovery trial at the baseline rate did.

**Only tested,** by examples and by whole searches against generated plans and services, which are compared trial for trial with a plain version in [model.tests](model.tests):
- The route: that each step up is a whole one, how far each step down goes, and when baselines are run and retried.
- That a search doesn't give up too soon, gives the right reason for ending in every other respect, and so finds the best rates that the steps allow.
- How many trials a search takes. The proof that it ends gives no number.

The Go package is only tested too, including canceling and goroutines that share a search.

Plans and readings are checked at run time, as they come in. The proofs start from the readings as your generator reports them. The library has to take its word for what it sent, and can't stop it from sending more than was asked. It also takes each answer to be as slow as its bucket's bound, so give your histogram a bound at the latency limit, or a bucket that straddles the limit will count as over it.

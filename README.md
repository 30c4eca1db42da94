# safeload

safeload is a library, called from Go, that finds how much traffic a service can sustain. Your tool keeps the load generator. The library says which rate to send next, and judges the latencies and errors that come back. In the end it reports the highest rate that the service supported, the rate that overloaded it, the rate at which it recovered, and every trial as evidence. All rates are in requests a second.

## Build it and try it
You need Go with cgo, and Stet to build the library.

```sh
stet release safeload.stet --lib c -o hosts/go/safeload/lib
cd hosts/go
go run ./demo  # a simulated cluster that's swamped above 4,150; -help lists its options
```

The demo prints its trials, and then its answer:

```text
ending:     recovered
supported:  4000 a second (trials 14 to 16)
recovery:   3000 a second (trials 20 to 22)
overload:   5000 a second (trial 17)
```

## Run a search
In your own module, run `go mod edit -require example.com/safeload@v0.0.0 -replace example.com/safeload=DIR/hosts/go`, where DIR is this folder. If you vendor your dependencies, run `go mod vendor` after each build of the library. This program then runs as shown.

```go
package main

import (
	"context"
	"fmt"
	"log"
	"time"

	"example.com/safeload/safeload"
)

// Put your generator here. It sends request.Rate requests a second for request.Window, and holds
// that rate until its next call.
func generate(ctx context.Context, request safeload.Request) (safeload.Reading, error) {
	sent := int64(float64(request.Rate) * request.Window.Seconds())
	return safeload.Reading{
		Elapsed: request.Window,
		Sent:    sent,
		Errors:  1,
		// Each good answer is in just one bucket. The counts aren't cumulative.
		Latencies: []safeload.Bucket{
			{UpTo: 50 * time.Millisecond, Count: sent - 3},
			{UpTo: safeload.Forever, Count: 2},
		},
	}, nil
}

func main() {
	// A baseline of 1,000 requests a second, a ceiling of 8,000 and steps of 500.
	plan := safeload.DefaultPlan(1000, 8000, 500, safeload.Limits{
		Percentile: 99 * safeload.Percent,
		Latency:    200 * time.Millisecond,
		Errors:     0.1 * safeload.Percent,
	})

	report, err := safeload.Run(context.Background(), plan, generate)
	// Stop your generator here.
	if err != nil {
		log.Fatal(err)
	}
	rate, ok := safeRate(report)
	if !ok {
		log.Fatalf("no safe rate was found, as the search ended with %q", report.Ending)
	}
	fmt.Println(rate, report.Ending) // 8000 reached ceiling
}

// safeRate gives the supported rate if the search ran its course, and otherwise zero. After any
// other ending, the service may no longer carry that rate.
func safeRate(report safeload.Report) (rate int64, ok bool) {
	if report.Ending != safeload.ReachedCeiling && report.Ending != safeload.Recovered {
		return 0, false
	}
	return report.Supported.Rate, true
}
```

If `Run` is canceled or the generator fails, you get the report so far along with the error, and without the reading that was under way. To run the loop yourself, use `NewSearch`, `Next`, `Record`, `Report` and `Close`.

### Readings, trials and rates
A **reading** is what your generator saw during one window. A **trial** takes readings at one rate until the last few agree, and the service is judged by those **final readings**. Earlier ones are usually taken for a **warm-up**. A reading that's over one of your limits, other than in a warm-up, is a **breach**. A result is **borderline** if it's too close to call, as when it's within the plan's margin of a limit, and otherwise it's **clear**. Each trial gets the first of these verdicts that fits.

| Verdict | What it means |
|-|-|
| failed | Every final reading was over a limit by more than the margin. |
| borderline fail | There was a breach. |
| fell short | The generator sent too little in some reading. |
| unsettled | The readings never agreed, or the latency has risen by more than the settle tolerance since the first of the passes in a row. |
| borderline pass | A final reading was within the margin of a limit. |
| passed | The final readings agreed, well within the limits. |

Trials are repeated at one rate until it's decided. It has **cleared** once it has the required passes in a row, and the extra passes too if any of its trials was less than a clear pass. A trial that doesn't pass costs it a retry. If it has none left, it's **overloaded** if it has had a breach, and otherwise **inconclusive**.

### How a search goes
1. It runs a **baseline**, which is a trial at a light load. The first that passes sets the standard for the test environment.
2. It **climbs** through the **steps**, which are the baseline rate, each whole step up above that, and the ceiling. Each has to clear before the next is tried.
3. It repeats the baseline every few rates, and at the end. The trials between two baselines are a **round**. A baseline is **steady** if it passes and is within the drift tolerance of the standard. If it isn't, the round is **void**, and is run again once a baseline has been steady. Otherwise the round's trials **count**.
4. Wherever the next rate is more than one step up, **ramps** bring the load there. A ramp needs only one clear pass.
5. After an overload, it **recovers**. It drops to the step below, and steps down until a rate clears.
6. If the plan has a resolution, it then **narrows** the gap between the overload and the step below, by trying the gap's middle until it's no wider than the resolution.

Ramps, climbs and narrow trials are all **on the way up**. A clear failure in a climb, a narrow trial or a recovery above the baseline rate is an overload at once, with no retry. [NOTES.md](NOTES.md) has the finer rules.

### The plan
`DefaultPlan` takes the baseline rate, the ceiling, the step and your limits, and sets the rest as below. [plan.go](hosts/go/safeload/plan.go) explains each setting.

| Setting | Default |
|-|-|
| `StepUp`, `StepDown` | The step that you gave |
| `Resolution`, `StartingRate` | 0, which means none |
| `Trial.Window` | 10 seconds |
| `Trial.SettleReadings`, `Trial.MaxReadings` | 3 final readings, of 12 at most |
| `Trial.SettleTolerance`, `Drift.Tolerance` | A tenth of each limit |
| `Trial.BorderlineMargin` | 10% of a limit, on either side |
| `Trial.MaxShortfall` | 1% of a reading's requests |
| `Repeats` | 3 required passes, 1 extra pass and 2 retries for each rate |
| `Drift.RatesBetweenBaselines` | 3 |
| `Drift.Retries` | 3 unsteady baselines in the whole search |

To climb in big steps and then close in, set `Resolution`. To skip the low steps of a cluster that you've searched before, set `StartingRate`. The climb then begins at the highest step that's at or below it, and goes back to a skipped step if that was too high.

```go
// After the next release. If the last search found no safe rate, no step is skipped.
plan.StartingRate, _ = safeRate(report)
report, err = safeload.Run(context.Background(), plan, generate)
```

## Read the report
Read the ending first. Only the first two mean that the search ran its course.

| Ending | What it means |
|-|-|
| reached ceiling | The ceiling cleared, so the service may be able to carry more. |
| recovered | The service was overloaded, and was healthy again at a lower rate. Any narrowing is finished. |
| not recovered | After an overload, no rate cleared on the way down, and even the baseline rate was overloaded. |
| generator limited | The generator couldn't send the next rate. |
| never settled | The next rate's readings wouldn't agree, or their latency kept rising. |
| no baseline | The service couldn't carry even the baseline rate. |
| drifted | The baseline was unsteady more often than the plan allows. |
| unfinished | The search hasn't ended. |

After any of the others, a supported rate is only what the service carried earlier, and it may now fail even the baseline. "Generator limited" and "never settled" can also follow an overload from which nothing recovered, so look for recovery trials in the evidence.

The report has three rates, and each is nil if there is none.
- **The supported rate** is the highest that a climb or a narrow trial cleared, in trials that count, with no overload on the way up since at that rate or below.
- **The recovery rate** is that of the last recovery that cleared and counts. There's none if there's no supported rate, or if a ramp or a climb has been overloaded since. Nor is there one until the latest overload on the way up has been followed by a recovery that cleared and then a steady baseline, even in a void round. With narrowing, it can come with an ending other than "recovered".
- **The overload rate** is that of the latest counted trial that declared an overload on the way up. There's none if the supported rate is at or above it. An overload that doesn't count isn't given, though it may be lower.

`Trials` is the evidence. It gives each trial's readings, its verdict, what was then decided, and whether it counts. [report.go](hosts/go/safeload/report.go) explains each part.

## Limits
**Your generator**
- The library takes its word for what it sent, and can't stop it from sending more than was asked.
- A hang that blocks the generator before it sends anything ends as "generator limited". The generator should count blocked requests as sent.
- With random arrivals, chance leaves some readings short, and one short reading spoils a trial. Raise `MaxShortfall`. At a baseline of 1,000, 4% was enough in our runs, and 1% seldom was.
- Each answer is taken to be as slow as its bucket's bound, so give your histogram a bound at the latency limit.

**What a search can miss**
- A pass only covers the time that its trial ran. With the default plan a rate can clear in 90 seconds, and a ramp in 30, so a service that's slower to fail needs a longer window or more passes.
- A slow rise in latency goes unnoticed. With the default plan and a tolerance of 20 ms, a rate can clear while it gains 3 ms with every reading. More required passes sharpen the check.
- With just one required pass, a rise has nothing to be compared with, and a stall that comes and goes can be taken for a warm-up.
- Noise can hide a drift that's just beyond the tolerance. So can the **rule for stray errors**, by which readings with a and b failed requests always count as having the same errors if (a − b)² ≤ 9 × (a + b). With 10,000 requests in a reading, a baseline can go from no errors to 0.09% and still be steady. A longer window or a higher baseline rate helps.

**What can give a low answer, or none**
- At tens of requests a second, one stray error is over the limit, and can invent an overload. A longer window is the cure.
- A cold baseline that passes sets the standard, and the warm service may then look like a drift. Warm the service before you search.
- A service that's slow to heal gets a low recovery rate, or none, since the search steps down while it's still draining. A longer window gives it time. More retries only wait out clear failures at the baseline rate, so they won't raise a low recovery rate.
- A search that has skipped steps, and gives up before any rate has cleared, has no supported rate. Search again from a lower starting rate.
- The supported rate is only as fine as your step up or your resolution, and the recovery rate as your step down.

**What a search does to the service**
- A ramp that's overloaded is held until its retries run out, which is three trials with the default plan.
- Narrowing overloads the service several times. With steps of 1,000, that's up to four more at a resolution of 100, and nine at a resolution of 1. Void rounds, overloaded ramps and a starting rate that's too high add to that.

## What's proved, and what's only tested
The rules that NOTES.md says must always hold are **proved** of the Stet library, for every plan and every series of readings, and so is all that's listed next. Plans and readings are checked at run time as they come in, and the proofs start from the readings as your generator reports them.

**The search**
- Every setting reaches the plan unchanged, and is only refused if it's outside its range in [plan.stet](plan.stet). A reading is only refused if it's impossible or out of turn, and then nothing changes.
- Every search ends, as long as it's given readings. Nothing makes it panic, though it can run out of memory.
- No request is above the ceiling, or more than the permitted step above the trial before it. The rate only rises after a pass.
- Until there has been a breach, no climb is below the step that the starting rate gives.
- A narrow trial is only requested if there's a resolution, and every overload on the way up has been followed by a recovery that cleared and then a steady baseline.

**Each trial**
- A reading is measured as over a limit exactly when its counts are.
- A trial ends as soon as its final readings agree, or at the most readings that the plan allows.
- Its verdict is the one that the table above gives, so it never passes if the generator fell short. A reading over a limit makes it a clear or borderline failure, unless a later one sent something and kept within the limits.
- Other than in a baseline, a rate is held until it's decided, and it's cleared or declared overloaded exactly as described above.

**The report**
- It lists every finished trial. One counts exactly when the baselines on either side of it were steady.
- A supported rate or a recovery rate has the required passes in a row, all of them counted. Only the first can have a reading over a limit, in its warm-up, and none has risen by more than the settle tolerance since their row began.
- The three rates are exactly as described above. Only a search with a starting rate can lose its recovery rate by having no supported rate.
- A recovery rate is below the overload that it followed, and the supported rate is at most a step below that overload. A recovery rate is never above the supported rate, or above an earlier recovery that cleared and counts.
- "Reached ceiling" comes with the ceiling as its supported rate. "Recovered" comes with a supported rate and a recovery rate, and with any resolution, an overload rate that's above the supported rate by no more than that. Without a resolution, no other report has a recovery rate.
- A search only ends as "no baseline" if there was a breach, and as "not recovered" if a recovery trial at the baseline rate had one.

The rest is **only tested**, by examples and by generated searches that are compared trial for trial with a plain version in [model.tests](model.tests).
- The route is only tested: that the climb begins no higher than the starting rate's step, which rate comes next, where a void round starts again, and when baselines are run.
- So is the rest of the choice of ending, and that a search doesn't give up too soon, and so finds the best rates that the plan allows. The proof that it ends gives no number of trials.
- Take a service that fails at once above a fixed capacity, settles below it and recovers, and a generator that keeps up. It's tested to get the same answers from any starting rate, and despite a stall on a ramp, and to recover if it's slow to heal, for as long as the retries last. With other services, a starting rate can change the answer.
- The Go package is only tested, including canceling, goroutines that share a search, and the examples above.

## Work on it
Start at [safeload.stet](safeload.stet), whose claims are marked with the rules of NOTES.md that they keep. Nothing in proofs/ runs, and nor does proved.stet. The tests share fixtures.tests and harness.tests. A change has to pass `stet prove --thorough`, and then `stet test --thorough --scripts`, which runs the Go tests too.

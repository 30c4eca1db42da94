package safeload

import (
	"context"
	"errors"
	"math"
	"math/rand"
	"reflect"
	"testing"
	"time"
)

func run(t *testing.T, plan Plan, service func(Request) Reading) Report {
	t.Helper()
	report, err := Run(context.Background(), plan, func(_ context.Context, r Request) (Reading, error) {
		return service(r), nil
	})
	expectError(t, err, nil)
	return report
}

// above is a service that's healthy up to capacity.
func above(capacity int64, service func(Request) Reading) func(Request) Reading {
	return func(r Request) Reading {
		if r.Rate > capacity {
			return service(r)
		}
		return healthy(r)
	}
}

func taking(latency time.Duration) func(Request) Reading {
	return func(r Request) Reading { return answered(r, latency) }
}

func expectEqual(t *testing.T, got, want any) {
	t.Helper()
	if !reflect.DeepEqual(got, want) {
		t.Errorf("got %+v, want %+v", got, want)
	}
}

func TestTheReportHasBothRatesAndTheEvidence(t *testing.T) {
	plan := testPlan()
	plan.StepDown = 70
	limit := int64(300)
	report := run(t, plan, func(r Request) Reading {
		if r.Rate <= limit {
			return healthy(r)
		}
		limit = 200
		return Reading{Elapsed: r.Window, Sent: 4000, Errors: 900, Latencies: []Bucket{{Forever, 3000}}}
	})

	expectEqual(t, report.Ending, Recovered)
	expectEqual(t, report.Supported, &Finding{Rate: 300, FirstTrial: 7, LastTrial: 9})
	expectEqual(t, report.Recovery, &Finding{Rate: 160, FirstTrial: 16, LastTrial: 18})
	expectEqual(t, report.Overload, &Overload{Rate: 400, Trial: 13})

	swamped := Measurement{10 * time.Second, 4000, 1000, 25 * Percent, Forever}
	readings := []Measurement{swamped, swamped, swamped}
	expectEqual(t, report.Trials[13], Trial{Climb, 400, readings, Failed, Overloaded, Counted})
}

func TestANarrowedSearchGivesAllThreeRates(t *testing.T) {
	plan := DefaultPlan(1000, 8000, 1000, exampleLimits)
	plan.Resolution = 100
	limit := int64(4150)
	report := run(t, plan, func(r Request) Reading {
		if r.Rate > limit {
			limit = 3200
			return answered(r, 900*time.Millisecond)
		}
		limit = 4150
		return answered(r, 50*time.Millisecond)
	})

	expectEqual(t, report.Ending, Recovered)
	expectEqual(t, len(report.Trials), 49)
	expectEqual(t, report.Trials[25].Purpose, Narrow)
	expectEqual(t, report.Supported, &Finding{Rate: 4125, FirstTrial: 41, LastTrial: 43})
	expectEqual(t, report.Recovery, &Finding{Rate: 3000, FirstTrial: 45, LastTrial: 47})
	expectEqual(t, report.Overload, &Overload{Rate: 4187, Trial: 44})
}

func TestTheWidestGapAmongTheLargestRatesIsNarrowedToOneRequest(t *testing.T) {
	const capacity = math.MaxInt64 - 12345
	plan := DefaultPlan(1, math.MaxInt64, math.MaxInt64, testPlan().Trial.Limits)
	plan.Resolution, plan.Trial.Window = 1, time.Second
	report := run(t, plan, above(capacity, taking(time.Second)))

	expectEqual(t, report.Ending, Recovered)
	expectEqual(t, report.Supported.Rate, int64(capacity))
	expectEqual(t, report.Overload.Rate, int64(capacity+1))
}

func TestASupportedRateCanStartTheNextSearch(t *testing.T) {
	plan := DefaultPlan(1000, 50_000, 1000, exampleLimits)
	service := above(41_500, taking(time.Second))
	first := run(t, plan, service)
	plan.StartingRate = first.Supported.Rate
	second := run(t, plan, service)

	expectEqual(t, []int64{first.Supported.Rate, second.Supported.Rate}, []int64{41_000, 41_000})
	expectEqual(t, []int{len(first.Trials), len(second.Trials)}, []int{402, 48})
}

func TestTheLargestStartingRateCanBeTooHigh(t *testing.T) {
	plan := DefaultPlan(1, math.MaxInt64, math.MaxInt64/2, testPlan().Trial.Limits)
	plan.StartingRate, plan.Trial.Window = math.MaxInt64, time.Second
	report := run(t, plan, above(math.MaxInt64-1, taking(time.Second)))

	expectEqual(t, report.Ending, Recovered)
	expectEqual(t, report.Supported.Rate, int64(1+math.MaxInt64/2))
	expectEqual(t, report.Overload, &Overload{Rate: math.MaxInt64, Trial: 2})
}

func TestEachEndingArrives(t *testing.T) {
	jittery := func(r Request) Reading { return answered(r, time.Duration(r.Reading%2)*50*time.Millisecond) }
	after := func(trial int64, latency time.Duration) func(Request) Reading {
		return func(r Request) Reading {
			if r.Trial > trial {
				return answered(r, latency)
			}
			return healthy(r)
		}
	}

	for _, c := range []struct {
		service  func(Request) Reading
		ending   Ending
		trial    int
		verdict  Verdict
		decision Decision
		standing Standing
	}{
		{healthy, ReachedCeiling, 0, Passed, Cleared, SteadyBaseline},
		{taking(95 * time.Millisecond), ReachedCeiling, 3, BorderlinePass, Repeat, Counted},
		{above(100, taking(100*time.Millisecond+1)), Recovered, 6, BorderlineFail, Overloaded, Counted},
		{after(4, time.Second), NotRecovered, 4, Passed, Repeat, Voided},
		{above(100, func(Request) Reading { return Reading{} }), GeneratorLimited, 6, FellShort, Inconclusive, Counted},
		{above(100, jittery), NeverSettled, 6, Unsettled, Inconclusive, Counted},
		{jittery, NeverSettled, 3, Unsettled, Inconclusive, UnsteadyBaseline},
		{taking(time.Second), NoBaseline, 3, Failed, Inconclusive, UnsteadyBaseline},
		{after(4, 40*time.Millisecond), Drifted, 13, Passed, Repeat, UnsteadyBaseline},
	} {
		report := run(t, testPlan(), c.service)
		trial := report.Trials[c.trial]
		expectEqual(t,
			[]any{report.Ending, trial.Verdict, trial.Decision, trial.Standing},
			[]any{c.ending, c.verdict, c.decision, c.standing})
	}
}

// failingAtRandom is a service that fails each request with the same small chance.
func failingAtRandom(chance float64, seed int64) func(Request) Reading {
	random := rand.New(rand.NewSource(seed))
	untilFailure := func() float64 { return random.ExpFloat64() / chance }
	return func(r Request) Reading {
		reading := healthy(r)
		for at := untilFailure(); at < float64(reading.Sent); at += untilFailure() {
			reading.Errors++
			reading.Latencies[0].Count--
		}
		return reading
	}
}

func TestAServiceThatFailsAFewRequestsAtRandomGetsItsRates(t *testing.T) {
	found := 0
	for seed := range int64(100) {
		steady := failingAtRandom(0.0002, seed)
		report := run(t, DefaultPlan(1000, 8000, 500, exampleLimits), func(r Request) Reading {
			if r.Rate > 4150 {
				return answered(r, time.Second)
			}
			return steady(r)
		})
		if report.Ending == Recovered && report.Supported.Rate == 4000 && report.Recovery.Rate == 4000 {
			found++
		}
	}
	expectEqual(t, found, 100)
}

func TestACanceledRunSendsNoMoreLoadAndKeepsItsEvidence(t *testing.T) {
	ctx, cancel := context.WithCancel(context.Background())
	defer cancel()
	report, err := Run(ctx, testPlan(), func(ctx context.Context, r Request) (Reading, error) {
		expectError(t, ctx.Err(), nil)
		if r.Trial == 16 {
			cancel()
		}
		return healthy(r), nil
	})

	expectError(t, err, context.Canceled)
	expectEqual(t, report.Ending, Unfinished)
	// 400 has passed three times, but no baseline has vouched for that yet.
	expectEqual(t, report.Trials[15].Standing, Unchecked)
	expectEqual(t, report.Supported.Rate, int64(300))
}

func TestARunThatCannotStartNeverCallsTheGenerator(t *testing.T) {
	generate := func(_ context.Context, r Request) (Reading, error) {
		t.Errorf("the generator was asked for %+v", r)
		return healthy(r), nil
	}
	plan := DefaultPlan(1000, 8000, 1000, exampleLimits)

	ctx, cancel := context.WithCancel(context.Background())
	cancel()
	report, err := Run(ctx, plan, generate)
	expectError(t, err, context.Canceled)
	expectEqual(t, report, Report{Ending: Unfinished})

	plan.StepUp = 0
	_, err = Run(context.Background(), plan, generate)
	expectError(t, err, ErrInvalidPlan)
}

// runCanceledAt cancels a search of a healthy service during one reading, for which the generator
// returns what it has so far, and no error.
func runCanceledAt(plan Plan, trial, reading int64, soFar func(Request) Reading) (Report, error) {
	ctx, cancel := context.WithCancel(context.Background())
	defer cancel()
	return Run(ctx, plan, func(_ context.Context, r Request) (Reading, error) {
		if r.Trial == trial && r.Reading == reading {
			cancel()
			return soFar(r), nil
		}
		return healthy(r), nil
	})
}

// stoppedEarly is the first second of a healthy reading.
func stoppedEarly(r Request) Reading {
	r.Window = time.Second
	return healthy(r)
}

// abandoned is the same, but the generator didn't wait for its last four answers.
func abandoned(r Request) Reading {
	reading := stoppedEarly(r)
	reading.Latencies[0].Count -= 4
	return reading
}

func TestACancelIsBlamedOnNeitherTheGeneratorNorTheService(t *testing.T) {
	plan := testPlan()
	plan.Repeats.Retries, plan.Drift.Retries = 0, 0

	// Trial 10 is the baseline that vouches for 300, and trial 11 is a ramp at 200.
	report, err := runCanceledAt(plan, 10, 2, stoppedEarly)
	expectError(t, err, context.Canceled)
	expectEqual(t, report.Ending, Unfinished)

	report, err = runCanceledAt(plan, 11, 2, abandoned)
	expectError(t, err, context.Canceled)
	expectEqual(t, report.Supported.Rate, int64(300))
}

func TestACancelDuringAnyReadingGivesTheReportFromBeforeIt(t *testing.T) {
	plan := testPlan()
	for _, retries := range []int64{0, 2} {
		plan.Repeats.Retries, plan.Drift.Retries = retries, retries
		search, request := start(t, plan)
		for ok := true; ok; request, ok, _ = search.Next() {
			before, err := search.Report()
			expectError(t, err, nil)

			for name, soFar := range map[string]func(Request) Reading{
				"all of it":     healthy,
				"stopped early": stoppedEarly,
				"abandoned":     abandoned,
				"nothing":       func(Request) Reading { return Reading{} },
				"impossible":    func(Request) Reading { return Reading{Errors: 1} },
			} {
				report, err := runCanceledAt(plan, request.Trial, request.Reading, soFar)
				if !errors.Is(err, context.Canceled) || !reflect.DeepEqual(report, before) {
					t.Errorf("%+v, %s: got %d trials and the error %v, want %d and a cancel",
						request, name, len(report.Trials), err, len(before.Trials))
				}
			}
			expectError(t, search.Record(request, healthy(request)), nil)
		}
	}
}

func TestARunStopsAtAGeneratorsFailureOrABadReading(t *testing.T) {
	broken := errors.New("the generator crashed")
	for want, failure := range map[error]error{broken: broken, ErrNegativeNumber: nil} {
		report, err := Run(context.Background(), testPlan(), func(_ context.Context, r Request) (Reading, error) {
			if r.Trial == 2 {
				return Reading{Sent: -1}, failure
			}
			return healthy(r), nil
		})
		expectError(t, err, want)
		expectEqual(t, len(report.Trials), 2)
	}
}

func TestALongSearchWithLargeHistograms(t *testing.T) {
	plan := testPlan()
	plan.BaselineRate, plan.StepUp, plan.Ceiling = 10_000, 10_000, 2_000_000
	report := run(t, plan, func(r Request) Reading {
		reading := healthy(r)
		if r.Purpose == Baseline {
			// One bucket for each answer, in falling order.
			reading.Latencies = make([]Bucket, reading.Sent)
			for i := range reading.Latencies {
				reading.Latencies[i] = Bucket{time.Duration(reading.Sent-int64(i)) * 200, 1}
			}
		}
		return reading
	})

	expectEqual(t, report.Supported.Rate, plan.Ceiling)
	expectEqual(t, report.Trials[0].Readings[0].Latency, 19800*time.Microsecond)
}

func TestLessThanAMicrosecondCanTurnAPassIntoAFailure(t *testing.T) {
	firstVerdict := func(plan Plan, service func(Request) Reading) Verdict {
		return run(t, plan, service).Trials[0].Verdict
	}

	plan := testPlan()
	plan.Trial.Limits.Latency = 100*time.Millisecond + 900
	expectEqual(t, firstVerdict(plan, taking(100*time.Millisecond)), BorderlinePass)
	expectEqual(t, firstVerdict(plan, taking(100*time.Millisecond+901)), BorderlineFail)

	plan.Trial.MaxShortfall = 0
	expectEqual(t, firstVerdict(plan, healthy), Passed)
	expectEqual(t, firstVerdict(plan, func(r Request) Reading {
		reading := healthy(r)
		reading.Elapsed++
		return reading
	}), FellShort)

	plan.Drift.Tolerance.Latency = time.Millisecond + 900
	for gap, ending := range map[time.Duration]Ending{time.Millisecond: ReachedCeiling, time.Millisecond + 901: Drifted} {
		report := run(t, plan, func(r Request) Reading {
			return answered(r, 20*time.Millisecond+gap*time.Duration(min(r.Trial, 1)))
		})
		expectEqual(t, report.Ending, ending)
	}
}

func TestABucketWhoseBoundIsTheLimitIsWithinIt(t *testing.T) {
	for _, limit := range []time.Duration{time.Second / 3, 1 << 27, Forever} {
		plan := testPlan()
		plan.Trial.Limits.Latency = limit
		expectEqual(t, run(t, plan, taking(limit)).Ending, ReachedCeiling)
	}
}

func TestAToleranceAsWideAsABucketCoversIt(t *testing.T) {
	const width time.Duration = 1 << 23
	plan := testPlan()
	plan.Trial.SettleTolerance.Latency, plan.Drift.Tolerance.Latency = width, width

	wavering := func(r Request) Reading { return answered(r, width*time.Duration(4+r.Reading%2)) }
	expectEqual(t, run(t, plan, wavering).Ending, ReachedCeiling)

	movedUp := func(r Request) Reading { return answered(r, width*time.Duration(4+min(r.Trial, 1))) }
	expectEqual(t, run(t, plan, movedUp).Ending, ReachedCeiling)
}

func TestEveryTimeIsJudgedAndReportedExactly(t *testing.T) {
	random := rand.New(rand.NewSource(1))
	upTo := func(most time.Duration) time.Duration { return 1 + time.Duration(random.Int63n(int64(most))) }
	for range 300 {
		limit, usual, tolerance := upTo(time.Second), upTo(time.Second), upTo(time.Second)
		window := upTo(time.Minute)
		// Each rule is tried just inside its edge, on it, or just outside.
		excess := time.Duration(random.Intn(3) - 1)
		expectWithin := func(rule string, isWithin bool) {
			if isWithin != (excess <= 0) {
				t.Errorf("%s: misjudged a time that's %v over its edge", rule, excess)
			}
		}

		plan := testPlan()
		plan.Trial.Limits.Latency = limit
		first := run(t, plan, taking(limit+excess)).Trials[0]
		expectWithin("limit", first.Verdict == BorderlinePass)
		expectEqual(t, first.Readings[0].Latency, limit+excess)

		plan.Trial.Limits.Latency = time.Minute
		plan.Trial.SettleTolerance.Latency, plan.Drift.Tolerance.Latency = tolerance, tolerance
		moved := func(times int64) time.Duration { return usual + (tolerance+excess)*time.Duration(times) }
		report := run(t, plan, func(r Request) Reading { return answered(r, moved(r.Reading%2)) })
		expectWithin("settling", report.Ending == ReachedCeiling)
		report = run(t, plan, func(r Request) Reading { return answered(r, moved(min(r.Trial, 1))) })
		expectWithin("drift", report.Ending == ReachedCeiling)

		// At this rate, a reading owes one request for each nanosecond.
		plan = DefaultPlan(1e9, 1e9, 1e9, plan.Trial.Limits)
		plan.Trial.Window, plan.Trial.MaxShortfall = window, 0
		first = run(t, plan, func(r Request) Reading {
			expectEqual(t, r.Window, window)
			return Reading{window + excess, int64(window), 0, []Bucket{{usual, int64(window)}}}
		}).Trials[0]
		expectWithin("shortfall", first.Verdict == Passed)
		expectEqual(t, first.Readings[0].Elapsed, window+excess)
	}
}

// The Stet tests run their searches with a copy of these numbers, in fixtures.tests.
func TestTheDefaultPlan(t *testing.T) {
	tolerance := Tolerance{Latency: 20 * time.Millisecond, Errors: 100}
	expectEqual(t, DefaultPlan(1000, 8000, 1000, exampleLimits), Plan{
		BaselineRate: 1000,
		Ceiling:      8000,
		StepUp:       1000,
		StepDown:     1000,
		Trial: TrialRules{
			Limits:           Limits{Percentile: 990_000, Latency: 200 * time.Millisecond, Errors: 1000},
			Window:           10 * time.Second,
			SettleReadings:   3,
			SettleTolerance:  tolerance,
			MaxReadings:      12,
			BorderlineMargin: 100_000,
			MaxShortfall:     10_000,
		},
		Repeats: RepeatRules{RequiredPasses: 3, ExtraPasses: 1, Retries: 2},
		Drift:   DriftRules{RatesBetweenBaselines: 3, Tolerance: tolerance, Retries: 3},
	})
}

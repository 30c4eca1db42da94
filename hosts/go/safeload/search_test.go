package safeload

import (
	"errors"
	"strings"
	"sync"
	"sync/atomic"
	"testing"
	"time"
)

// exampleLimits are those of README.md's example.
var exampleLimits = Limits{Percentile: 99 * Percent, Latency: 200 * time.Millisecond, Errors: 0.1 * Percent}

func testPlan() Plan {
	limits := Limits{Percentile: 99 * Percent, Latency: 100 * time.Millisecond, Errors: 1 * Percent}
	return DefaultPlan(100, 450, 100, limits)
}

// answered is a reading in which the whole load was sent, and every answer took latency.
func answered(request Request, latency time.Duration) Reading {
	sent := request.Rate * int64(request.Window/time.Second)
	return Reading{Elapsed: request.Window, Sent: sent, Latencies: []Bucket{{latency, sent}}}
}

func healthy(request Request) Reading { return answered(request, 20*time.Millisecond) }

func start(t *testing.T, plan Plan) (*Search, Request) {
	t.Helper()
	search, err := NewSearch(plan)
	if err != nil {
		t.Fatal(err)
	}
	t.Cleanup(search.Close)
	request, _, err := search.Next()
	expectError(t, err, nil)
	return search, request
}

func expectError(t *testing.T, got, want error) {
	t.Helper()
	if !errors.Is(got, want) {
		t.Errorf("got the error %v, want %v", got, want)
	}
}

func TestTheFirstRequestIsABaseline(t *testing.T) {
	_, request := start(t, testPlan())
	if want := (Request{Purpose: Baseline, Rate: 100, Window: 10 * time.Second}); request != want {
		t.Errorf("got %+v, want %+v", request, want)
	}
}

func TestAnInvalidPlanSaysWhatIsWrong(t *testing.T) {
	for mention, spoil := range map[string]func(*Plan){
		"above the ceiling":            func(p *Plan) { p.Ceiling = 99 },
		"step up":                      func(p *Plan) { p.StepUp = 0 },
		"step down":                    func(p *Plan) { p.StepDown = -1 },
		"resolution":                   func(p *Plan) { p.Resolution = -1 },
		"starting rate":                func(p *Plan) { p.StartingRate = 451 },
		"percentile":                   func(p *Plan) { p.Trial.Limits.Percentile = 101 * Percent },
		"window":                       func(p *Plan) { p.Trial.Window = 0 },
		"enough readings":              func(p *Plan) { p.Trial.MaxReadings = 2 },
		"shortfall":                    func(p *Plan) { p.Trial.MaxShortfall = 100 * Percent },
		"one pass":                     func(p *Plan) { p.Repeats.RequiredPasses = 0 },
		"baseline rate must":           func(p *Plan) { p.BaselineRate = 0 },
		"latency limit":                func(p *Plan) { p.Trial.Limits.Latency = 0 },
		"error limit":                  func(p *Plan) { p.Trial.Limits.Errors = 100 * Percent },
		"two readings":                 func(p *Plan) { p.Trial.SettleReadings = 1 },
		"settle tolerance for latency": func(p *Plan) { p.Trial.SettleTolerance.Latency = -time.Second },
		"settle tolerance for errors":  func(p *Plan) { p.Trial.SettleTolerance.Errors = -1 },
		"borderline margin":            func(p *Plan) { p.Trial.BorderlineMargin = -1 },
		"extra passes":                 func(p *Plan) { p.Repeats.ExtraPasses = -1 },
		"rate's retries":               func(p *Plan) { p.Repeats.Retries = -1 },
		"between baselines":            func(p *Plan) { p.Drift.RatesBetweenBaselines = 0 },
		"baseline's retries":           func(p *Plan) { p.Drift.Retries = -1 },
		"drift tolerance for errors":   func(p *Plan) { p.Drift.Tolerance.Errors = -1 },
		"drift tolerance for latency":  func(p *Plan) { p.Drift.Tolerance.Latency = -time.Second },
	} {
		plan := testPlan()
		spoil(&plan)
		_, err := NewSearch(plan)
		if !errors.Is(err, ErrInvalidPlan) || !strings.Contains(err.Error(), mention) {
			t.Errorf("got %v, want an invalid plan that mentions %q", err, mention)
		}
	}
}

func TestAPercentileThatLeavesOutPercentIsRefused(t *testing.T) {
	planAt := func(percentile Share) Plan {
		plan := DefaultPlan(1000, 8000, 1000, exampleLimits)
		plan.Trial.Limits.Percentile = percentile
		return plan
	}

	for _, percentile := range []Share{99, 9_999} {
		_, err := NewSearch(planAt(percentile))
		if !errors.Is(err, ErrInvalidPlan) || !strings.Contains(err.Error(), "from 1% to 100%") {
			t.Errorf("for %d, got %v, want an invalid plan that gives the range", percentile, err)
		}
	}
	start(t, planAt(10_000))
}

func TestARefusedReadingCanBeTakenAgain(t *testing.T) {
	search, request := start(t, testPlan())
	expectError(t, search.Record(request, Reading{Sent: -1}), ErrNegativeNumber)
	expectError(t, search.Record(request, answered(request, -time.Nanosecond)), ErrNegativeNumber)
	expectError(t, search.Record(request, Reading{Sent: 1, Errors: 2}), ErrTooManyOutcomes)
	expectError(t, search.Record(Request{}, healthy(request)), ErrWrongRequest)
	expectError(t, search.Record(request, healthy(request)), nil)
	expectError(t, search.Record(request, healthy(request)), ErrWrongRequest)
}

func TestAClosedSearchRefusesCalls(t *testing.T) {
	search, request := start(t, testPlan())
	search.Close()
	_, _, err := search.Next()
	expectError(t, err, ErrClosed)
	expectError(t, search.Record(request, healthy(request)), ErrClosed)
}

func TestAReportOutlivesItsSearch(t *testing.T) {
	search, request := start(t, DefaultPlan(1000, 8000, 1000, exampleLimits))
	for ; request.Trial == 0; request, _, _ = search.Next() {
		if err := search.Record(request, answered(request, 50*time.Millisecond)); err != nil {
			t.Fatal(err)
		}
	}
	report, err := search.Report()
	expectError(t, err, nil)

	search.Close()
	search.Close()
	reading := Measurement{Elapsed: 10 * time.Second, Sent: 10_000, Latency: 50 * time.Millisecond}
	readings := []Measurement{reading, reading, reading}
	expectEqual(t, report.Trials, []Trial{{Baseline, 1000, readings, Passed, Cleared, SteadyBaseline}})
	_, err = search.Report()
	expectError(t, err, ErrClosed)
}

func TestGoroutinesThatRaceRecordEachReadingOnce(t *testing.T) {
	search, first := start(t, testPlan())
	var accepted atomic.Int64
	var group sync.WaitGroup
	for range 8 {
		group.Add(1)
		go func() {
			defer group.Done()
			for {
				request, ok, err := search.Next()
				if !ok {
					expectError(t, err, nil)
					return
				}
				if err := search.Record(request, healthy(request)); err == nil {
					accepted.Add(1)
				} else if err != ErrFinished {
					expectError(t, err, ErrWrongRequest)
				}
			}
		}()
	}
	group.Wait()

	// Three baselines, two ramps and three passes at each of five rates take three readings each.
	if got := accepted.Load(); got != 60 {
		t.Errorf("%d readings were accepted, want 60", got)
	}
	expectError(t, search.Record(first, healthy(first)), ErrFinished)
}

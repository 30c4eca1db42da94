package safeload

// #include "lib/safeload.h"
import "C"

import "time"

// Share is a fraction in parts per million. Write one as 99.9 * Percent, since a bare 99 is 0.0099%.
type Share int64

// Percent is untyped, so that a constant such as 0.1 * Percent is an exact Share.
const Percent = 10_000

// Plan is what the operator asks of a search. Rates are in requests per second.
// Start from DefaultPlan, and change what doesn't suit.
type Plan struct {
	// BaselineRate is a light load that the service is known to carry. Baselines run at it, and the
	// climb's steps start there.
	BaselineRate int64
	// No trial runs above Ceiling.
	Ceiling int64
	// No trial is more than StepUp above the one before it, or above zero if it's the first.
	StepUp int64
	// StepDown is how far the rate drops each time that the service fails to recover.
	StepDown int64
	// After an overload, the search closes in until the supported rate is within Resolution of one.
	// That overloads the service several times more. Zero, the default, means no narrowing.
	Resolution int64
	// The climb begins at the highest of its steps that's at or below StartingRate, such as the last
	// search's supported rate. It must be from BaselineRate to Ceiling, or zero, the default, for none.
	StartingRate int64

	Trial   TrialRules
	Repeats RepeatRules
	Drift   DriftRules
}

// Limits is what the service has to deliver: at least Percentile of its good answers take no longer
// than Latency, and at most Errors of the requests go without one. Percentile must be from 1% to 100%.
type Limits struct {
	Percentile Share
	Latency    time.Duration
	Errors     Share
}

// Tolerance is how far apart two measurements may be, and still count as the same. Make Latency at
// least as wide as a histogram bucket, or a percentile that lies between two will never settle.
//
// Two readings with a and b failed requests also count as having the same errors if
// (a − b)² ≤ 9 × (a + b), however small Errors is, since chance could explain that gap.
type Tolerance struct {
	Latency time.Duration
	Errors  Share
}

// TrialRules says how a trial is run and judged.
type TrialRules struct {
	Limits Limits
	// Window is how long each reading takes.
	Window time.Duration
	// A trial has settled once SettleReadings in a row count as the same, by SettleTolerance.
	// That's also how far a pass's latency may rise above the first of the passes in a row.
	SettleReadings  int64
	SettleTolerance Tolerance
	// A trial ends after MaxReadings, even if it hasn't settled.
	MaxReadings int64
	// A reading is borderline if it's within BorderlineMargin of a limit, on either side.
	BorderlineMargin Share
	// MaxShortfall is the share of a reading's requests that the generator may leave unsent.
	// A generator with random arrivals needs more than DefaultPlan's 1%.
	MaxShortfall Share
}

// RepeatRules says how many trials it takes to decide about one rate.
type RepeatRules struct {
	// A rate has to pass RequiredPasses times in a row.
	RequiredPasses int64
	// It needs ExtraPasses more once any of its trials has been less than a clear pass.
	ExtraPasses int64
	// Retries is how many times to try again after a borderline failure, a shortfall or an
	// unsettled trial. A clear failure on a ramp, or in a recovery at the baseline rate, uses one too.
	Retries int64
}

// DriftRules says how the search watches for a test environment that drifts.
type DriftRules struct {
	// The baseline is repeated after RatesBetweenBaselines rates have cleared, and at the end.
	RatesBetweenBaselines int64
	// Tolerance is how far a baseline may be from the first one that passed, in either direction.
	// They're compared by the middle of their final readings.
	Tolerance Tolerance
	// Retries is how many baselines may be unsteady, over the whole search, without ending it.
	Retries int64
}

// DefaultPlan returns a plan that steps up and down by step, with tolerances of a tenth of the limits.
func DefaultPlan(baselineRate, ceiling, step int64, limits Limits) Plan {
	tolerance := Tolerance{Latency: limits.Latency / 10, Errors: limits.Errors / 10}
	return Plan{
		BaselineRate: baselineRate,
		Ceiling:      ceiling,
		StepUp:       step,
		StepDown:     step,
		Trial: TrialRules{
			Limits:           limits,
			Window:           10 * time.Second,
			SettleReadings:   3,
			SettleTolerance:  tolerance,
			MaxReadings:      12,
			BorderlineMargin: 10 * Percent,
			MaxShortfall:     1 * Percent,
		},
		Repeats: RepeatRules{RequiredPasses: 3, ExtraPasses: 1, Retries: 2},
		Drift:   DriftRules{RatesBetweenBaselines: 3, Tolerance: tolerance, Retries: 3},
	}
}

func (p Plan) toC() C.safeload_Settings {
	return C.safeload_Settings{
		baseline_rate:           C.int64_t(p.BaselineRate),
		ceiling:                 C.int64_t(p.Ceiling),
		step_up:                 C.int64_t(p.StepUp),
		step_down:               C.int64_t(p.StepDown),
		resolution:              C.int64_t(p.Resolution),
		starting_rate:           C.int64_t(p.StartingRate),
		percentile:              C.int64_t(p.Trial.Limits.Percentile),
		latency_limit:           C.int64_t(p.Trial.Limits.Latency),
		error_limit:             C.int64_t(p.Trial.Limits.Errors),
		window:                  C.int64_t(p.Trial.Window),
		settle_readings:         C.int64_t(p.Trial.SettleReadings),
		settle_latency:          C.int64_t(p.Trial.SettleTolerance.Latency),
		settle_errors:           C.int64_t(p.Trial.SettleTolerance.Errors),
		max_readings:            C.int64_t(p.Trial.MaxReadings),
		borderline_margin:       C.int64_t(p.Trial.BorderlineMargin),
		max_shortfall:           C.int64_t(p.Trial.MaxShortfall),
		required_passes:         C.int64_t(p.Repeats.RequiredPasses),
		extra_passes:            C.int64_t(p.Repeats.ExtraPasses),
		trial_retries:           C.int64_t(p.Repeats.Retries),
		rates_between_baselines: C.int64_t(p.Drift.RatesBetweenBaselines),
		drift_latency:           C.int64_t(p.Drift.Tolerance.Latency),
		drift_errors:            C.int64_t(p.Drift.Tolerance.Errors),
		drift_retries:           C.int64_t(p.Drift.Retries),
	}
}

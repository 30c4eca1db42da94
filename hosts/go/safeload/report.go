package safeload

// #include "lib/safeload.h"
import "C"

import (
	"time"
	"unsafe"
)

// Report is what a search has shown.
type Report struct {
	Ending Ending
	// Supported is the highest rate that has the required passes, and wasn't overloaded afterward
	// on the way up. It's nil if there is none. Check Ending too, since it outlasts a later drift.
	Supported *Finding
	// Recovery is the last counted rate at which the service was healthy again after an overload.
	// It's nil if there is none, if Supported is, if a ramp or a climb has been overloaded since, or
	// until the latest overload has been followed by a recovery and a steady baseline. It needn't
	// mean that Ending is Recovered.
	Recovery *Finding
	// Overload is the latest counted overload on the way up. It's nil if there is none, or if the
	// supported rate is at or above it.
	Overload *Overload
	// Trials is the evidence: every finished trial, in order.
	Trials []Trial
}

// Finding is a recommended rate. The trials from FirstTrial to LastTrial are the passes behind it.
type Finding struct {
	Rate                  int64
	FirstTrial, LastTrial int
}

// Overload is a rate that was too much. Trial is the one that declared it so.
type Overload struct {
	Rate  int64
	Trial int
}

// Trial is the record of one finished trial.
type Trial struct {
	Purpose  Purpose
	Rate     int64
	Readings []Measurement
	Verdict  Verdict
	Decision Decision
	Standing Standing
}

// Measurement is what the library made of a Reading.
type Measurement struct {
	Elapsed time.Duration
	Sent    int64
	// Failed counts errors, and requests that were never heard of again.
	Failed     int64
	ErrorShare Share
	// Latency is at the plan's percentile. It's zero if there was no good answer, so Failed == Sent.
	Latency time.Duration
}

// Ending says why a search ended.
type Ending string

const (
	// Unfinished means that it hasn't.
	Unfinished Ending = "unfinished"
	// ReachedCeiling means that the ceiling passed, so the service may be able to carry more.
	ReachedCeiling Ending = "reached ceiling"
	// Recovered means that the service was overloaded, and was healthy again at a lower rate. Any
	// narrowing is finished.
	Recovered Ending = "recovered"
	// NotRecovered means that it was overloaded, and no rate on the way down then cleared. The last
	// of them, the baseline's, was overloaded too.
	NotRecovered Ending = "not recovered"
	// GeneratorLimited means that the generator couldn't send the next rate. Or, after an overload,
	// no rate on the way down cleared, and it couldn't send the baseline's.
	GeneratorLimited Ending = "generator limited"
	// NeverSettled means that the next rate's readings kept within the limits, but wouldn't settle,
	// or their latency kept rising from one trial to the next. That rate may be the first baseline's,
	// or a ramp's on the way to it. After an overload, it's the baseline rate, once no other on the
	// way down has cleared.
	NeverSettled Ending = "never settled"
	// NoBaseline means that the service couldn't carry even the baseline rate. Some trial breached
	// a limit.
	NoBaseline Ending = "no baseline"
	// Drifted means that the baseline was unsteady more often than the plan allows.
	Drifted Ending = "drifted"
)

var endings = map[C.safeload_Ending]Ending{
	C.safeload_Ending_reached_ceiling:   ReachedCeiling,
	C.safeload_Ending_recovered:         Recovered,
	C.safeload_Ending_not_recovered:     NotRecovered,
	C.safeload_Ending_generator_limited: GeneratorLimited,
	C.safeload_Ending_never_settled:     NeverSettled,
	C.safeload_Ending_no_baseline:       NoBaseline,
	C.safeload_Ending_drifted:           Drifted,
}

// Verdict says what a trial's readings show. A pass only counts if its Standing is Counted.
type Verdict string

const (
	// Passed means that the readings settled, well within the limits.
	Passed Verdict = "passed"
	// BorderlinePass means that they settled within the limits, but close to one of them.
	BorderlinePass Verdict = "borderline pass"
	// BorderlineFail means that a reading was over a limit, other than in a warm-up, but the final
	// ones weren't all far over.
	BorderlineFail Verdict = "borderline fail"
	// Failed means that every final reading was far over a limit.
	Failed Verdict = "failed"
	// FellShort means that the generator didn't send the load that it was asked for.
	FellShort Verdict = "fell short"
	// Unsettled means that the final readings were within the limits, but never agreed. Or they
	// did, but their middle latency was more than the settle tolerance above that of the first of
	// the passes in a row that the trial would have joined.
	Unsettled Verdict = "unsettled"
)

var verdicts = map[C.safeload_Verdict]Verdict{
	C.safeload_Verdict_passed:          Passed,
	C.safeload_Verdict_borderline_pass: BorderlinePass,
	C.safeload_Verdict_borderline_fail: BorderlineFail,
	C.safeload_Verdict_failed:          Failed,
	C.safeload_Verdict_fell_short:      FellShort,
	C.safeload_Verdict_unsettled:       Unsettled,
}

// Decision says what the search made of a rate, after a trial at it.
type Decision string

const (
	// Repeat means that it needed another trial.
	Repeat Decision = "repeat"
	// Cleared means that it had passed often enough. For a baseline, it was steady.
	Cleared Decision = "cleared"
	// Overloaded means that the service couldn't carry it.
	Overloaded Decision = "overloaded"
	// Inconclusive means that the search gave up on it, without showing an overload.
	Inconclusive Decision = "inconclusive"
)

var decisions = map[C.safeload_Decision]Decision{
	C.safeload_Decision_repeat:       Repeat,
	C.safeload_Decision_cleared:      Cleared,
	C.safeload_Decision_overloaded:   Overloaded,
	C.safeload_Decision_inconclusive: Inconclusive,
}

// Standing is what the baselines on either side of a trial say about it.
type Standing string

const (
	// Counted means that both were steady.
	Counted Standing = "counted"
	// Voided means that one of them wasn't.
	Voided Standing = "voided"
	// Unchecked means that it doesn't have one on each side, as when a search is stopped early.
	Unchecked Standing = "unchecked"
	// SteadyBaseline and UnsteadyBaseline are for the baselines themselves.
	SteadyBaseline   Standing = "steady"
	UnsteadyBaseline Standing = "unsteady"
)

var standings = map[C.safeload_Standing]Standing{
	C.safeload_Standing_counted:           Counted,
	C.safeload_Standing_voided:            Voided,
	C.safeload_Standing_unchecked:         Unchecked,
	C.safeload_Standing_steady_baseline:   SteadyBaseline,
	C.safeload_Standing_unsteady_baseline: UnsteadyBaseline,
}

// Report returns what the trials so far show. It may be called at any time, and outlives the search.
func (s *Search) Report() (Report, error) {
	var report Report
	err := s.call(func() C.safeload_TryStatus {
		var result C.safeload_Report
		if status := C.safeload_try_Search_report(s.heap, s.handle, &result); status != C.safeload_RETURNED {
			return status
		}
		report = reportFromC(result)
		return C.safeload_try_drop_Report(s.heap, &result)
	})
	return report, err
}

func reportFromC(from C.safeload_Report) Report {
	report := Report{
		Ending:    Unfinished,
		Supported: findingFromC(from.supported),
		Recovery:  findingFromC(from.recovery),
	}
	if from.ending.is_some {
		report.Ending = endings[from.ending.value]
	}
	if from.overload.is_some {
		report.Overload = &Overload{Rate: int64(from.overload.value.rate), Trial: int(from.overload.value.trial)}
	}
	for _, evidence := range unsafe.Slice(from.evidence.data, from.evidence.size) {
		report.Trials = append(report.Trials, trialFromC(evidence))
	}
	return report
}

func findingFromC(from C.safeload_FindingOrNone) *Finding {
	if !from.is_some {
		return nil
	}
	return &Finding{
		Rate:       int64(from.value.rate),
		FirstTrial: int(from.value.first_trial),
		LastTrial:  int(from.value.last_trial),
	}
}

func trialFromC(from C.safeload_Evidence) Trial {
	trial := Trial{
		Purpose:  purposes[from.trial.purpose],
		Rate:     int64(from.trial.rate),
		Verdict:  verdicts[from.trial.verdict],
		Decision: decisions[from.trial.decision],
		Standing: standings[from.standing],
	}
	for _, reading := range unsafe.Slice(from.trial.readings.data, from.trial.readings.size) {
		measurement := Measurement{
			Elapsed:    time.Duration(reading.elapsed),
			Sent:       int64(reading.sent),
			Failed:     int64(reading.failed),
			ErrorShare: Share(reading.error_share),
		}
		if reading.latency.is_some {
			measurement.Latency = time.Duration(reading.latency.value)
		}
		trial.Readings = append(trial.Readings, measurement)
	}
	return trial
}

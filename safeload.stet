// Directs a series of load trials, to find how much traffic a service can sustain.
//
// The host owns the load generator and the clock. It asks `next` for a request, sends that load,
// and gives `record` the reading, until there are no more requests.
//
// A comment such as "Rule 6" marks the claims that keep that rule of NOTES.md, here and elsewhere.

part proofs/safeload

import ./course { Course, Ending }
import ./drift { is_steady }
import ./evidence {
  Finding, Overload, Standing, backs, has_standing, is_best, is_counted_recovery, is_due_overload,
  is_due_recovery, overload_rate, recovery_rate, shows_recovery, standing, supported_rate, supports,
}
import ./plan { Plan, Rate }
import ./reading { BadReading, Measurement, Reading, is_impossible, measure }
import ./settings { InvalidPlan, Settings, settings_of }
import ./trial { Purpose, Trial }
import ./verdict {
  Precedent, Verdict, breaches_limit, hides_no_hang, is_complete, is_far_over, judge,
}
import ./proofs/history {
  begins_row, follows_overload, follows_pass, is_out_of_retries, is_owed_retries,
  is_rightly_decided, keeps_to_open_rate, open_overload,
}
import ./proofs/recoveries { is_within_recoveries }
import ./proofs/rules {
  has_breach_at_bottom, hides_no_rise, hides_no_stall, hides_no_swamping, is_rightly_judged,
  may_follow, may_narrow, may_run_next, respects_starting_rate,
}

// Asks the generator to send `rate` requests a second for `window` nanoseconds, and to report what
// happened.
pub data Request {
  // The trial's position in the search, and the reading's in the trial. Both count from 0.
  trial: Int,
  reading: Int,
  purpose: Purpose,
  rate: Int,
  window: Int,
}

// The reading isn't for the request that the search is waiting on.
pub type OutOfTurn = already_finished | wrong_request

pub data Report {
  // Why the search ended, or none if it hasn't.
  ending: Ending?,
  supported: Finding?,
  recovery: Finding?,
  overload: Overload?,
  // Every finished trial, in order.
  evidence: List<Evidence>,
}

pub data Evidence { trial: Trial, standing: Standing }

pub type Search {
  plan: Plan,
  course: Course,
  trials: List<Trial> = [],
  // The trials from this position on are the passes in a row that the next would join.
  row_start: Size = 0,
  // The readings so far of the trial that's under way.
  readings: List<Measurement> = [],
}
  // Rules 1 and 2, the ceiling and the step up.
  claim every at, trial in @trials { may_follow(@plan, @trials, at, trial.rate) }

  // Rules 4, 8 and 14: each trial gets the verdict that its readings call for, once it has enough.
  claim not is_complete(@plan.trial, @readings)
  claim every trial in @trials { is_complete(@plan.trial, trial.readings) }
  claim every at in 0..@trials.size { is_rightly_judged(@plan, @trials, at) }
  claim every trial in @trials {
    trial.verdict.is_breach or hides_no_hang(@plan.trial.limits, trial.readings)
  }

  // Rules 3, 6 and 15: a rate is held until it's decided, and gets the decision that it's due.
  claim every at, trial in @trials { keeps_to_open_rate(@trials[..at], trial.purpose, trial.rate) }
  claim every at in 0..@trials.size { is_rightly_decided(@plan, @trials, at) }
  claim every trial in @trials {
    if trial.purpose is not :baseline and is_far_over(@plan.trial, trial.readings) {
      trial.decision is :overloaded or (is_owed_retries(@plan, trial) and trial.decision is :repeat)
    }
  }

  // Rule 11: narrowing waits for the service to heal.
  claim every at, trial in @trials { may_narrow(@plan, @trials[..at], trial.purpose) }

  // Rule 12: a recovery is below the overload that it follows, and no higher than an earlier one.
  claim every at, trial in @trials {
    if trial.purpose is :recovery {
      follows_overload(@plan, @trials[..at], trial.rate)
        and is_within_recoveries(@trials[..at], trial.rate)
    }
  }

  // Rule 13: the climb only goes back to a skipped step after a breach.
  claim every at, trial in @trials {
    respects_starting_rate(@plan, @trials[..at], trial.purpose, trial.rate)
  }

  // A baseline follows each recovery that clears. Without narrowing or a starting rate, it ends the
  // search if it's steady.
  claim every at in 1..@trials.size {
    if shows_recovery(@trials[at - 1]) {
      @trials[at].purpose is :baseline
        and (@trials[at].decision is not :cleared
          or @plan.resolution > 0
          or @plan.starting_rate > 0
          or (@course.ending == :recovered and at == @trials.size - 1))
    }
  }

  // The rest carry the proofs from one trial to the next.
  claim may_run_next(@plan, @trials, @course.purpose, @course.rate)
  claim @course.is_true_of(@plan, @trials)
  claim begins_row(@trials, @row_start, @trials.size)

export fn Search.start(settings: Settings) -> Search fails InvalidPlan {
  claim if succeeds { result.plan == settings.plan() and result.trials.is_empty() }
  claim if succeeds { settings_of(result.plan) == settings }
  claim every plan: Plan {
    if settings_of(plan) == settings { succeeds }
  }

  Search.new(settings.plan())
}

pub fn Search.new(plan: Plan) -> Search { Search { plan, course: Course.new(plan) } }

// Returns the reading to take next, or none if the search has ended. It's the same request until
// `record` accepts a reading for it.
export fn Search.next(self) -> Request? {
  claim (result is none) == (@course.ending is not none)
  claim if result is some(request) { request.window == @plan.trial.window }

  // Rules 1, 2, 11 and 13 hold of each request, before any load is sent.
  claim if result is some(request) { may_run_next(@plan, @trials, request.purpose, request.rate) }

  if @course.ending is not none { return none }

  Request {
    trial: @trials.size,
    reading: @readings.size,
    purpose: @course.purpose,
    rate: @course.rate,
    window: @plan.trial.window,
  }
}

// Takes the reading for a request. Naming the request stops a reading from counting twice, or at
// the wrong rate. A failure changes nothing.
export fn Search.record(edit self, request: Request, reading: Reading)
    fails OutOfTurn | BadReading {
  claim @plan == old @plan
  claim if fails { identical(self, old self) }
  claim fails == (request != (old self).next() or is_impossible(reading))
  claim never panics

  // Rule 7, which proved.stet then shows of a whole search.
  claim if succeeds { @work_left().is_less_than((old self).work_left()) }

  // Either the trial goes on at the same rate, or it joins the others as it was requested.
  claim if succeeds {
    so_far = old @readings + [measure(reading, @plan.trial.limits.percentile)]
    if @trials.size == (old @trials).size {
      @trials == old @trials and @readings == so_far and @next()?.rate == request.rate
    } else {
      @trials.last() is some(trial)
        and @trials == old @trials + [trial]
        and trial.rate == request.rate
        and trial.purpose == request.purpose
        and trial.readings == so_far
        and @readings.is_empty()
    }
  }

  expected = @next() else fail OutOfTurn.already_finished
  if request != expected { fail OutOfTurn.wrong_request }

  @readings.push(measure(reading, @plan.trial.limits.percentile))
  precedent = precedent_for(request.rate, @trials, @row_start)
  verdict = judge(@plan.trial, request.rate, @readings, precedent) else return
  readings = replace(edit @readings, [])
  @finish_trial(readings, verdict)
}

// Adds the trial that was under way to the others, and has the course choose the next.
fn Search.finish_trial(edit self, take readings: List<Measurement>, verdict: Verdict) {
  require not readings.is_empty()
  proved require @course.ending is none and @readings.is_empty()
  proved require is_due_verdict(@plan, @trials, @course.rate, readings, verdict)

  claim @plan == old @plan and @readings.is_empty()
  claim @course.work_left(@plan).is_less_than((old @course).work_left(@plan))
  claim never panics
  claim @trials.last() is some(trial)
    and @trials == old @trials + [trial]
    and trial.rate == old @course.rate
    and trial.purpose == old @course.purpose
    and trial.readings == readings

  purpose = @course.purpose
  rate = @course.rate
  is_steady_baseline = purpose is :baseline and is_steady(@plan, @trials, verdict, readings)
  decision = @course.steer(@plan, verdict, is_steady_baseline)

  trial = Trial { purpose, rate, readings, verdict, decision }
  proof trial_may_join(old self, trial, @course)
  if not trial.leaves_row_open() { @row_start = @trials.size + 1 }
  @trials.push(trial)
}

// What the `earlier` trials mean for the verdict on one at this rate.
fn precedent_for(rate: Rate, earlier: [Trial], row_start: Size) -> Precedent {
  Precedent {
    is_warm: earlier.last() is some(last) and last.verdict.is_pass and last.rate == rate,
    first_pass: if earlier.get(row_start) is some(first) { first.readings[..] } else { none },
  }
}

// Returns what the trials so far show. It may be called at any time.
export fn Search.report(self) -> Report {
  claim never panics
  claim result.evidence.map(entry => entry.trial) == @trials

  // Rules 3, 5 and 6: each rate has its passes, they count, and no overload has ruled it out.
  claim if result.supported is some(finding) { supports(@plan, @trials, finding) }
  claim if result.recovery is some(finding) { backs(@plan, @trials, :recovery, finding) }

  // Rule 5: a trial only counts between steady baselines.
  claim every at, entry in result.evidence { has_standing(@plan, @trials, at, entry.standing) }

  // Rule 6, by the readings and whatever was decided.
  claim if result.supported is some(finding) { hides_no_swamping(@plan, @trials, finding) }

  // Rule 8: no stall hides among the passes behind a rate.
  claim if result.supported is some(finding) { hides_no_stall(@plan, @trials, finding) }
  claim if result.recovery is some(finding) { hides_no_stall(@plan, @trials, finding) }

  // Rule 9: the service is only blamed if it breached a limit.
  claim if result.ending == :no_baseline {
    any at, trial in @trials {
      breaches_limit(@plan.trial, trial.readings, follows_pass(@trials, at))
    }
  }

  claim if result.ending == :not_recovered { has_breach_at_bottom(@plan, @trials) } by {
    not_recovered_has_breach(self)
  }

  // Rule 10: narrowing ends within the resolution of an overload that counts.
  claim if result.ending == :recovered and @plan.resolution > 0 {
    result.supported is some(supported)
      and result.overload is some(overload)
      and supported.rate < overload.rate <= supported.rate + @plan.resolution
  } by {
    gap_is_closed(self, result.supported, result.overload)
  }

  // Rule 12: a recovery rate is no higher than the supported rate, which is at most a step below
  // the overload that it followed. It ends a search that doesn't narrow.
  claim every finding: Finding {
    if result.recovery == finding {
      (result.ending == :recovered or @plan.resolution > 0)
        and open_overload(@trials[..finding.last_trial]) is some(overload)
        and result.supported is some(supported)
        and finding.rate < overload
        and supported.rate >= max(finding.rate, overload - @plan.step_up)
    }
  } by {
    due_recovery_is_backed(self, finding.last_trial)
    best_is_highest(@plan, @trials, result.supported)
  }

  // Rule 12: nor is it higher than any other recovery that cleared and counts.
  claim every at, trial in @trials {
    if result.recovery is some(finding) and is_counted_recovery(@plan, @trials, at) {
      finding.rate <= trial.rate
    }
  } by {
    if result.recovery is some(finding) { recoveries_never_rise(self, at, finding.last_trial) }
  }

  // Rule 14: no growing queue hides among the passes behind a rate.
  claim if result.supported is some(finding) { hides_no_rise(@plan, @trials, finding) } by {
    if result.supported is some(finding) { cleared_row_has_no_rise(self, finding) }
  }

  claim if result.recovery is some(finding) { hides_no_rise(@plan, @trials, finding) }

  // Rule 15: no ramp is given up on while it has a retry left, and nor is the last recovery.
  claim every at, entry in result.evidence {
    trial = entry.trial
    if trial.decision is :overloaded
        and (trial.purpose is :ramp
          or (trial.purpose is :recovery and trial.rate == @plan.baseline_rate)) {
      is_out_of_retries(@plan, @trials, at)
    }
  }

  // The three rates are exactly those that README.md describes.
  claim is_best(@plan, @trials, result.supported)
  claim is_due_overload(@plan, @trials, result.supported, result.overload)
  claim every at in 0..@trials.size {
    (result.recovery?.last_trial == at)
      == (is_due_recovery(@plan, @trials, at) and result.supported is not none)
  } by {
    if is_due_recovery(@plan, @trials, at) { due_recovery_is_backed(self, at) }
  }

  // Without a starting rate, a recovery that's due never has to wait for a supported rate.
  claim every at in 0..@trials.size {
    if @plan.starting_rate == 0 and is_due_recovery(@plan, @trials, at) {
      result.supported is not none
    }
  } by {
    due_recovery_is_backed(self, at)
  }

  // These two endings come with their rates.
  claim if result.ending == :reached_ceiling { result.supported?.rate == @plan.ceiling }
  claim if result.ending == :recovered { result.recovery is not none } by {
    recovered_has_recovery(self)
  }

  best = supported_rate(@plan, @trials)
  Report {
    ending: @course.ending,
    supported: best,
    // After a start that was too high, a recovery can count before any rate is supported.
    recovery: if best is none { none } else { recovery_rate(@plan, @trials) },
    overload: overload_rate(@plan, @trials, best),
    evidence: List.filled_by(@trials.size, at => {
      Evidence { trial: @trials[at], standing: standing(@plan, @trials, at) }
    }),
  }
}

// Lemmas for the claims of a search and its report.

part of safeload

import ../evidence { is_healed, steps_held_after }
import ../streak { passes_in_a_row }
import ../verdict { deserves, is_rise }
import ./backing { supports_from }
import ./floors { supports_nothing }
import ./history {
  has_breach_like, is_undecided, open_verdicts, rises_above_row, row_has_open_passes,
}
import ./overloads { is_top }
import ./recoveries { is_backed_at, is_confirmed, still_stands }
import ./steps { step_below }
import ./work { Work }

// What's left to do. Every reading leaves less.
pub spec fn Search.work_left(self) -> Work {
  opaque

  claim result.baselines >= 0 and result.top >= 0 and result.room >= 0 and result.distance >= 0
  claim result.retries >= 0 and result.passes >= 0 and result.readings >= 0

  Work { ..@course.work_left(@plan), readings: @plan.trial.max_readings - @readings.size }
}

// Whether a trial that follows the `earlier` ones is over, and has earned this verdict.
spec fn is_due_verdict(
  plan: Plan,
  earlier: [Trial],
  rate: Int,
  readings: [Measurement],
  verdict: Verdict,
) -> Bool {
  is_warm = earlier.last() is some(last) and last.verdict.is_pass and last.rate == rate
  is_complete(plan.trial, readings)
    and deserves(
      plan.trial,
      rate,
      readings,
      is_warm,
      rises_above_row(plan, earlier, readings),
      verdict,
    )
    and (verdict.is_breach or hides_no_hang(plan.trial.limits, readings))
}

// What a search needs to know of its next trial, and of the course that was steered by it.
proof fn trial_may_join(search: Search, trial: Trial, course: Course) {
  spec plan = search.plan
  spec before = search.trials
  spec all = before + [trial]

  require search.course.ending is none
  require trial.purpose == search.course.purpose, trial.rate == search.course.rate
  require is_due_verdict(plan, before, trial.rate, trial.readings, trial.verdict)
  require is_rightly_decided(plan, all, before.size)
  require course.is_sound(plan)

  claim all[..before.size] == before
  claim search.course.leads_to(plan, before, trial)
  claim if is_far_over(plan.trial, trial.readings) { trial.verdict is :failed }
  claim open_verdicts(all)
    == if is_undecided(trial) { open_verdicts(before) + [trial.verdict] } else { [] }
  claim if course.rests_on(plan, all) { may_narrow(plan, all, course.purpose) }

  claim if course.has_breached == any one in all { one.verdict.is_breach } {
    respects_starting_rate(plan, all, course.purpose, course.rate)
  }
}

// A recovery that counts was directly followed by its steady baseline.
proof fn counted_recovery_is_confirmed(search: Search, at: Int) {
  require is_counted_recovery(search.plan, search.trials, at)

  claim is_confirmed(search.trials, at)
}

// What the recovery that's due says about the rest of the search.
proof fn due_recovery_is_backed(search: Search, at: Int) {
  spec plan = search.plan
  spec trials = search.trials

  require is_due_recovery(plan, trials, at)

  claim search.course.ending == :recovered or plan.resolution > 0 or supports_nothing(plan, trials)
  claim is_backed_at(plan, trials, at)
  claim open_overload(trials[..at]) is some(overload)
    and trials[at].rate <= step_below(plan, overload)
    and (supports_from(plan, trials, step_below(plan, overload))
      or (search.course.ending != :recovered
        and plan.starting_rate > 0
        and supports_nothing(plan, trials)))

  counted_recovery_is_confirmed(search, at)
  search.course.shows(plan, trials)
}

// The best finding is as high as any rate that the trials support.
proof fn best_is_highest(plan: Plan, trials: [Trial], best: Finding?) {
  require is_best(plan, trials, best)

  claim every lowest: Int {
    if supports_from(plan, trials, lowest) { best is some(finding) and finding.rate >= lowest }
  }
}

proof fn recovered_has_recovery(search: Search) {
  spec plan = search.plan
  spec trials = search.trials

  require search.course.ending == :recovered

  claim any at in 0..trials.size { is_due_recovery(plan, trials, at) }
  claim not supports_nothing(plan, trials)

  search.course.shows(plan, trials)
  prove every at in 0..trials.size {
    if still_stands(trials, at) {
      any due in 0..trials.size { is_due_recovery(plan, trials, due) }
    }
  } by {
    prove is_counted_recovery(plan, trials, at)
    last_recovery_is_due(plan, trials, at)
  }
}

// If the steps have held since one recovery that counts, they have since the last.
proof fn last_recovery_is_due(plan: Plan, trials: [Trial], at: Int) {
  require is_counted_recovery(plan, trials, at), steps_held_after(trials, at)
  require is_healed(plan, trials)
  decreases trials.size - at

  claim any due in 0..trials.size { is_due_recovery(plan, trials, due) }

  prove every later in at + 1..trials.size {
    if is_counted_recovery(plan, trials, later) {
      any due in 0..trials.size { is_due_recovery(plan, trials, due) }
    }
  } by {
    last_recovery_is_due(plan, trials, later)
  }
}

// Each recovery starts no higher than those that were confirmed before it.
proof fn recoveries_never_rise(search: Search, earlier: Int, due: Int) {
  spec trials = search.trials

  require is_counted_recovery(search.plan, trials, earlier)
  require is_due_recovery(search.plan, trials, due)

  claim trials[due].rate <= trials[earlier].rate
}

// The supported rate and the overload rate lie within the last gap.
proof fn gap_is_closed(search: Search, best: Finding?, given: Overload?) {
  spec plan = search.plan
  spec trials = search.trials

  require search.course.ending == :recovered, plan.resolution > 0
  require is_best(plan, trials, best), is_due_overload(plan, trials, best, given)
  require if best is some(finding) { supports(plan, trials, finding) }

  claim best is some(supported)
    and given is some(overload)
    and supported.rate < overload.rate <= supported.rate + plan.resolution

  search.course.shows(plan, trials)

  // Whatever passed at the top or above did so before the overload, which ruled it out.
  prove every rate: Int {
    if is_top(plan, trials, rate) { given?.rate == rate }
  }
}

// The row that cleared a rate holds all of the required passes, and each was compared with its
// first.
proof fn cleared_row_has_no_rise(search: Search, finding: Finding) {
  spec plan = search.plan
  spec trials = search.trials
  spec last = finding.last_trial
  spec first = last - passes_in_a_row(open_verdicts(trials[..last]))

  require supports(plan, trials, finding) or backs(plan, trials, :recovery, finding)

  claim hides_no_rise(plan, trials, finding)

  row_has_open_passes(trials[..last])
  prove is_rightly_decided(plan, trials, last)
  prove first <= finding.first_trial
  prove begins_row(trials, first, last)
  prove every at in first + 1..last + 1 {
    not is_rise(plan.trial, trials[first].readings, trials[at].readings)
  } by {
    prove begins_row(trials[..at], first, at)
    prove not rises_above_row(plan, trials[..at], trials[at].readings)
  }

  prove not is_rise(plan.trial, trials[first].readings, trials[first].readings)
}

proof fn not_recovered_has_breach(search: Search) {
  spec plan = search.plan
  spec trials = search.trials

  require search.course.ending == :not_recovered

  claim has_breach_at_bottom(plan, trials)

  prove every at, trial in trials {
    if trial.decision is :overloaded { has_breach_like(trials, trial) }
  } by {
    open_breach_is_listed(search, at)
  }

  prove any trial in trials {
    trial.purpose is :recovery and trial.rate == plan.baseline_rate and trial.verdict.is_breach
  }
}

// A breach that's held against the rate of the trial at `at` was in a trial like it.
proof fn open_breach_is_listed(search: Search, at: Int) {
  spec trials = search.trials

  require 0 <= at < trials.size

  claim if open_verdicts(trials[..at]).any(verdict => verdict.is_breach) {
    has_breach_like(trials, trials[at])
  }

  if at > 0 { open_breach_is_listed(search, at - 1) }
}

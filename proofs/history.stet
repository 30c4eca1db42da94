// Terms for claims about a search's trials so far. None of this runs.

import ../evidence { is_steady_baseline }
import ../plan { Plan }
import ../reading { Measurement }
import ../streak { due_decision, passes_in_a_row }
import ../trial { Purpose, Trial }
import ../verdict { Verdict, is_rise }
import ./steps { step_below }

// Whether the trial at `at` directly follows a pass at the same rate, and so has no warm-up.
pub spec fn follows_pass(trials: [Trial], at: Int) -> Bool {
  0 < at < trials.size and trials[at - 1].verdict.is_pass and trials[at - 1].rate == trials[at].rate
}

// Whether the trial left its rate in need of another. Baselines are repeated by their own rule.
pub spec fn is_undecided(trial: Trial) -> Bool {
  trial.purpose is not :baseline and trial.decision is :repeat
}

// The verdicts so far on the rate that's in question.
pub spec fn open_verdicts(trials: [Trial]) -> [Verdict] {
  last = trials.last() else return []
  if is_undecided(last) { open_verdicts(trials[..trials.size - 1]) + [last.verdict] } else { [] }
}

// Whether the trial is a pass that the next could join.
pub spec fn is_open_pass(trial: Trial) -> Bool { is_undecided(trial) and trial.verdict.is_pass }

// Whether the trial at `first` began the passes in a row that a pass at `at` is part of.
pub spec fn begins_row(trials: [Trial], first: Int, at: Int) -> Bool {
  0 <= first <= at <= trials.size
    and (first == 0 or not is_open_pass(trials[first - 1]))
    and every between in first..at { is_open_pass(trials[between]) }
}

// The row that the next pass would join holds just the passes that the open verdicts end with.
pub proof fn row_has_open_passes(trials: [Trial]) {
  spec first = trials.size - passes_in_a_row(open_verdicts(trials))

  claim begins_row(trials, first, trials.size)
  claim every other in 0..trials.size + 1 {
    if begins_row(trials, other, trials.size) { other == first }
  }

  if trials.size > 0 { row_has_open_passes(trials[..trials.size - 1]) }
}

// Whether a pass with these readings would join a row, and has risen above the pass that began it.
pub spec fn rises_above_row(plan: Plan, trials: [Trial], readings: [Measurement]) -> Bool {
  opaque
  any first in 0..trials.size {
    begins_row(trials, first, trials.size) and is_rise(plan.trial, trials[first].readings, readings)
  }
}

// Whether the decision on the trial at `at` is the one that the verdicts call for.
pub spec fn is_rightly_decided(plan: Plan, trials: [Trial], at: Int) -> Bool {
  trial = trials.get(at) else return false
  if trial.purpose is :baseline {
    return trial.decision is not :overloaded
      and (trial.decision is :cleared) == is_steady_baseline(plan, trials, at)
  }

  needed = if trial.purpose is :ramp { 1 } else { plan.repeats.required_passes }
  earlier = open_verdicts(trials[..at])
  trial.decision
    == due_decision(plan.repeats, needed, is_owed_retries(plan, trial), earlier, trial.verdict)
}

// Whether even a clear failure in this trial is tried again, while its rate has retries left.
pub spec fn is_owed_retries(plan: Plan, trial: Trial) -> Bool {
  trial.purpose is :ramp or (trial.purpose is :recovery and trial.rate == plan.baseline_rate)
}

// Whether more of the rate's trials haven't passed than it has retries, as of the one at `at`.
pub spec fn is_out_of_retries(plan: Plan, trials: [Trial], at: Int) -> Bool {
  trial = trials.get(at) else return false
  verdicts = open_verdicts(trials[..at]) + [trial.verdict]
  verdicts.count(verdict => not verdict.is_pass) > plan.repeats.retries
}

// Whether a trial that comes after these keeps to a rate that's still in question.
pub spec fn keeps_to_open_rate(trials: [Trial], purpose: Purpose, rate: Int) -> Bool {
  last = trials.last() else return true
  if is_undecided(last) { purpose == last.purpose and rate == last.rate } else { true }
}

// The rate that was overloaded on the way up, if nothing but recovery trials have run since.
pub spec fn open_overload(trials: [Trial]) -> Int? {
  last = trials.last() else return none
  if last.purpose is :recovery { return open_overload(trials[..trials.size - 1]) }
  if last.decision is :overloaded { last.rate } else { none }
}

// Whether a recovery at this rate would be on the way down from an overload: no higher than the
// step that the climb came from, and no lower than the baseline's.
pub spec fn follows_overload(plan: Plan, trials: [Trial], rate: Int) -> Bool {
  open_overload(trials) is some(overload)
    and plan.baseline_rate <= rate <= step_below(plan, overload) < overload
}

// Whether a trial with the same purpose and rate as this one breached a limit.
pub spec fn has_breach_like(trials: [Trial], this: Trial) -> Bool {
  any trial in trials {
    trial.purpose == this.purpose and trial.rate == this.rate and trial.verdict.is_breach
  }
}

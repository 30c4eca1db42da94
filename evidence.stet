// Works out what a list of trials supports. It trusts nothing of how they were chosen: a rate is
// recommended only if the trials themselves hold the passes for it.

import ./drift { is_steady }
import ./plan { Plan, Rate }
import ./trial { Purpose, Trial }

// What the baselines on either side of a trial say about it.
pub type Standing =
  // Both were steady.
  | counted
  // One of them wasn't.
  | voided
  // It doesn't have one on each side, as when a search is stopped early.
  | unchecked
  // It's a baseline itself.
  | steady_baseline
  | unsteady_baseline

// A recommended rate. The trials from `first_trial` to `last_trial` are the passes behind it.
pub data Finding { rate: Rate, first_trial: Size, last_trial: Size }

pub fn standing(plan: Plan, trials: [Trial], at: Size) -> Standing {
  require at < trials.size

  if trials[at].purpose is :baseline {
    return if is_steady_at(plan, trials, at) { :steady_baseline } else { :unsteady_baseline }
  }

  before = trials[..at].find_last_where(trial => trial.purpose is :baseline) else return :unchecked
  after = trials[at..].find_where(trial => trial.purpose is :baseline) else return :unchecked
  if is_steady_at(plan, trials, before) and is_steady_at(plan, trials, at + after) {
    :counted
  } else {
    :voided
  }
}

fn is_steady_at(plan: Plan, trials: [Trial], at: Size) -> Bool {
  require at < trials.size

  is_steady(plan, trials[..at], trials[at].verdict, trials[at].readings)
}

// The highest rate that the climb cleared, unless it or a lower one was overloaded afterward.
pub fn supported_rate(plan: Plan, trials: [Trial]) -> Finding? {
  best_finding(plan, trials, :climb)
}

// The highest rate at which the service was healthy again after an overload.
pub fn recovery_rate(plan: Plan, trials: [Trial]) -> Finding? {
  best_finding(plan, trials, :recovery)
}

fn best_finding(plan: Plan, trials: [Trial], purpose: Purpose) -> Finding? {
  var best: Finding? = none
  for last in 0..trials.size {
    finding = finding_at(plan, trials, purpose, last) else continue
    if best is some(highest) and highest.rate > finding.rate { continue }
    best = finding
  }

  best
}

// Returns the finding that the trial at `last` completes, if there is one.
fn finding_at(plan: Plan, trials: [Trial], purpose: Purpose, last: Size) -> Finding? {
  require last < trials.size

  if trials[last].purpose != purpose or trials[last].decision is not :cleared { return none }
  if last + 1 < plan.repeats.required_passes { return none }

  rate = trials[last].rate
  first = last + 1 - plan.repeats.required_passes
  for at in first..last + 1 {
    trial = trials[at]
    if trial.purpose != purpose or trial.rate != rate or not trial.verdict.is_pass { return none }
    if standing(plan, trials, at) is not :counted { return none }
  }

  if trials[last + 1..].any(trial => rules_out(trial, rate)) { return none }
  Finding { rate, first_trial: first, last_trial: last }
}

// An overload stands even if the baseline then drifted, since it may be what caused the drift.
// Failing to recover doesn't, since a swamped service is expected to fail at rates that it
// supports.
fn rules_out(later: Trial, rate: Rate) -> Bool {
  later.decision is :overloaded and later.purpose is not :recovery and later.rate <= rate
}

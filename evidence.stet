// Works out what a list of trials supports. It trusts nothing of how they were chosen: a rate is
// recommended only if the trials themselves hold the passes for it.

part proofs/evidence

import ./drift { is_steady }
import ./plan { Plan, Rate }
import ./trial { Purpose, Trial }

// What the baselines on either side of a trial say about it.
pub type Standing =
  // Both were steady.
  | counted
  // One of them wasn't.
  | voided
  // It doesn't have one on each side, as when a search is stopped early.
  | unchecked
  // It's a baseline itself.
  | steady_baseline
  | unsteady_baseline

// A recommended rate. The trials from `first_trial` to `last_trial` are the passes behind it.
pub data Finding { rate: Rate, first_trial: Size, last_trial: Size }

// A rate that was too much, and the position of the trial that declared it so.
pub data Overload { rate: Rate, trial: Size }

pub fn standing(plan: Plan, trials: [Trial], at: Size) -> Standing {
  require at < trials.size

  claim has_standing(plan, trials, at, result)

  if trials[at].purpose is :baseline {
    return if is_steady_at(plan, trials, at) { :steady_baseline } else { :unsteady_baseline }
  }

  before = trials[..at].find_last_where(trial => trial.purpose is :baseline) else return :unchecked
  after = trials[at..].find_where(trial => trial.purpose is :baseline) else return :unchecked
  if is_steady_at(plan, trials, before) and is_steady_at(plan, trials, at + after) {
    :counted
  } else {
    :voided
  }
}

fn is_steady_at(plan: Plan, trials: [Trial], at: Size) -> Bool {
  require at < trials.size

  claim if trials[at].purpose is :baseline { result == is_steady_baseline(plan, trials, at) }

  is_steady(plan, trials[..at], trials[at].verdict, trials[at].readings)
}

// The highest rate that a climb or a narrow trial cleared, unless it or a lower one was overloaded
// afterward.
pub fn supported_rate(plan: Plan, trials: [Trial]) -> Finding? {
  claim if result is some(finding) { supports(plan, trials, finding) }
  claim is_best(plan, trials, result)

  var best: Finding? = none
  for last in 0..trials.size {
    invariant every other: Finding {
      if other.last_trial < last and supports(plan, trials, other) {
        best is some(highest) and highest.rate >= other.rate
      }
    }

    purpose = trials[last].purpose
    if purpose is not :climb | :narrow { continue }

    finding = finding_at(plan, trials, purpose, last) else continue
    if best is some(highest) and highest.rate > finding.rate { continue }
    best = finding
  }

  best
}

// The rate of the last recovery that cleared and counts, unless a later overload has put it in
// doubt.
pub fn recovery_rate(plan: Plan, trials: [Trial]) -> Finding? {
  claim if result is some(finding) {
    backs(plan, trials, :recovery, finding) and is_due_recovery(plan, trials, finding.last_trial)
  }

  claim every finding: Finding {
    if backs(plan, trials, :recovery, finding)
        and is_due_recovery(plan, trials, finding.last_trial) {
      result == finding
    }
  }

  if not has_healed(plan, trials) { return none }

  for at, trial in reverse trials {
    invariant every later in at..trials.size { not is_counted_recovery(plan, trials, later) }
    invariant steps_held_after(trials, at - 1)

    if trial.purpose is :ramp | :climb and trial.is_overload() { return none }
    if trial.ends_recovery() and standing(plan, trials, at) is :counted {
      return finding_at(plan, trials, :recovery, at)
    }
  }

  none
}

// Whether the latest overload has been followed by a recovery that cleared, and then by a steady
// baseline.
fn has_healed(plan: Plan, trials: [Trial]) -> Bool {
  claim result == is_healed(plan, trials)

  overload = trials.find_last_where(trial => trial.is_overload()) else return true
  wait = trials[overload..].find_where(trial => trial.ends_recovery()) else return false
  for at in overload + wait..trials.size {
    if trials[at].purpose is :baseline and is_steady_at(plan, trials, at) { return true }
  }

  false
}

// The latest overload on the way up that counts, unless the supported rate has reached it.
pub fn overload_rate(plan: Plan, trials: [Trial], supported: Finding?) -> Overload? {
  claim is_due_overload(plan, trials, supported, result)

  for at, trial in reverse trials {
    if not trial.is_overload() or standing(plan, trials, at) is not :counted { continue }
    if supported is some(finding) and finding.rate >= trial.rate { return none }
    return Overload { rate: trial.rate, trial: at }
  }

  none
}

// Returns the finding that the trial at `last` completes, if there is one.
fn finding_at(plan: Plan, trials: [Trial], purpose: Purpose, last: Size) -> Finding? {
  require last < trials.size

  claim if result is some(finding) { backs(plan, trials, purpose, finding) }
  claim every other: Finding {
    if other.last_trial == last and backs(plan, trials, purpose, other) { result == other }
  }

  if trials[last].purpose != purpose or trials[last].decision is not :cleared { return none }
  if last + 1 < plan.repeats.required_passes { return none }

  rate = trials[last].rate
  first = last + 1 - plan.repeats.required_passes
  for at in first..last + 1 {
    trial = trials[at]
    if trial.purpose != purpose or trial.rate != rate or not trial.verdict.is_pass { return none }
    if standing(plan, trials, at) is not :counted { return none }
  }

  if trials[last + 1..].any(trial => rules_out(trial, rate)) { return none }
  Finding { rate, first_trial: first, last_trial: last }
}

// An overload stands even if the baseline then drifted, since it may be what caused the drift.
fn rules_out(later: Trial, rate: Rate) -> Bool { later.is_overload() and later.rate <= rate }

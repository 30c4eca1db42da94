// Terms for claims about what a list of trials supports.

part of evidence

import ../drift { matches_reference }

// Whether the trials hold what a recommendation needs: it's earned, and each of its passes is
// between steady baselines.
pub spec fn backs(plan: Plan, trials: [Trial], purpose: Purpose, finding: Finding) -> Bool {
  is_earned(plan, trials, purpose, finding)
    and every at in finding.first_trial..finding.last_trial + 1 {
      is_between_steady_baselines(plan, trials, at)
    }
}

// Whether a rate has the required passes in a row, and no overload since at that rate or below. The
// last pass has to have cleared the rate, which takes more of them if it was in doubt.
pub spec fn is_earned(plan: Plan, trials: [Trial], purpose: Purpose, finding: Finding) -> Bool {
  finding.last_trial < trials.size
    and finding.last_trial - finding.first_trial + 1 == plan.repeats.required_passes
    and trials[finding.last_trial].decision is :cleared
    and every at in finding.first_trial..finding.last_trial + 1 {
      trials[at].purpose == purpose
        and trials[at].rate == finding.rate
        and trials[at].verdict.is_pass
    }
    and every later in trials[finding.last_trial + 1..] {
      if later.decision is :overloaded and later.purpose is not :recovery {
        later.rate > finding.rate
      }
    }
}

// Whether the trials back this as a supported rate.
pub spec fn supports(plan: Plan, trials: [Trial], finding: Finding) -> Bool {
  backs(plan, trials, :climb, finding) or backs(plan, trials, :narrow, finding)
}

// Whether this is the highest rate that the trials support, or none because they support no rate.
pub spec fn is_best(plan: Plan, trials: [Trial], best: Finding?) -> Bool {
  every other: Finding {
    if supports(plan, trials, other) { best is some(finding) and finding.rate >= other.rate }
  }
}

// Whether the trial declared an overload on the way up.
pub spec fn shows_overload(trial: Trial) -> Bool {
  trial.decision is :overloaded and trial.purpose is not :recovery
}

pub spec fn is_counted_overload(plan: Plan, trials: [Trial], at: Int) -> Bool {
  trial = trials.get(at) else return false
  shows_overload(trial) and is_between_steady_baselines(plan, trials, at)
}

pub spec fn is_last_counted_overload(plan: Plan, trials: [Trial], at: Int) -> Bool {
  is_counted_overload(plan, trials, at)
    and every later in at + 1..trials.size { not is_counted_overload(plan, trials, later) }
}

// Whether this is the latest overload that counts, or none because no overload counts or the
// supported rate has reached that one.
pub spec fn is_due_overload(
  plan: Plan,
  trials: [Trial],
  supported: Finding?,
  given: Overload?,
) -> Bool {
  if given is some(overload) {
    return is_last_counted_overload(plan, trials, overload.trial)
      and overload.rate == trials[overload.trial].rate
      and (supported?.rate else 0) < overload.rate
  }

  every at, trial in trials {
    if is_last_counted_overload(plan, trials, at) { (supported?.rate else 0) >= trial.rate }
  }
}

pub spec fn shows_recovery(trial: Trial) -> Bool {
  trial.purpose is :recovery and trial.decision is :cleared
}

pub spec fn is_counted_recovery(plan: Plan, trials: [Trial], at: Int) -> Bool {
  trial = trials.get(at) else return false
  shows_recovery(trial) and is_between_steady_baselines(plan, trials, at)
}

// Whether the trial at `at` is the one to give the recovery rate. It's the last recovery that
// cleared and counts, no ramp or climb has been overloaded since, and the service has come back.
pub spec fn is_due_recovery(plan: Plan, trials: [Trial], at: Int) -> Bool {
  is_counted_recovery(plan, trials, at)
    and (every later in at + 1..trials.size { not is_counted_recovery(plan, trials, later) })
    and steps_held_after(trials, at)
    and is_healed(plan, trials)
}

pub spec fn steps_held_after(trials: [Trial], at: Int) -> Bool {
  every later, trial in trials {
    if later > at and trial.purpose is :ramp | :climb { trial.decision is not :overloaded }
  }
}

// Whether every overload on the way up has been followed by a recovery that cleared, and then by a
// steady baseline. They needn't count.
pub spec fn is_healed(plan: Plan, trials: [Trial]) -> Bool {
  every at, trial in trials {
    if shows_overload(trial) {
      any recovery in at + 1..trials.size {
        shows_recovery(trials[recovery]) and any baseline in recovery + 1..trials.size {
          is_steady_baseline(plan, trials, baseline)
        }
      }
    }
  }
}

// Whether the trial at `at` has this standing. It always has just one.
pub spec fn has_standing(plan: Plan, trials: [Trial], at: Int, given: Standing) -> Bool {
  trial = trials.get(at) else return false
  is_baseline = trial.purpose is :baseline
  is_checked = (any before in 0..at { trials[before].purpose is :baseline })
    and (any after in at + 1..trials.size { trials[after].purpose is :baseline })

  match given {
    :counted => is_between_steady_baselines(plan, trials, at)
    :voided => not is_baseline and is_checked and not is_between_steady_baselines(plan, trials, at)
    :unchecked => not is_baseline and not is_checked
    :steady_baseline => is_steady_baseline(plan, trials, at)
    :unsteady_baseline => is_baseline and not is_steady_baseline(plan, trials, at)
  }
}

// Rule 5: no other standing fits a trial that's between steady baselines.
pub proof fn only_counted_fits(plan: Plan, trials: [Trial], at: Int, given: Standing) {
  claim if has_standing(plan, trials, at, given) {
    (given is :counted) == is_between_steady_baselines(plan, trials, at)
  }
}

pub spec fn is_between_steady_baselines(plan: Plan, trials: [Trial], at: Int) -> Bool {
  any before in 0..at {
    any after in at + 1..trials.size {
      is_steady_baseline(plan, trials, before)
        and is_steady_baseline(plan, trials, after)
        and every between in before + 1..after { trials[between].purpose is not :baseline }
    }
  }
}

pub spec fn is_steady_baseline(plan: Plan, trials: [Trial], at: Int) -> Bool {
  trial = trials.get(at) else return false
  trial.purpose is :baseline
    and trial.verdict.is_pass
    and matches_reference(plan, trials[..at], trial.readings)
}

// Terms in which the claims of safeload.stet state the rules of NOTES.md.

import ../evidence { Finding, is_healed }
import ../plan { Plan }
import ../trial { Purpose, Trial }
import ../verdict { breaches_limit, deserves, is_far_over, is_rise, is_within }
import ./history { begins_row, follows_pass, rises_above_row }
import ./steps { is_from_start }

// Whether a trial with this purpose and rate may follow these.
pub spec fn may_run_next(plan: Plan, trials: [Trial], purpose: Purpose, rate: Int) -> Bool {
  may_follow(plan, trials, trials.size, rate)
    and may_narrow(plan, trials, purpose)
    and respects_starting_rate(plan, trials, purpose, rate)
}

// Whether the trial at position `at` may run at this rate. It has to be within the ceiling and the
// permitted step, and only rise after a pass.
pub spec fn may_follow(plan: Plan, trials: [Trial], at: Int, rate: Int) -> Bool {
  if rate > plan.ceiling { return false }

  previous = trials.get(at - 1) else return rate <= plan.step_up
  rate <= previous.rate + if previous.verdict.is_pass { plan.step_up } else { 0 }
}

// Whether a trial with this purpose may follow these. A narrow one needs a resolution, and a
// service that has come back from every overload.
pub spec fn may_narrow(plan: Plan, trials: [Trial], purpose: Purpose) -> Bool {
  purpose is not :narrow or (plan.resolution > 0 and is_healed(plan, trials))
}

// Whether a trial that follows these respects the starting rate. Until a limit has been breached,
// no step lies above a climb's rate and at or below the starting rate.
pub spec fn respects_starting_rate(
  plan: Plan,
  trials: [Trial],
  purpose: Purpose,
  rate: Int,
) -> Bool {
  opaque
  purpose is not :climb
    or (any trial in trials { trial.verdict.is_breach })
    or is_from_start(plan, rate)
}

// Whether the verdict on the trial at `at` is the one that its readings call for.
pub spec fn is_rightly_judged(plan: Plan, trials: [Trial], at: Int) -> Bool {
  trial = trials.get(at) else return false
  is_warm = follows_pass(trials, at)
  is_rising = rises_above_row(plan, trials[..at], trial.readings)
  deserves(plan.trial, trial.rate, trial.readings, is_warm, is_rising, trial.verdict)
}

// Whether a recovery trial at the baseline rate breached a limit.
pub spec fn has_breach_at_bottom(plan: Plan, trials: [Trial]) -> Bool {
  any at, trial in trials {
    trial.purpose is :recovery
      and trial.rate == plan.baseline_rate
      and breaches_limit(plan.trial, trial.readings, follows_pass(trials, at))
  }
}

// Whether the service hasn't been far over a limit on the way up, at a finding's rate or below,
// since its passes. A ramp that was then tried again is the one exception.
pub spec fn hides_no_swamping(plan: Plan, trials: [Trial], finding: Finding) -> Bool {
  every at, later in trials {
    if at > finding.last_trial
        and later.purpose is :ramp | :climb | :narrow
        and is_far_over(plan.trial, later.readings) {
      later.rate > finding.rate or (later.purpose is :ramp and later.decision is :repeat)
    }
  }
}

// Whether a finding's passes kept within the limits, but for the warm-up of the first.
pub spec fn hides_no_stall(plan: Plan, trials: [Trial], finding: Finding) -> Bool {
  every at, trial in trials {
    if finding.first_trial <= at <= finding.last_trial {
      every position, reading in trial.readings {
        is_within(plan.trial.limits, reading)
          or (at == finding.first_trial
            and position < trial.readings.size - plan.trial.settle_readings)
      }
    }
  }
}

// Whether a finding's passes are all in one row, and none has risen above the pass that began it.
// That one comes before them if the rate needed extra passes.
pub spec fn hides_no_rise(plan: Plan, trials: [Trial], finding: Finding) -> Bool {
  opaque
  any first in 0..finding.first_trial + 1 {
    begins_row(trials, first, finding.last_trial) and every at, trial in trials {
      if first <= at <= finding.last_trial {
        not is_rise(plan.trial, trials[first].readings, trial.readings)
      }
    }
  }
}

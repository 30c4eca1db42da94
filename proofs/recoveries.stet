// What the recoveries so far show, and how one more trial changes that. None of this runs.

import ../evidence { Finding, backs, is_healed, shows_overload, shows_recovery, steps_held_after }
import ../plan { Plan }
import ../trial { Trial }
import ./backing { ends_with_passes, is_borne_out, round_began_before }
import ./history { open_overload }
import ./steps { step_below }

// Whether every overload on the way up has been followed by a recovery that cleared. The service
// only `is_healed` once a steady baseline has followed that.
pub spec fn has_cleared_recovery(trials: [Trial]) -> Bool {
  opaque
  every at, trial in trials {
    if shows_overload(trial) {
      any recovery in at + 1..trials.size { shows_recovery(trials[recovery]) }
    }
  }
}

// Whether the trial at `at` cleared a recovery, and the baseline that came next was steady.
pub spec fn is_confirmed(trials: [Trial], at: Int) -> Bool {
  0 <= at < trials.size - 1 and shows_recovery(trials[at]) and trials[at + 1].decision is :cleared
}

// Whether no confirmed recovery was below this rate.
pub spec fn is_within_recoveries(trials: [Trial], rate: Int) -> Bool {
  every at, trial in trials {
    if is_confirmed(trials, at) { rate <= trial.rate }
  }
}

// Whether the recovery at `at` is confirmed, and no ramp or climb has been overloaded since.
pub spec fn still_stands(trials: [Trial], at: Int) -> Bool {
  is_confirmed(trials, at) and steps_held_after(trials, at)
}

pub spec fn has_standing_recovery(trials: [Trial]) -> Bool {
  opaque
  any at in 0..trials.size { still_stands(trials, at) }
}

// Whether each recovery that still stands has its backing, and followed an overload just above
// this step of the climb.
pub spec fn recoveries_rest_on(plan: Plan, trials: [Trial], step: Int) -> Bool {
  opaque
  every at in 0..trials.size {
    if still_stands(trials, at) { rests_on_step(plan, trials, at, step) }
  }
}

pub spec fn rests_on_step(plan: Plan, trials: [Trial], at: Int, step: Int) -> Bool {
  0 <= at < trials.size
    and trials[at].rate <= step
    and open_overload(trials[..at]) is some(overload)
    and step_below(plan, overload) == step
    and is_backed_at(plan, trials, at)
}

// Whether the trials back the recovery that cleared at `at`.
pub spec fn is_backed_at(plan: Plan, trials: [Trial], at: Int) -> Bool {
  opaque
  any finding: Finding {
    finding.last_trial == at and backs(plan, trials, :recovery, finding)
  }
}

// Whether the last trial cleared a recovery, which only needs a steady baseline to rest on this
// step.
pub spec fn ends_with_recovery(plan: Plan, trials: [Trial], rate: Int, step: Int) -> Bool {
  trials.last() is some(last)
    and shows_recovery(last)
    and last.rate == rate
    and rate <= step
    and ends_with_passes(trials, :recovery, rate, plan.repeats.required_passes)
    and round_began_before(plan, trials, trials.size)
    and open_overload(trials) is some(overload)
    and step_below(plan, overload) == step
}

// All that one more trial does to the wait for the service to come back.
pub proof fn add_to_healing(plan: Plan, trials: [Trial], next: Trial) {
  require is_borne_out(plan, trials, next)

  spec all = trials + [next]
  spec is_steady = next.purpose is :baseline and next.decision is :cleared

  claim if shows_recovery(next) { has_cleared_recovery(all) }
  claim if has_cleared_recovery(trials) and not shows_overload(next) { has_cleared_recovery(all) }
  claim if has_cleared_recovery(trials) and is_steady { is_healed(plan, all) }
  claim if is_healed(plan, trials) and not shows_overload(next) {
    is_healed(plan, all) and has_cleared_recovery(all)
  }
}

// All that it does to the recoveries that still stand.
pub proof fn add_to_recoveries(plan: Plan, trials: [Trial], next: Trial) {
  require trials.size < 1 << 56  // A Finding's positions are Sizes.
  require is_borne_out(plan, trials, next)

  spec all = trials + [next]
  spec is_after_recovery = trials.last() is some(last) and shows_recovery(last)
  spec confirms = is_after_recovery and next.decision is :cleared
  spec withdraws = next.purpose is :ramp | :climb and next.decision is :overloaded

  claim has_standing_recovery(all)
    == (confirms or (has_standing_recovery(trials) and not withdraws))

  claim every step: Int, rate: Int {
    if confirms
        and next.purpose is :baseline
        and ends_with_recovery(plan, trials, rate, step)
        and (recoveries_rest_on(plan, trials, step) or not has_standing_recovery(trials)) {
      recoveries_rest_on(plan, all, step)
    }
  }

  claim every step: Int {
    if recoveries_rest_on(plan, trials, step)
        and not confirms
        and (next.rate > step or not shows_overload(next)) {
      recoveries_rest_on(plan, all, step)
    }
  }

  // Only an overload at its rate or below could cost a recovery its backing.
  prove every at in 0..trials.size {
    if is_backed_at(plan, trials, at)
        and (next.rate > trials[at].rate or not shows_overload(next)) {
      is_backed_at(plan, all, at)
    }
  }

  prove every step: Int, rate: Int {
    if confirms and next.purpose is :baseline and ends_with_recovery(plan, trials, rate, step) {
      is_backed_at(plan, all, trials.size - 1)
    }
  } by {
    baseline_backs_recovery(plan, trials, next, rate)
  }
}

proof fn baseline_backs_recovery(plan: Plan, trials: [Trial], next: Trial, rate: Int) {
  require trials.size < 1 << 56, is_borne_out(plan, trials, next)
  require next.purpose is :baseline, next.decision is :cleared
  require ends_with_passes(trials, :recovery, rate, plan.repeats.required_passes)
  require trials.last()?.decision == :cleared, round_began_before(plan, trials, trials.size)

  claim is_backed_at(plan, trials + [next], trials.size - 1)

  finding = Finding {
    rate,
    first_trial: trials.size - plan.repeats.required_passes,
    last_trial: trials.size - 1,
  }

  prove round_began_before(plan, trials, finding.first_trial)
  prove backs(plan, trials + [next], :recovery, finding)
}

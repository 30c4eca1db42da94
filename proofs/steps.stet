// The rates that a climb goes through, and how far up they have cleared. None of this runs.

import ../plan { Plan }
import ../trial { Trial }
import ./backing { is_backed, is_pending }

// Whether the rate is a whole number of steps above the baseline's.
pub spec fn is_whole_step(plan: Plan, rate: Int) -> Bool {
  opaque
  rate >= plan.baseline_rate and (rate - plan.baseline_rate) % plan.step_up == 0
}

// Whether the rate is one of the climb's steps: the baseline rate, a whole step above it, or the
// ceiling.
pub spec fn is_step(plan: Plan, rate: Int) -> Bool {
  plan.baseline_rate <= rate <= plan.ceiling and (is_whole_step(plan, rate) or rate == plan.ceiling)
}

// Whether this is the highest step at or below the starting rate, or the baseline's if that's zero.
pub spec fn is_first_step(plan: Plan, rate: Int) -> Bool {
  is_step(plan, rate)
    and rate <= max(plan.starting_rate, plan.baseline_rate)
    and is_from_start(plan, rate)
}

// Whether no step lies above this rate, and at or below the starting rate.
pub spec fn is_from_start(plan: Plan, rate: Int) -> Bool {
  opaque
  every higher in rate + 1..plan.starting_rate + 1 { not is_step(plan, higher) }
}

// The highest whole step below a rate.
pub spec fn step_below(plan: Plan, rate: Int) -> Int {
  opaque

  claim rate - plan.step_up <= result < rate
  claim if rate > plan.baseline_rate { is_whole_step(plan, result) }

  rate - 1 - max(rate - plan.baseline_rate - 1, 0) % plan.step_up
}

// Whether every whole step from `bottom` to just below `top` could be recommended.
pub spec fn is_backed_between(plan: Plan, trials: [Trial], bottom: Int, top: Int) -> Bool {
  every rate in bottom..top {
    if is_whole_step(plan, rate) { is_backed(plan, trials, :climb, rate) }
  }
}

// Whether they all could, once the next baseline has been steady.
pub spec fn has_cleared_between(plan: Plan, trials: [Trial], bottom: Int, top: Int) -> Bool {
  every rate in bottom..top {
    if is_whole_step(plan, rate) {
      is_backed(plan, trials, :climb, rate) or is_pending(plan, trials, :climb, rate)
    }
  }
}

pub proof fn steps_are_evenly_spaced(plan: Plan, step: Int) {
  claim is_whole_step(plan, plan.baseline_rate)
  claim if is_whole_step(plan, step) { is_whole_step(plan, step + plan.step_up) }
  claim every rate in step + 1..step + plan.step_up {
    not (is_whole_step(plan, step) and is_whole_step(plan, rate))
  }
}

// No step lies between a rate and the step below it.
pub proof fn shares_step_below(plan: Plan, lower: Int, higher: Int) {
  about step_below(plan, lower), step_below(plan, higher)
  claim if plan.baseline_rate < higher and step_below(plan, higher) < lower <= higher {
    step_below(plan, lower) == step_below(plan, higher)
  }
}

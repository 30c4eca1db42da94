// How far down the rates that have cleared can go, when a climb has skipped steps. None of this
// runs.

import ../evidence { Finding, is_between_steady_baselines, supports }
import ../plan { Plan }
import ../trial { Trial }
import ./backing { is_borne_out }
import ./overloads { is_top }

spec fn clears_on_way_up(trial: Trial) -> Bool {
  trial.purpose is :climb | :narrow and trial.decision is :cleared
}

// Whether no climb or narrow trial that counts has cleared a rate below the floor.
pub spec fn is_counted_floor(plan: Plan, trials: [Trial], floor: Int) -> Bool {
  opaque
  every at, trial in trials {
    if clears_on_way_up(trial) and is_between_steady_baselines(plan, trials, at) {
      trial.rate >= floor
    }
  }
}

// Whether none has since the last baseline.
pub spec fn is_pending_floor(trials: [Trial], floor: Int) -> Bool {
  opaque
  every at, trial in trials {
    if clears_on_way_up(trial) and trial.rate < floor {
      any later in at + 1..trials.size { trials[later].purpose is :baseline }
    }
  }
}

pub spec fn supports_nothing(plan: Plan, trials: [Trial]) -> Bool {
  every finding: Finding { not supports(plan, trials, finding) }
}

// All that one more trial does to a floor.
pub proof fn add_to_floors(plan: Plan, trials: [Trial], next: Trial) {
  require is_borne_out(plan, trials, next)

  spec all = trials + [next]
  spec is_baseline = next.purpose is :baseline
  spec is_steady = is_baseline and next.decision is :cleared

  claim every floor: Int {
    if is_baseline { is_pending_floor(all, floor) }
  }

  claim every floor: Int, lower: Int {
    if is_pending_floor(trials, floor)
        and lower <= floor
        and (next.rate >= lower or not clears_on_way_up(next)) {
      is_pending_floor(all, lower)
    }
  }

  claim every floor: Int, lower: Int {
    if is_counted_floor(plan, trials, floor) and lower <= floor and not is_steady {
      is_counted_floor(plan, all, lower)
    }
  }

  claim every floor: Int, lower: Int {
    if is_counted_floor(plan, trials, floor)
        and lower <= floor
        and is_pending_floor(trials, lower) {
      is_counted_floor(plan, all, lower)
    }
  }
}

// An overload at the floor or below rules out all that had cleared.
pub proof fn top_below_floor(plan: Plan, trials: [Trial], top: Int, floor: Int) {
  claim if is_top(plan, trials, top) and is_counted_floor(plan, trials, floor) and top <= floor {
    supports_nothing(plan, trials)
  }
}

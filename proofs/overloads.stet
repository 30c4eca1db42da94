// How an overload becomes the top of a gap, and stays so. None of this runs.

import ../evidence { is_last_counted_overload, shows_overload }
import ../plan { Plan }
import ../trial { Trial }
import ./backing { is_borne_out, round_began_before }

// Whether the last overload that counts was at this rate, and every trial since has been below it.
pub spec fn is_top(plan: Plan, trials: [Trial], rate: Int) -> Bool {
  opaque
  any at in 0..trials.size {
    is_last_counted_overload(plan, trials, at) and stays_below(trials, at, rate)
  }
}

// Whether that will be so, if the next baseline is steady.
pub spec fn is_pending_top(plan: Plan, trials: [Trial], rate: Int) -> Bool {
  opaque
  any at in 0..trials.size {
    shows_overload(trials[at])
      and round_began_before(plan, trials, at)
      and stays_below(trials, at, rate)
      and every later in at + 1..trials.size { not shows_overload(trials[later]) }
  }
}

pub spec fn stays_below(trials: [Trial], at: Int, rate: Int) -> Bool {
  0 <= at < trials.size
    and trials[at].rate == rate
    and every later in at + 1..trials.size { trials[later].rate < rate }
}

// Whether there has been no overload since the last baseline.
pub spec fn is_round_clean(trials: [Trial]) -> Bool {
  opaque
  every at, trial in trials {
    if shows_overload(trial) {
      any later in at + 1..trials.size { trials[later].purpose is :baseline }
    }
  }
}

// All that one more trial does to the top of a gap.
pub proof fn add_to_overloads(plan: Plan, trials: [Trial], next: Trial) {
  require is_borne_out(plan, trials, next)

  spec all = trials + [next]
  spec is_baseline = next.purpose is :baseline
  spec is_steady = is_baseline and next.decision is :cleared

  claim if is_baseline or (is_round_clean(trials) and not shows_overload(next)) {
    is_round_clean(all)
  }

  claim if shows_overload(next) and round_began_before(plan, trials, trials.size) {
    is_pending_top(plan, all, next.rate)
  }

  claim every rate: Int {
    if is_pending_top(plan, trials, rate) and next.rate < rate and next.purpose is :recovery {
      is_pending_top(plan, all, rate)
    }
  }

  claim every rate: Int {
    if is_pending_top(plan, trials, rate) and next.rate < rate and is_steady {
      is_top(plan, all, rate)
    }
  }

  claim every rate: Int {
    if is_top(plan, trials, rate)
        and next.rate < rate
        and (is_round_clean(trials) or not is_steady) {
      is_top(plan, all, rate)
    }
  }
}

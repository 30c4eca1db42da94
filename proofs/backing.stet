// How a rate gains its backing, and keeps it as more trials are added. None of this runs.

import ../evidence { Finding, backs, is_earned, is_steady_baseline }
import ../plan { Plan }
import ../trial { Purpose, Trial }

// Whether the trials back a recommendation of this rate.
pub spec fn is_backed(plan: Plan, trials: [Trial], purpose: Purpose, rate: Int) -> Bool {
  opaque
  any finding: Finding {
    finding.rate == rate and backs(plan, trials, purpose, finding)
  }
}

pub spec fn is_supported(plan: Plan, trials: [Trial], rate: Int) -> Bool {
  is_backed(plan, trials, :climb, rate) or is_backed(plan, trials, :narrow, rate)
}

// Whether they support this rate or a higher one.
pub spec fn supports_from(plan: Plan, trials: [Trial], lowest: Int) -> Bool {
  any rate: Int { rate >= lowest and is_supported(plan, trials, rate) }
}

// Whether they will back it, if the next baseline is steady and nothing rules it out before then.
pub spec fn is_pending(plan: Plan, trials: [Trial], purpose: Purpose, rate: Int) -> Bool {
  opaque
  any finding: Finding {
    finding.rate == rate and awaits_baseline(plan, trials, purpose, finding)
  }
}

spec fn awaits_baseline(plan: Plan, trials: [Trial], purpose: Purpose, finding: Finding) -> Bool {
  is_earned(plan, trials, purpose, finding)
    and round_began_before(plan, trials, finding.first_trial)
}

// Whether the last baseline was steady, and came before position `at`.
pub spec fn round_began_before(plan: Plan, trials: [Trial], at: Int) -> Bool {
  any before in 0..at {
    is_steady_baseline(plan, trials, before)
      and every later in before + 1..trials.size { trials[later].purpose is not :baseline }
  }
}

// Whether the last `count` trials were all passes of this kind, at this rate.
pub spec fn ends_with_passes(trials: [Trial], purpose: Purpose, rate: Int, count: Int) -> Bool {
  count <= trials.size and every at in trials.size - count..trials.size {
    trials[at].purpose == purpose and trials[at].rate == rate and trials[at].verdict.is_pass
  }
}

// Whether the decision on the next trial is true of the trials, as far as backing needs.
pub spec fn is_borne_out(plan: Plan, trials: [Trial], next: Trial) -> Bool {
  all = trials + [next]
  match next.purpose {
    :baseline => next.decision is not :overloaded
      and (next.decision is :cleared) == is_steady_baseline(plan, all, trials.size)
    :ramp => true
    :climb | :narrow | :recovery => next.decision is not :cleared
      or ends_with_passes(all, next.purpose, next.rate, plan.repeats.required_passes)
  }
}

spec fn spares(trial: Trial, rate: Int) -> Bool {
  trial.decision is not :overloaded or trial.purpose is :recovery or trial.rate > rate
}

// All that one more trial does to the backing of every rate.
pub proof fn add_trial(plan: Plan, trials: [Trial], next: Trial) {
  require trials.size < 1 << 56  // A Finding's positions are Sizes.
  require is_borne_out(plan, trials, next)

  spec all = trials + [next]
  spec is_steady = next.purpose is :baseline and next.decision is :cleared
  spec is_in_round = next.purpose is not :baseline and round_began_before(plan, trials, trials.size)

  claim if is_steady or is_in_round { round_began_before(plan, all, all.size) }

  claim if is_in_round and next.purpose is not :ramp and next.decision is :cleared {
    is_pending(plan, all, next.purpose, next.rate)
  } by {
    clearing_makes_pending(plan, all, next.purpose, next.rate)
  }

  claim every purpose: Purpose, rate: Int {
    if is_pending(plan, trials, purpose, rate)
        and spares(next, rate)
        and next.purpose is not :baseline {
      is_pending(plan, all, purpose, rate)
    }
  }

  claim every purpose: Purpose, rate: Int {
    if is_pending(plan, trials, purpose, rate) and is_steady { is_backed(plan, all, purpose, rate) }
  }

  claim every purpose: Purpose, rate: Int {
    if is_backed(plan, trials, purpose, rate) and spares(next, rate) {
      is_backed(plan, all, purpose, rate)
    }
  }
}

proof fn clearing_makes_pending(plan: Plan, trials: [Trial], purpose: Purpose, rate: Int) {
  require trials.size <= 1 << 56, purpose is not :baseline
  require ends_with_passes(trials, purpose, rate, plan.repeats.required_passes)
  require trials.last()?.decision == :cleared, round_began_before(plan, trials, trials.size)

  claim is_pending(plan, trials, purpose, rate)

  finding = Finding {
    rate,
    first_trial: trials.size - plan.repeats.required_passes,
    last_trial: trials.size - 1,
  }

  prove awaits_baseline(plan, trials, purpose, finding)
}

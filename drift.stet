// Notices when the test environment has changed.

import ./plan { Plan }
import ./reading { Measurement }
import ./trial { Trial }
import ./verdict { Verdict, all_agree, are_close, final_readings, last_few }

// Whether a baseline with this verdict and these readings shows the environment as it first was.
// Each is compared with the first baseline that passed, and not with the last, so that a slow creep
// adds up. If none of `trials` is such a baseline, this one sets the standard.
pub fn is_steady(plan: Plan, trials: [Trial], verdict: Verdict, readings: [Measurement]) -> Bool {
  claim result == (verdict.is_pass and matches_reference(plan, trials, readings))
  claim if verdict.is_pass and repeats_reference(plan, trials, readings) { result }

  if not verdict.is_pass { return false }

  reference = trials.first_where(trial => trial.purpose is :baseline and trial.verdict.is_pass)
    else return true

  all_agree(
    plan.drift.tolerance,
    final_readings(plan.trial, reference.readings),
    final_readings(plan.trial, readings),
  )
}

// Whether the final readings are close to those of the first baseline in `trials` that passed.
pub spec fn matches_reference(plan: Plan, trials: [Trial], readings: [Measurement]) -> Bool {
  reference = trials.first_where(trial => trial.purpose is :baseline and trial.verdict.is_pass)
    else return true

  count = plan.trial.settle_readings
  every then in reference.readings[max(reference.readings.size - count, 0)..] {
    every now in readings[max(readings.size - count, 0)..] {
      are_close(plan.drift.tolerance, then, now)
    }
  }
}

// Whether they're the same as that baseline's, in any order.
spec fn repeats_reference(plan: Plan, trials: [Trial], readings: [Measurement]) -> Bool {
  trials.first_where(trial => trial.purpose is :baseline and trial.verdict.is_pass)
      is some(reference)
    and is_permutation(last_few(plan.trial, reference.readings), last_few(plan.trial, readings))
}

// Notices when the test environment has changed.

import ./middle { is_middle, middle, middle_ignores_order }
import ./plan { Plan }
import ./reading { Measurement }
import ./trial { Trial }
import ./verdict { Verdict, agree, are_close, final_readings, last_few }

// Whether a baseline with this verdict and these readings shows the environment as it first was.
// Each is compared with the first baseline that passed, and not with the last, so that a slow creep
// adds up. If none of `trials` is such a baseline, this one sets the standard.
pub fn is_steady(plan: Plan, trials: [Trial], verdict: Verdict, readings: [Measurement]) -> Bool {
  require not readings.is_empty()

  // Rule 5.
  claim result == (verdict.is_pass and matches_reference(plan, trials, readings))
  claim if verdict.is_pass and repeats_reference(plan, trials, readings) { result }

  if not verdict.is_pass { return false }

  reference = trials.first_where(trial => trial.purpose is :baseline and trial.verdict.is_pass)
    else return true

  then = final_readings(plan.trial, reference.readings)
  now = final_readings(plan.trial, readings)
  proof middle_ignores_order(then, now, middle(then))
  agree(plan.drift.tolerance, middle(then), middle(now))
}

// Whether the middle of the final readings is close to that of the first baseline in `trials` that
// passed.
pub spec fn matches_reference(plan: Plan, trials: [Trial], readings: [Measurement]) -> Bool {
  reference = trials.first_where(trial => trial.purpose is :baseline and trial.verdict.is_pass)
    else return true

  every then: Measurement, now: Measurement {
    if is_middle(last_few(plan.trial, reference.readings), then)
        and is_middle(last_few(plan.trial, readings), now) {
      are_close(plan.drift.tolerance, then, now)
    }
  }
}

// Whether the final readings are the same as that baseline's, in any order.
spec fn repeats_reference(plan: Plan, trials: [Trial], readings: [Measurement]) -> Bool {
  reference = trials.first_where(trial => trial.purpose is :baseline and trial.verdict.is_pass)
    else return false

  is_permutation(last_few(plan.trial, reference.readings), last_few(plan.trial, readings))
}

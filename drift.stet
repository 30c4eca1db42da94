// Notices when the test environment has changed.

import ./plan { Plan }
import ./reading { Measurement }
import ./trial { Trial }
import ./verdict { Verdict, all_agree, final_readings }

// Whether a baseline with this verdict and these readings shows the environment as it first was.
// Each is compared with the first baseline that passed, and not with the last, so that a slow creep
// adds up. If none of `trials` is such a baseline, this one sets the standard.
pub fn is_steady(plan: Plan, trials: [Trial], verdict: Verdict, readings: [Measurement]) -> Bool {
  if not verdict.is_pass { return false }

  reference = trials.first_where(trial => trial.purpose is :baseline and trial.verdict.is_pass)
    else return true

  all_agree(
    plan.drift.tolerance,
    final_readings(plan.trial, reference.readings),
    final_readings(plan.trial, readings),
  )
}

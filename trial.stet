// The record of one finished trial.

import ./plan { Rate }
import ./reading { Measurement }
import ./streak { Decision }
import ./verdict { Verdict }

pub type Purpose =
  // Measures the environment under a light load.
  | baseline
  // Brings the load up to the next rate of interest, within the permitted step.
  | ramp
  // Tests whether a rate is supported.
  | climb
  // Tests whether the service is healthy again at a lower rate, after an overload.
  | recovery
  // Tests whether a rate between two steps of the climb is supported.
  | narrow

pub data Trial {
  purpose: Purpose,
  rate: Rate,
  readings: List<Measurement>,
  verdict: Verdict,
  decision: Decision,
} where not readings.is_empty()

// Whether the trial declared an overload on the way up. Failing to recover isn't one, since a
// swamped service is expected to fail at rates that it supports.
pub fn Trial.is_overload(self) -> Bool { @decision is :overloaded and @purpose is not :recovery }

// Whether the trial showed that the service was healthy again.
pub fn Trial.ends_recovery(self) -> Bool { @decision is :cleared and @purpose is :recovery }

// Whether the trial is a pass that the next could join. Baselines don't make a row.
pub fn Trial.leaves_row_open(self) -> Bool {
  @verdict.is_pass and @decision is :repeat and @purpose is not :baseline
}

// What the operator asks of a search.

import ./proofs/steps { is_first_step }

// Requests per second.
pub type Rate = Int where it >= 1

// A fraction, in parts per million, so that comparisons with a limit are exact.
pub type Share = Int where 0 <= it <= whole
pub const whole = 1_000_000

pub type Count = Int where it >= 0

// A length of time, as Go counts it. A Duration counts microseconds, and rounding to those could
// move a time to the other side of a limit or a tolerance.
pub type Nanos = Int where it >= 0
pub const second = 1_000_000_000

// This is 1%. Anything lower is surely a slip of the unit, and would pass almost any service.
pub const lowest_percentile = 10_000

// What the service has to deliver: at least `percentile` of its good answers take no longer than
// `latency`, and at most `errors` of the requests go without one.
pub data Limits { percentile: Share, latency: Nanos, errors: Share }
  where percentile >= lowest_percentile, latency > 0, errors < whole

// How far apart two measurements may be, and still count as the same. Their errors also count as
// the same if chance could explain the gap, however small `errors` is.
pub data Tolerance { latency: Nanos, errors: Share }

// How a trial is run and judged.
pub data TrialRules {
  limits: Limits,
  // How long each reading takes.
  window: Nanos,
  // A trial has settled once this many readings in a row count as the same, by `settle_tolerance`.
  settle_readings: Int,
  // This is also how far a pass's latency may rise above the first of the passes in a row.
  settle_tolerance: Tolerance,
  // A trial ends after this many readings, even if it hasn't settled.
  max_readings: Int,
  // A reading is borderline if it's within this share of a limit, on either side.
  borderline_margin: Share,
  // The share of a reading's requests that the generator may leave unsent.
  max_shortfall: Share,
} where window > 0, settle_readings >= 2, max_readings >= settle_readings, max_shortfall < whole

// How many trials it takes to decide about one rate.
pub data RepeatRules {
  // A rate has to pass this many times in a row.
  required_passes: Int,
  // It needs this many more once any of its trials has been less than a clear pass.
  extra_passes: Count,
  // How many times to try again after a borderline failure, a shortfall or an unsettled trial. A
  // clear failure on a ramp, or in a recovery at the baseline rate, uses one too.
  retries: Count,
} where required_passes >= 1

// How the search watches for a test environment that drifts.
pub data DriftRules {
  // The baseline is repeated after this many rates have cleared, and at the end.
  rates_between_baselines: Int,
  // How far a baseline may be from the first one that passed, in either direction. They're
  // compared by the middle of their final readings.
  tolerance: Tolerance,
  // How many baselines may be unsteady, over the whole search, without ending it.
  retries: Count,
} where rates_between_baselines >= 1

pub data Plan {
  // A light load that the service is known to carry. Baselines run at it, and the climb's steps
  // start there.
  baseline_rate: Rate,
  // No trial runs above this rate.
  ceiling: Rate,
  // No trial is more than this above the one before it, or above zero if it's the first.
  step_up: Rate,
  // How far the rate drops each time that the service fails to recover.
  step_down: Rate,
  // After an overload, the search closes in until the supported rate is within this many requests
  // a second of one. Zero means that it doesn't.
  resolution: Count = 0,
  // The climb skips the steps below the highest that's at or below this rate. Zero means none.
  starting_rate: Count = 0,
  trial: TrialRules,
  repeats: RepeatRules,
  drift: DriftRules,
} where baseline_rate <= ceiling, starting_rate == 0 or baseline_rate <= starting_rate <= ceiling

// Where the climb begins. Its steps are the baseline rate, each whole step above that, and the
// ceiling.
pub fn Plan.first_step(self) -> Rate {
  claim is_first_step(self, result)

  if @starting_rate == 0 { return @baseline_rate }
  if @starting_rate == @ceiling { return @ceiling }
  @starting_rate - (@starting_rate - @baseline_rate) % @step_up
}

import ./fixtures { ms, small_plan }
import ./plan { second }

const small = Settings {
  baseline_rate: 100,
  ceiling: 450,
  step_up: 100,
  step_down: 60,
  resolution: 0,
  starting_rate: 0,
  percentile: 990_000,
  latency_limit: 100 * ms,
  error_limit: 10_000,
  window: 10 * second,
  settle_readings: 2,
  settle_latency: 5 * ms,
  settle_errors: 2_000,
  max_readings: 4,
  borderline_margin: 100_000,
  max_shortfall: 20_000,
  required_passes: 2,
  extra_passes: 1,
  trial_retries: 1,
  rates_between_baselines: 3,
  drift_latency: 10 * ms,
  drift_errors: 2_000,
  drift_retries: 2,
}

expect small.plan() == small_plan

test "a bad setting is named" {
  expect Settings { ..small, step_down: 0 }.plan() fails InvalidPlan {
    reason: "the step down must be at least 1",
  }

  expect Settings { ..small, drift_latency: -ms }.plan() fails InvalidPlan {
    reason: "the drift tolerance for latency can't be negative",
  }
}

test "the settings at the ends of their ranges are accepted" {
  ends = Settings { ..small, ceiling: 100, percentile: whole, error_limit: 0, max_readings: 2 }
  expect ends.plan().ceiling == 100
}

test "a percentile below 1% is refused, with its range" {
  expect Settings { ..small, percentile: each(99, 9_999) }.plan() fails InvalidPlan {
    reason: "the percentile must be from 1% to 100%",
  }

  expect Settings { ..small, percentile: 10_000 }.plan().trial.limits.percentile == 10_000
}

test "a negative resolution is refused" {
  expect Settings { ..small, resolution: -1 }.plan() fails InvalidPlan {
    reason: "the resolution can't be negative",
  }

  expect Settings { ..small, resolution: 1 }.plan().resolution == 1
}

test "a starting rate has to be zero, or from the baseline rate to the ceiling" {
  wide = Settings { ..small, baseline_rate: 1000, ceiling: 8000 }
  expect Settings { ..wide, starting_rate: each(-1, 999, 8001) }.plan() fails InvalidPlan {
    reason: "the starting rate must be zero, or from the baseline rate to the ceiling",
  }

  for starting_rate in [0, 1000, 8000] {
    expect Settings { ..wide, starting_rate }.plan().starting_rate == starting_rate
  }
}

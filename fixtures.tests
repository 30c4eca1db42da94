// Plans and readings that several test files share. harness.tests runs searches with them.

import ./plan { DriftRules, Limits, Plan, RepeatRules, Tolerance, TrialRules, second }
import ./reading { Bucket, Reading }
import ./safeload { Request }

pub const ms = 1_000_000

// Latencies above 90ms and up to 110ms are borderline, as are errors above 0.9% and up to 1.1%.
pub const rules = TrialRules {
  limits: Limits { percentile: 990_000, latency: 100 * ms, errors: 10_000 },
  window: 10 * second,
  settle_readings: 2,
  settle_tolerance: Tolerance { latency: 5 * ms, errors: 2_000 },
  max_readings: 4,
  borderline_margin: 100_000,
  max_shortfall: 20_000,
}

pub const small_plan = Plan {
  baseline_rate: 100,
  ceiling: 450,
  step_up: 100,
  step_down: 60,
  trial: rules,
  repeats: RepeatRules { required_passes: 2, extra_passes: 1, retries: 1 },
  drift: DriftRules {
    rates_between_baselines: 3,
    tolerance: Tolerance { latency: 10 * ms, errors: 2_000 },
    retries: 2,
  },
}

const tolerance = Tolerance { latency: 20 * ms, errors: 100 }

// The numbers that an operator gets from Go's DefaultPlan. A baseline's reading has 10,000
// requests, so one error is the whole tolerance and ten are the limit.
pub const default_plan = Plan {
  baseline_rate: 1000,
  ceiling: 8000,
  step_up: 1000,
  step_down: 1000,
  trial: TrialRules {
    limits: Limits { percentile: 990_000, latency: 200 * ms, errors: 1000 },
    window: 10 * second,
    settle_readings: 3,
    settle_tolerance: tolerance,
    max_readings: 12,
    borderline_margin: 100_000,
    max_shortfall: 10_000,
  },
  repeats: RepeatRules { required_passes: 3, extra_passes: 1, retries: 2 },
  drift: DriftRules { rates_between_baselines: 3, tolerance, retries: 3 },
}

// A reading that sent all that was asked.
pub fn answered(request: Request, up_to: Int, errors: Int = 0) -> Reading {
  sent = request.rate * request.window / second
  latencies: List<Bucket> = [Bucket { up_to, count: sent - errors }]
  Reading { elapsed: request.window, sent, errors, latencies }
}

pub fn unanswered(request: Request) -> Reading { Reading { ..answered(request, 0), latencies: [] } }

pub fn half_sent(request: Request) -> Reading {
  answered(Request { ..request, rate: request.rate / 2 }, 50 * ms)
}

// A latency that's always within the limit, and never settles.
pub fn wavering(request: Request) -> Int {
  if request.reading % 2 == 0 { 40 * ms } else { 100 * ms }
}

// How the service and the generator behave during one reading, by the limits of `small_plan`.
pub type Behavior =
  | healthy
  | near_limit
  | over_limit
  | swamped
  | erroring
  | short
  | jittery
  | slower

pub fn reading_for(request: Request, behavior: Behavior) -> Reading {
  owed = request.rate * request.window / second
  sent = if behavior is :short { owed / 2 } else { owed }
  errors = if behavior is :erroring { sent / 2 } else { 0 }
  up_to = match behavior {
    :healthy | :erroring | :short => 20 * ms
    :slower => 40 * ms
    :near_limit => 95 * ms
    :over_limit => 105 * ms
    :swamped => 900 * ms
    :jittery => if request.reading % 2 == 0 { 20 * ms } else { 60 * ms }
  }

  latencies: List<Bucket> = [Bucket { up_to, count: sent - errors }]
  Reading { elapsed: request.window, sent, errors, latencies }
}

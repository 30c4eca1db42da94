// Settings and readings that several test files share.

import ./plan { DriftRules, Limits, Plan, RepeatRules, Tolerance, TrialRules }
import ./reading { Bucket, Reading }
import ./safeload { Request }

// Latencies above 90ms and up to 110ms are borderline, as are errors above 0.9% and up to 1.1%.
pub const rules = TrialRules {
  limits: Limits { percentile: 990_000, latency: 100ms, errors: 10_000 },
  window: 10s,
  settle_readings: 2,
  settle_tolerance: Tolerance { latency: 5ms, errors: 2_000 },
  max_readings: 4,
  borderline_margin: 100_000,
  max_shortfall: 20_000,
}

pub const small_plan = Plan {
  baseline_rate: 100,
  ceiling: 450,
  step_up: 100,
  step_down: 60,
  trial: rules,
  repeats: RepeatRules { required_passes: 2, extra_passes: 1, retries: 1 },
  drift: DriftRules {
    rates_between_baselines: 3,
    tolerance: Tolerance { latency: 10ms, errors: 2_000 },
    retries: 2,
  },
}

// How the service and the generator behave during one reading.
pub type Behavior =
  | healthy
  | near_limit
  | over_limit
  | swamped
  | erroring
  | short
  | jittery
  | slower

pub fn reading_for(request: Request, behavior: Behavior) -> Reading {
  owed = request.rate * request.window.seconds()
  sent = if behavior is :short { owed / 2 } else { owed }
  errors = if behavior is :erroring { sent / 2 } else { 0 }
  up_to = match behavior {
    :healthy | :erroring | :short => 20ms
    :slower => 40ms
    :near_limit => 95ms
    :over_limit => 105ms
    :swamped => 900ms
    :jittery => if request.reading % 2 == 0 { 20ms } else { 60ms }
  }

  latencies: List<Bucket> = [Bucket { up_to, count: sent - errors }]
  Reading { elapsed: request.window, sent, errors, latencies }
}

// Terms for claims about what a trial's readings show.

part of verdict

import ../middle { is_middle }
import ../reading { Reading, answered_within, measure }

// What it takes for a trial to pass by itself, in exact arithmetic: the generator kept up in every
// reading, the final ones agree, and no limit is breached.
pub spec fn earns_pass(
  rules: TrialRules,
  rate: Int,
  readings: [Measurement],
  is_warm: Bool,
) -> Bool {
  (every reading in readings { kept_up(rules, rate, reading) })
    and has_settled(rules, readings)
    and not breaches_limit(rules, readings, is_warm)
}

// Whether the readings call for this verdict. They always call for just one. `is_rising` says
// that their latency is too far above the first pass of their row.
pub spec fn deserves(
  rules: TrialRules,
  rate: Int,
  readings: [Measurement],
  is_warm: Bool,
  is_rising: Bool,
  verdict: Verdict,
) -> Bool {
  is_pass = earns_pass(rules, rate, readings, is_warm) and not is_rising
  is_breach = breaches_limit(rules, readings, is_warm)
  is_short = any reading in readings { not kept_up(rules, rate, reading) }
  is_near = any reading in last_few(rules, readings) {
    is_over(rules.limits, whole - rules.borderline_margin, reading)
  }

  match verdict {
    :passed => is_pass and not is_near
    :borderline_pass => is_pass and is_near
    :borderline_fail => is_breach and not is_far_over(rules, readings)
    :failed => is_breach and is_far_over(rules, readings)
    :fell_short => not is_breach and is_short
    :unsettled => not is_breach and not is_short and (is_rising or not has_settled(rules, readings))
  }
}

// Rules 4 and 8: a trial with the verdict that it deserves passes just when it has earned that.
// `deserves` only names the verdicts, so this is what checks the columns of their table.
pub proof fn columns_follow_from_deserves(
  rules: TrialRules,
  rate: Int,
  readings: [Measurement],
  is_warm: Bool,
  is_rising: Bool,
  verdict: Verdict,
) {
  claim if deserves(rules, rate, readings, is_warm, is_rising, verdict) {
    verdict.is_pass == (earns_pass(rules, rate, readings, is_warm) and not is_rising)
      and verdict.is_breach == breaches_limit(rules, readings, is_warm)
  }
}

// Whether a trial with these readings needs no more.
pub spec fn is_complete(rules: TrialRules, readings: [Measurement]) -> Bool {
  has_settled(rules, readings) or readings.size >= rules.max_readings
}

spec fn has_settled(rules: TrialRules, readings: [Measurement]) -> Bool {
  readings.size >= rules.settle_readings and every a in last_few(rules, readings) {
    every b in last_few(rules, readings) { are_close(rules.settle_tolerance, a, b) }
  }
}

pub spec fn last_few(rules: TrialRules, readings: [Measurement]) -> [Measurement] {
  readings[max(readings.size - rules.settle_readings, 0)..]
}

// Whether a reading is over a limit, and can't be put down to a warm-up.
pub spec fn breaches_limit(rules: TrialRules, readings: [Measurement], is_warm: Bool) -> Bool {
  (any reading in last_few(rules, readings) { not is_within(rules.limits, reading) })
    or (is_warm and any reading in readings { not is_within(rules.limits, reading) })
    or any at, reading in readings {
      is_last_sent(readings, at) and not is_within(rules.limits, reading)
    }
}

spec fn is_last_sent(readings: [Measurement], at: Int) -> Bool {
  reading = readings.get(at) else return false
  reading.sent > 0 and every later in at + 1..readings.size { readings[later].sent == 0 }
}

// Whether the service was seen to come back after each time that it went over a limit. A reading
// that sent nothing shows nothing about it.
pub spec fn hides_no_hang(limits: Limits, readings: [Measurement]) -> Bool {
  every at, reading in readings {
    if reading.sent > 0 and not is_within(limits, reading) {
      any later in readings[at + 1..] { later.sent > 0 and is_within(limits, later) }
    }
  }
}

// Whether every final reading is over a limit by more than the borderline margin.
pub spec fn is_far_over(rules: TrialRules, readings: [Measurement]) -> Bool {
  every reading in last_few(rules, readings) {
    is_over(rules.limits, whole + rules.borderline_margin, reading)
  }
}

// Whether a reading is over `millionths` of either limit.
spec fn is_over(limits: Limits, millionths: Int, reading: Measurement) -> Bool {
  reading.error_share * whole > limits.errors * millionths
    or (reading.latency is some(latency) and latency * whole > limits.latency * millionths)
}

spec fn kept_up(rules: TrialRules, rate: Int, reading: Measurement) -> Bool {
  nanos = max(reading.elapsed, rules.window)
  reading.sent * 1_000_000_000 * whole >= rate * nanos * (whole - rules.max_shortfall)
}

pub spec fn is_within(limits: Limits, reading: Measurement) -> Bool {
  reading.error_share <= limits.errors
    and if reading.latency is some(latency) { latency <= limits.latency } else { true }
}

// Rule 8: measuring neither hides a breach of a limit nor invents one, though it rounds.
pub proof fn limits_apply_to_the_counts(limits: Limits, reading: Reading) {
  spec answered = reading.latencies.sum(bucket => bucket.count)
  spec in_time = answered_within(reading.latencies, limits.latency)

  claim if measure(reading, limits.percentile) returns measurement {
    is_within(limits, measurement)
      == ((reading.sent - answered) * whole <= limits.errors * reading.sent
        and in_time * whole >= limits.percentile * answered)
  }
}

pub spec fn are_close(tolerance: Tolerance, a: Measurement, b: Measurement) -> Bool {
  gap = a.failed - b.failed
  shares_are_close = -tolerance.errors <= a.error_share - b.error_share <= tolerance.errors
  (shares_are_close or gap * gap <= 9 * (a.failed + b.failed))
    and if a.latency is some(x) and b.latency is some(y) {
      x - y <= tolerance.latency and y - x <= tolerance.latency
    } else {
      a.latency == b.latency
    }
}

// Whether the middle latency of the `later` trial's readings is above that of the `first`, by more
// than the settle tolerance.
pub spec fn is_rise(rules: TrialRules, first: [Measurement], later: [Measurement]) -> Bool {
  opaque
  any then: Measurement, now: Measurement {
    is_middle(last_few(rules, first), then)
      and is_middle(last_few(rules, later), now)
      and then.latency is some(x)
      and now.latency is some(y)
      and y > x + rules.settle_tolerance.latency
  }
}

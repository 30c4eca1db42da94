// Decides when a trial has had enough readings, and what they show.

import ./middle { is_middle, middle }
import ./plan { Count, Limits, Rate, Share, Tolerance, TrialRules, second, whole }
import ./reading { Measurement, Reading, answered_within, measure }

pub table Verdict | is_pass: Bool | is_breach: Bool {
  // The readings settled, well within the limits.
  passed          | true          | false
  // The readings settled within the limits, but close to one of them.
  borderline_pass | true          | false
  // A reading was over a limit, other than in a warm-up, but the final ones weren't all far over.
  borderline_fail | false         | true
  // Every final reading was far over a limit.
  failed          | false         | true
  // The generator didn't send the load that it was asked for.
  fell_short      | false         | false
  // The final readings were within the limits, but never agreed. Or they did, but their latency had
  // risen too far since the first of the passes in a row.
  unsettled       | false         | false
}

// What the earlier trials mean for the verdict on the next.
pub data Precedent {
  // It directly follows a pass at the same rate, and so has no warm-up.
  is_warm: Bool,
  // The readings of the first of the passes in a row that it would join, if there are any.
  first_pass: [Measurement]?,
}

// What it takes for a trial to pass by itself, in exact arithmetic: the generator kept up in every
// reading, the final ones agree, and no limit is breached.
pub spec fn earns_pass(
  rules: TrialRules,
  rate: Int,
  readings: [Measurement],
  is_warm: Bool,
) -> Bool {
  (every reading in readings { kept_up(rules, rate, reading) })
    and has_settled(rules, readings)
    and not breaches_limit(rules, readings, is_warm)
}

// Whether the readings call for this verdict. They always call for just one. `is_rising` says
// that their latency is too far above the first pass of their row.
pub spec fn deserves(
  rules: TrialRules,
  rate: Int,
  readings: [Measurement],
  is_warm: Bool,
  is_rising: Bool,
  verdict: Verdict,
) -> Bool {
  is_pass = earns_pass(rules, rate, readings, is_warm) and not is_rising
  is_breach = breaches_limit(rules, readings, is_warm)
  is_short = any reading in readings { not kept_up(rules, rate, reading) }
  is_near = any reading in last_few(rules, readings) {
    is_over(rules.limits, whole - rules.borderline_margin, reading)
  }

  match verdict {
    :passed => is_pass and not is_near
    :borderline_pass => is_pass and is_near
    :borderline_fail => is_breach and not is_far_over(rules, readings)
    :failed => is_breach and is_far_over(rules, readings)
    :fell_short => not is_breach and is_short
    :unsettled => not is_breach and not is_short and (is_rising or not has_settled(rules, readings))
  }
}

// Whether a trial with these readings needs no more.
pub spec fn is_complete(rules: TrialRules, readings: [Measurement]) -> Bool {
  has_settled(rules, readings) or readings.size >= rules.max_readings
}

spec fn has_settled(rules: TrialRules, readings: [Measurement]) -> Bool {
  readings.size >= rules.settle_readings and every a in last_few(rules, readings) {
    every b in last_few(rules, readings) { are_close(rules.settle_tolerance, a, b) }
  }
}

pub spec fn last_few(rules: TrialRules, readings: [Measurement]) -> [Measurement] {
  readings[max(readings.size - rules.settle_readings, 0)..]
}

// Whether a reading is over a limit, and can't be put down to a warm-up.
pub spec fn breaches_limit(rules: TrialRules, readings: [Measurement], is_warm: Bool) -> Bool {
  (any reading in last_few(rules, readings) { not is_within(rules.limits, reading) })
    or (is_warm and any reading in readings { not is_within(rules.limits, reading) })
    or any at, reading in readings {
      is_last_sent(readings, at) and not is_within(rules.limits, reading)
    }
}

spec fn is_last_sent(readings: [Measurement], at: Int) -> Bool {
  reading = readings.get(at) else return false
  reading.sent > 0 and every later in at + 1..readings.size { readings[later].sent == 0 }
}

// Whether the service was seen to come back after each time that it went over a limit. A reading
// that sent nothing shows nothing about it.
pub spec fn hides_no_hang(limits: Limits, readings: [Measurement]) -> Bool {
  every at, reading in readings {
    if reading.sent > 0 and not is_within(limits, reading) {
      any later in readings[at + 1..] { later.sent > 0 and is_within(limits, later) }
    }
  }
}

// Whether every final reading is over a limit by more than the borderline margin.
pub spec fn is_far_over(rules: TrialRules, readings: [Measurement]) -> Bool {
  every reading in last_few(rules, readings) {
    is_over(rules.limits, whole + rules.borderline_margin, reading)
  }
}

// Whether a reading is over `millionths` of either limit.
spec fn is_over(limits: Limits, millionths: Int, reading: Measurement) -> Bool {
  reading.error_share * whole > limits.errors * millionths
    or (reading.latency is some(latency) and latency * whole > limits.latency * millionths)
}

spec fn kept_up(rules: TrialRules, rate: Int, reading: Measurement) -> Bool {
  nanos = max(reading.elapsed, rules.window)
  reading.sent * 1_000_000_000 * whole >= rate * nanos * (whole - rules.max_shortfall)
}

pub spec fn is_within(limits: Limits, reading: Measurement) -> Bool {
  reading.error_share <= limits.errors
    and if reading.latency is some(latency) { latency <= limits.latency } else { true }
}

// Measuring neither hides a breach of a limit nor invents one. Its rounding changes nothing.
pub proof fn limits_apply_to_the_counts(limits: Limits, reading: Reading) {
  spec answered = reading.latencies.sum(bucket => bucket.count)
  spec in_time = answered_within(reading.latencies, limits.latency)

  claim if measure(reading, limits.percentile) returns measurement {
    is_within(limits, measurement)
      == ((reading.sent - answered) * whole <= limits.errors * reading.sent
        and in_time * whole >= limits.percentile * answered)
  }
}

pub spec fn are_close(tolerance: Tolerance, a: Measurement, b: Measurement) -> Bool {
  gap = a.failed - b.failed
  shares_are_close = -tolerance.errors <= a.error_share - b.error_share <= tolerance.errors
  (shares_are_close or gap * gap <= 9 * (a.failed + b.failed))
    and if a.latency is some(x) and b.latency is some(y) {
      x - y <= tolerance.latency and y - x <= tolerance.latency
    } else {
      a.latency == b.latency
    }
}

// Whether the middle latency of the `later` trial's readings is above that of the `first`, by more
// than the settle tolerance.
pub spec fn is_rise(rules: TrialRules, first: [Measurement], later: [Measurement]) -> Bool {
  opaque
  any then: Measurement, now: Measurement {
    is_middle(last_few(rules, first), then)
      and is_middle(last_few(rules, later), now)
      and then.latency is some(x)
      and now.latency is some(y)
      and y > x + rules.settle_tolerance.latency
  }
}

// Returns the verdict on a trial's readings so far, or none if it needs another.
pub fn judge(
  rules: TrialRules,
  rate: Rate,
  readings: [Measurement],
  precedent: Precedent,
) -> Verdict? {
  spec is_warm = precedent.is_warm
  spec is_rising = precedent.first_pass is some(first) and is_rise(rules, first, readings)

  proved require if precedent.first_pass is some(first) { not first.is_empty() }

  claim (result is some(verdict) and verdict.is_pass)
    == (earns_pass(rules, rate, readings, is_warm) and not is_rising)
  claim if result is some(verdict) {
    verdict.is_breach == breaches_limit(rules, readings, is_warm)
  }

  claim if result is some(verdict) { deserves(rules, rate, readings, is_warm, is_rising, verdict) }
  claim if result is some(verdict) { verdict.is_breach or hides_no_hang(rules.limits, readings) }
  claim (result is not none) == is_complete(rules, readings)

  if readings.size < rules.settle_readings { return none }

  final = final_readings(rules, readings)
  is_settled = final.all(a => final.all(b => agree(rules.settle_tolerance, a, b)))
  if not is_settled and readings.size < rules.max_readings { return none }

  // A breach comes before a shortfall. An overloaded service often holds its generator back, and
  // one that breaks under less load than was asked for wouldn't have carried all of it.
  margin = rules.borderline_margin
  if final.all(reading => exceeds(rules.limits, whole + margin, reading)) { return :failed }
  if has_breach(rules, readings, precedent.is_warm) { return :borderline_fail }
  if readings.any(reading => falls_short(rules, rate, reading)) { return :fell_short }
  if not is_settled { return :unsettled }
  if precedent.first_pass is some(first) and has_risen(rules, first, readings) { return :unsettled }
  if final.any(reading => exceeds(rules.limits, whole - margin, reading)) {
    return :borderline_pass
  }

  :passed
}

fn has_breach(rules: TrialRules, readings: [Measurement], is_warm: Bool) -> Bool {
  claim result == breaches_limit(rules, readings, is_warm)

  // A service that hangs may block its generator, and then the empty readings aren't a recovery.
  if readings.last_where(reading => reading.sent > 0) is some(last)
      and exceeds(rules.limits, whole, last) {
    return true
  }

  after_warm_up = if is_warm { readings } else { final_readings(rules, readings) }
  after_warm_up.any(reading => exceeds(rules.limits, whole, reading))
}

// A queue can grow too slowly for one trial's readings to disagree, so a pass is also compared with
// the first of its row.
fn has_risen(rules: TrialRules, first: [Measurement], later: [Measurement]) -> Bool {
  require not first.is_empty(), not later.is_empty()

  claim result == is_rise(rules, first, later)

  then = middle(final_readings(rules, first)).latency else return false
  now = middle(final_readings(rules, later)).latency else return false
  now - then > rules.settle_tolerance.latency
}

// The readings that have to agree for a trial to settle.
pub fn final_readings(rules: TrialRules, readings: [Measurement]) -> [Measurement] {
  readings.last_items(rules.settle_readings)
}

// Whether two readings count as the same.
pub fn agree(tolerance: Tolerance, a: Measurement, b: Measurement) -> Bool {
  claim result == are_close(tolerance, a, b)

  shares_agree = (a.error_share - b.error_share).abs() <= tolerance.errors
  if not shares_agree and not is_within_chance(a.failed, b.failed) { return false }

  match (a.latency, b.latency) {
    (some(x), some(y)) => max(x, y) - min(x, y) <= tolerance.latency
    (none, none) => true
    else => false
  }
}

// Whether chance could explain the gap between two counts of errors. If requests fail at random,
// the gap has a variance of about a + b, so this allows three standard deviations.
fn is_within_chance(a: Count, b: Count) -> Bool {
  claim never panics

  gap = i128(a) - b
  gap * gap <= 9 * (i128(a) + b)
}

// Whether a reading is over either limit, once the limits are scaled by `scale` millionths.
fn exceeds(limits: Limits, scale: Int, reading: Measurement) -> Bool {
  require 0 <= scale <= 2 * whole

  claim result == is_over(limits, scale, reading)

  if reading.error_share * whole > limits.errors * scale { return true }
  latency = reading.latency else return false
  i128(latency) * whole > i128(limits.latency) * scale
}

// A reading that ran long owes requests for all of its time, and one that ended early still owes
// them for the whole window.
fn falls_short(rules: TrialRules, rate: Rate, reading: Measurement) -> Bool {
  claim result != kept_up(rules, rate, reading)

  owed = i128(rate) * max(reading.elapsed, rules.window)
  sent = i128(reading.sent) * second

  // Dividing this side, rather than multiplying the other, keeps the largest rates within an i128.
  sent * whole / (whole - rules.max_shortfall) < owed
}

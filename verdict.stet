// Decides when a trial has had enough readings, and what they show.

part proofs/verdict

import ./middle { middle }
import ./plan { Count, Limits, Rate, Tolerance, TrialRules, second, whole }
import ./reading { Measurement }

pub table Verdict | is_pass: Bool | is_breach: Bool {
  // The readings settled, well within the limits.
  passed          | true          | false
  // The readings settled within the limits, but close to one of them.
  borderline_pass | true          | false
  // A reading was over a limit, other than in a warm-up, but the final ones weren't all far over.
  borderline_fail | false         | true
  // Every final reading was far over a limit.
  failed          | false         | true
  // The generator didn't send the load that it was asked for.
  fell_short      | false         | false
  // The final readings were within the limits, but never agreed. Or they did, but their latency had
  // risen too far since the first of the passes in a row.
  unsettled       | false         | false
}

// What the earlier trials mean for the verdict on the next.
pub data Precedent {
  // It directly follows a pass at the same rate, and so has no warm-up.
  is_warm: Bool,
  // The readings of the first of the passes in a row that it would join, if there are any.
  first_pass: [Measurement]?,
} where if first_pass is some(readings) { not readings.is_empty() } else { true }

// Returns the verdict on a trial's readings so far, or none if it needs another.
pub fn judge(
  rules: TrialRules,
  rate: Rate,
  readings: [Measurement],
  precedent: Precedent,
) -> Verdict? {
  spec is_rising = precedent.first_pass is some(first) and is_rise(rules, first, readings)

  claim if result is some(verdict) {
    deserves(rules, rate, readings, precedent.is_warm, is_rising, verdict)
  }

  claim if result is some(verdict) { verdict.is_breach or hides_no_hang(rules.limits, readings) }
  claim (result is not none) == is_complete(rules, readings)

  if readings.size < rules.settle_readings { return none }

  final = final_readings(rules, readings)
  is_settled = final.all(a => final.all(b => agree(rules.settle_tolerance, a, b)))
  if not is_settled and readings.size < rules.max_readings { return none }

  // A breach comes before a shortfall. An overloaded service often holds its generator back, and
  // one that breaks under less load than was asked for wouldn't have carried all of it.
  margin = rules.borderline_margin
  if final.all(reading => exceeds(rules.limits, whole + margin, reading)) { return :failed }
  if has_breach(rules, readings, precedent.is_warm) { return :borderline_fail }
  if readings.any(reading => falls_short(rules, rate, reading)) { return :fell_short }
  if not is_settled { return :unsettled }
  if precedent.first_pass is some(first) and has_risen(rules, first, readings) { return :unsettled }
  if final.any(reading => exceeds(rules.limits, whole - margin, reading)) {
    return :borderline_pass
  }

  :passed
}

fn has_breach(rules: TrialRules, readings: [Measurement], is_warm: Bool) -> Bool {
  claim result == breaches_limit(rules, readings, is_warm)

  // A service that hangs may block its generator, and then the empty readings aren't a recovery.
  if readings.last_where(reading => reading.sent > 0) is some(last)
      and exceeds(rules.limits, whole, last) {
    return true
  }

  after_warm_up = if is_warm { readings } else { final_readings(rules, readings) }
  after_warm_up.any(reading => exceeds(rules.limits, whole, reading))
}

// A queue can grow too slowly for one trial's readings to disagree, so a pass is also compared with
// the first of its row.
fn has_risen(rules: TrialRules, first: [Measurement], later: [Measurement]) -> Bool {
  require not first.is_empty(), not later.is_empty()

  claim result == is_rise(rules, first, later)

  then = middle(final_readings(rules, first)).latency else return false
  now = middle(final_readings(rules, later)).latency else return false
  now - then > rules.settle_tolerance.latency
}

// The readings that have to agree for a trial to settle.
pub fn final_readings(rules: TrialRules, readings: [Measurement]) -> [Measurement] {
  readings.last_items(rules.settle_readings)
}

// Whether two readings count as the same.
pub fn agree(tolerance: Tolerance, a: Measurement, b: Measurement) -> Bool {
  claim result == are_close(tolerance, a, b)

  shares_agree = (a.error_share - b.error_share).abs() <= tolerance.errors
  if not shares_agree and not is_within_chance(a.failed, b.failed) { return false }

  match (a.latency, b.latency) {
    (some(x), some(y)) => max(x, y) - min(x, y) <= tolerance.latency
    (none, none) => true
    else => false
  }
}

// Whether chance could explain the gap between two counts of errors. If requests fail at random,
// the gap has a variance of about a + b, so this allows three standard deviations.
fn is_within_chance(a: Count, b: Count) -> Bool {
  claim never panics

  gap = i128(a) - b
  gap * gap <= 9 * (i128(a) + b)
}

// Whether a reading is over either limit, once the limits are scaled by `scale` millionths.
fn exceeds(limits: Limits, scale: Int, reading: Measurement) -> Bool {
  require 0 <= scale <= 2 * whole

  claim result == is_over(limits, scale, reading)

  if reading.error_share * whole > limits.errors * scale { return true }
  latency = reading.latency else return false
  i128(latency) * whole > i128(limits.latency) * scale
}

// A reading that ran long owes requests for all of its time, and one that ended early still owes
// them for the whole window.
fn falls_short(rules: TrialRules, rate: Rate, reading: Measurement) -> Bool {
  claim result != kept_up(rules, rate, reading)

  owed = i128(rate) * max(reading.elapsed, rules.window)
  sent = i128(reading.sent) * second

  // Dividing this side, rather than multiplying the other, keeps the largest rates within an i128.
  sent * whole / (whole - rules.max_shortfall) < owed
}

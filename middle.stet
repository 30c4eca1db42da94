// Finds the middle of some readings, by which one trial is compared with another.

import ./reading { Measurement }

// The reading with the middle errors, but given the middle latency, which may be another's. Of two
// in the center, the middle is the higher.
pub fn middle(readings: [Measurement]) -> Measurement {
  require not readings.is_empty()

  claim is_middle(readings, result)

  // Having no good answer is slower than any latency.
  by_latency = readings.sorted_by(reading => (reading.latency is none, reading.latency else 0))
  by_errors = readings.sorted_by(reading => (reading.error_share, reading.failed))
  center = readings.size / 2
  found = Measurement { ..by_errors[center], latency: by_latency[center].latency }

  // Whatever is below it was sorted before the center, and whatever is above it after.
  prove by_latency[center..].count(other => is_faster(other, found)) == 0
  prove by_latency[..center + 1].count(other => is_faster(found, other)) == 0
  prove by_errors[center..].count(other => fails_less(other, found)) == 0
  prove by_errors[..center + 1].count(other => fails_less(found, other)) == 0
  prove by_latency.count(other => is_faster(other, found)) <= center
  prove by_latency.count(other => is_faster(found, other)) < readings.size - center
  prove by_errors.count(other => fails_less(other, found)) <= center
  prove by_errors.count(other => fails_less(found, other)) < readings.size - center
  found
}

// Whether at most half of the readings are below this one, and fewer than half are above it, both
// in latency and in errors.
pub spec fn is_middle(readings: [Measurement], this: Measurement) -> Bool {
  2 * readings.count(other => is_faster(other, this)) <= readings.size
    and 2 * readings.count(other => is_faster(this, other)) < readings.size
    and 2 * readings.count(other => fails_less(other, this)) <= readings.size
    and 2 * readings.count(other => fails_less(this, other)) < readings.size
}

spec fn is_faster(a: Measurement, b: Measurement) -> Bool {
  a.latency is some(x) and if b.latency is some(y) { x < y } else { true }
}

spec fn fails_less(a: Measurement, b: Measurement) -> Bool {
  a.error_share < b.error_share or (a.error_share == b.error_share and a.failed < b.failed)
}

// Neither of two middles is below the other, so they have the same latency and errors.
proof fn middles_are_alike(readings: [Measurement], a: Measurement, b: Measurement) {
  about is_middle(readings, a), is_middle(readings, b)
  claim if is_middle(readings, a) and is_middle(readings, b) {
    not is_faster(a, b) and not fails_less(a, b)
  }

  prove if is_faster(a, b) {
    readings.count(other => is_faster(a, other)) + readings.count(other => is_faster(other, b))
      >= readings.size
  }

  prove if fails_less(a, b) {
    readings.count(other => fails_less(a, other)) + readings.count(other => fails_less(other, b))
      >= readings.size
  }
}

pub proof fn middle_ignores_order(these: [Measurement], those: [Measurement], this: Measurement) {
  claim if is_permutation(these, those) and is_middle(these, this) { is_middle(those, this) }
}

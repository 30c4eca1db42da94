// Notices a latency that rises too slowly to show within one trial, as when a queue keeps growing.

import ./middle { is_middle, middle }
import ./plan { TrialRules }
import ./reading { Measurement }
import ./verdict { final_readings, last_few }

// Whether the middle latency of the `later` trial's readings is above that of the `first`, by more
// than the settle tolerance.
pub fn has_risen(rules: TrialRules, first: [Measurement], later: [Measurement]) -> Bool {
  require not first.is_empty(), not later.is_empty()

  claim result == is_rise(rules, first, later)

  then = middle(final_readings(rules, first)).latency else return false
  now = middle(final_readings(rules, later)).latency else return false
  now - then > rules.settle_tolerance.latency
}

// The same for claims, by what makes a reading the middle one and not by how it's found.
pub spec fn is_rise(rules: TrialRules, first: [Measurement], later: [Measurement]) -> Bool {
  opaque
  any then: Measurement, now: Measurement {
    is_middle(last_few(rules, first), then)
      and is_middle(last_few(rules, later), now)
      and then.latency is some(x)
      and now.latency is some(y)
      and y > x + rules.settle_tolerance.latency
  }
}

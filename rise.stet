// Notices a latency that rises too slowly to show within one trial, as when a queue keeps growing.

import ./drift { is_middle }
import ./plan { TrialRules }
import ./reading { Measurement }
import ./verdict { last_few }

// Whether the middle latency of the `later` trial's readings is above that of the `first`, by more
// than the settle tolerance.
pub spec fn is_rise(rules: TrialRules, first: [Measurement], later: [Measurement]) -> Bool {
  opaque
  any then: Measurement, now: Measurement {
    is_middle(last_few(rules, first), then)
      and is_middle(last_few(rules, later), now)
      and then.latency is some(x)
      and now.latency is some(y)
      and y > x + rules.settle_tolerance.latency
  }
}

import ./fixtures { small_plan }

fn level(latency: Duration, failed: Int = 0) -> List<Measurement> {
  reading = Measurement { elapsed: 10s, sent: 1000, failed, error_share: failed * 1000, latency }
  [reading, reading]
}

fn baseline(verdict: Verdict, readings: List<Measurement>) -> Trial {
  Trial { purpose: :baseline, rate: 100, readings, verdict, decision: :cleared }
}

test "a baseline may be as far from the first as the tolerance, and no further" {
  trials = [baseline(:passed, level(20ms))]
  expect is_steady(small_plan, trials, :passed, level(each(10ms, 30ms), 2))
  expect not is_steady(small_plan, trials, :passed, level(each(9999us, 30001us)))
  expect not is_steady(small_plan, trials, :passed, level(20ms, 3))
}

test "a slow creep adds up" {
  trials = [baseline(:passed, level(20ms)), baseline(:passed, level(28ms))]
  expect not is_steady(small_plan, trials, :passed, level(36ms))
}

test "a baseline that didn't pass is never steady, and doesn't set the standard" {
  expect not is_steady(small_plan, [baseline(:passed, level(20ms))], :fell_short, level(20ms))
  expect is_steady(small_plan, [baseline(:fell_short, level(20ms))], :passed, level(80ms))
}

test "warm-up readings aren't compared" {
  trials = [baseline(:passed, level(500ms) + level(20ms))]
  expect is_steady(small_plan, trials, :passed, level(70ms) + level(20ms))
}

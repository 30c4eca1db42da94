import ./fixtures { ms, small_plan }
import ./plan { DriftRules, Tolerance, second }

fn level(latency: Int, failed: Int = 0, sent: Int = 1000) -> List<Measurement> {
  error_share = failed * 1_000_000 / sent
  reading = Measurement { elapsed: 10 * second, sent, failed, error_share, latency }
  [reading, reading]
}

fn baseline(verdict: Verdict, readings: List<Measurement>) -> Trial {
  Trial { purpose: :baseline, rate: 100, readings, verdict, decision: :cleared }
}

test "a baseline may be as far from the first as the tolerance, and no further" {
  trials = [baseline(:passed, level(20 * ms))]
  expect is_steady(small_plan, trials, :passed, level(each(10 * ms, 30 * ms), 2))
  expect not is_steady(small_plan, trials, :passed, level(each(10 * ms - 1, 30 * ms + 1)))

  busy = [baseline(:passed, level(20 * ms, 0, sent: 100_000))]
  expect is_steady(small_plan, busy, :passed, level(20 * ms, 200, sent: 100_000))
  expect not is_steady(small_plan, busy, :passed, level(20 * ms, 201, sent: 100_000))
}

test "a baseline's errors may rise or fall by as much as chance explains, and no more" {
  expect is_steady(small_plan, [baseline(:passed, level(20 * ms, 0))], :passed, level(20 * ms, 9))
  expect is_steady(small_plan, [baseline(:passed, level(20 * ms, 9))], :passed, level(20 * ms, 0))
  expect not is_steady(
    small_plan,
    [baseline(:passed, level(20 * ms, 0))],
    :passed,
    level(20 * ms, 10),
  )
  expect not is_steady(
    small_plan,
    [baseline(:passed, level(20 * ms, 10))],
    :passed,
    level(20 * ms, 0),
  )
}

test "a slow creep from one baseline to the next adds up to a drift" {
  trials = [baseline(:passed, level(20 * ms)), baseline(:passed, level(28 * ms))]
  expect not is_steady(small_plan, trials, :passed, level(36 * ms))
}

test "a baseline that didn't pass is never steady, and doesn't set the standard" {
  expect not is_steady(small_plan, [baseline(:passed, level(20 * ms))], :fell_short, level(20 * ms))
  expect is_steady(small_plan, [baseline(:fell_short, level(20 * ms))], :passed, level(80 * ms))
}

test "a baseline's warm-up readings aren't compared for drift" {
  trials = [baseline(:passed, level(500 * ms) + level(20 * ms))]
  expect is_steady(small_plan, trials, :passed, level(70 * ms) + level(20 * ms))
}

test "the drift tolerance may be narrower than the spread of a baseline's readings" {
  spread = level(20 * ms)[..1] + level(25 * ms)[..1]
  tolerance = Tolerance { ..small_plan.drift.tolerance, latency: 4 * ms }
  strict = Plan { ..small_plan, drift: DriftRules { ..small_plan.drift, tolerance } }
  expect is_steady(strict, [], :passed, spread)
  expect is_steady(strict, [baseline(:passed, spread)], :passed, each(spread, spread.reversed()))
  expect is_steady(small_plan, [baseline(:passed, spread)], :passed, spread)
  expect not is_steady(strict, [baseline(:passed, spread)], :passed, level(20 * ms))
}

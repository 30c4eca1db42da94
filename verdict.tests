import ./fixtures { default_plan, ms, rules }
import ./reading { Bucket, Reading, measure }

// A reading of a trial at 100 requests a second, which owes 1,000 of them.
fn taking(latency: Int) -> Measurement {
  Measurement { elapsed: 10 * second, sent: 1000, failed: 0, error_share: 0, latency }
}

fn failing(failed: Int) -> Measurement {
  Measurement { ..taking(20 * ms), failed, error_share: failed * 1000 }
}

// A trial that may warm up and would begin a row, and one that directly follows a pass.
const cold = Precedent { is_warm: false, first_pass: none }
const warm = Precedent { ..cold, is_warm: true }

fn on_readings(readings: [Measurement]) -> Verdict? { judge(rules, 100, readings, cold) }

fn on_latencies(latencies: [Int]) -> Verdict? {
  on_readings(latencies.map(latency => taking(latency)))
}

fn on_steady(reading: Measurement) -> Verdict? { on_readings([reading, reading]) }

test "a trial goes on until its readings agree" {
  expect on_latencies([]) is none
  expect on_latencies([20 * ms]) is none
  expect on_latencies([20 * ms, 26 * ms]) is none
  expect on_latencies([20 * ms, 25 * ms]) == :passed
  expect on_readings([failing(0), failing(10)]) is none
  expect on_readings([failing(0), failing(2)]) == :passed
}

// Whether two readings of `sent` requests have settled, with a and b errors.
fn settles(sent: Int, a: Int, b: Int) -> Bool {
  readings = [a, b].map(errors => {
    latencies: List<Bucket> = [Bucket { up_to: 20 * ms, count: sent - errors }]
    measure(Reading { elapsed: 10 * second, sent, errors, latencies }, whole)
  })

  on_readings(readings) is not none
}

test "among few requests, errors agree as far as chance explains" {
  expect settles(1000, 0, 9) and not settles(1000, 0, 10)
  expect settles(1000, 9, 0) and not settles(1000, 10, 0)
  expect settles(1000, 9, 27) and not settles(1000, 9, 28)
}

test "among many requests, errors agree as far as the tolerance allows" {
  expect settles(1_000_000, 0, 2000) and not settles(1_000_000, 0, 2001)
}

test "the largest counts of errors are compared exactly" {
  most = Int.max_value()
  expect not settles(most, 0, most - 1) and not settles(most, most - 1, 0)

  // These differ by 9n and add up to 9n², for an n of a billion and one.
  (a, b) = (4_500_000_004_500_000_000, 4_500_000_013_500_000_009)
  expect is_within_chance(a, b) and not is_within_chance(a, b + 1)
  expect is_within_chance(most, most)
}

test "errors that agree by chance excuse neither a limit nor a gap in latency" {
  expect on_readings([failing(4), failing(11)]) == :borderline_fail
  expect on_readings([failing(1), Measurement { ..failing(4), latency: 26 * ms }]) is none
}

test "slow readings during warm-up aren't held against the service" {
  expect on_latencies([900 * ms, 300 * ms, 20 * ms, 20 * ms]) == :passed
}

test "a service that's already warm has every reading held to the limits" {
  settled = [taking(20 * ms), taking(20 * ms)]
  over = each(taking(100 * ms + 1), taking(900 * ms), failing(11))
  expect judge(rules, 100, [over] + settled, warm) == :borderline_fail
  expect judge(rules, 100, [over, taking(20 * ms)], warm) is none
  expect judge(rules, 100, [taking(100 * ms)] + settled, warm) == :passed
}

test "a steady creep doesn't look settled" {
  three = TrialRules { ..rules, settle_readings: 3 }
  expect judge(three, 100, [taking(20 * ms), taking(24 * ms), taking(28 * ms)], cold) is none
}

test "a trial that never settles ends, and doesn't pass" {
  expect on_latencies([20 * ms, 60 * ms, 20 * ms, 60 * ms]) == :unsettled
  expect on_latencies([20 * ms, 60 * ms, 20 * ms, 600 * ms]) == :borderline_fail
  expect on_latencies([200 * ms, 400 * ms, 600 * ms, 800 * ms]) == :failed
}

test "the margin around the latency limit is borderline" {
  expect on_steady(taking(90 * ms)) == :passed
  expect on_steady(taking(90 * ms + 1)) == :borderline_pass
  expect on_steady(taking(100 * ms)) == :borderline_pass
  expect on_steady(taking(100 * ms + 1)) == :borderline_fail
  expect on_steady(taking(110 * ms)) == :borderline_fail
  expect on_steady(taking(110 * ms + 1)) == :failed
}

test "the margin around the error limit is borderline" {
  expect on_steady(failing(9)) == :passed
  expect on_steady(failing(10)) == :borderline_pass
  expect on_steady(failing(11)) == :borderline_fail
  expect on_steady(failing(12)) == :failed
  expect on_steady(Measurement { ..failing(1000), latency: none }) == :failed
}

test "a generator that falls short spoils a healthy trial" {
  expect on_steady(Measurement { ..taking(20 * ms), sent: 980 }) == :passed
  expect on_steady(Measurement { ..taking(20 * ms), sent: 979 }) == :fell_short
  expect on_steady(Measurement { ..taking(20 * ms), sent: 0, latency: none }) == :fell_short
}

test "a shortfall during warm-up spoils a trial" {
  short = Measurement { ..taking(60 * ms), sent: 500 }
  expect on_readings([short, taking(20 * ms), taking(20 * ms)]) == :fell_short
}

test "a generator that takes too long, or stops early, has fallen short" {
  expect on_steady(Measurement { ..taking(20 * ms), elapsed: 20 * second }) == :fell_short
  expect on_steady(Measurement { ..taking(20 * ms), elapsed: second, sent: 100 }) == :fell_short
}

test "a service that breaks under less than the full load has failed" {
  expect on_steady(Measurement { ..taking(900 * ms), sent: 500 }) == :failed
}

test "the last reading that sent anything is held to the limits" {
  nothing = Measurement { ..taking(0), sent: 0, latency: none }
  over = each(taking(100 * ms + 1), Measurement { ..failing(1000), latency: none })
  expect on_readings([over, nothing]) is none
  expect on_readings([over, nothing, nothing]) == :borderline_fail
  expect on_readings([over, taking(100 * ms), nothing, nothing]) == :fell_short
}

test "neither more errors nor a trial with no latency counts as a rise" {
  usual = Measurement { elapsed: 0, sent: 100_000, failed: 0, error_share: 0, latency: 50 * ms }
  erring = Measurement { ..usual, failed: 90, error_share: 900 }
  silent = Measurement { ..usual, sent: 0, latency: none }
  (first, later) = each((usual, erring), (usual, silent), (silent, usual))
  expect not has_risen(default_plan.trial, [first, first, first], [later, later, later])
}

test "the largest rates and times don't overflow" {
  forever = Int.max_value()
  reading = Measurement { ..taking(20 * ms), elapsed: forever, sent: Int.max_value() }
  expect judge(rules, Int.max_value(), [reading, reading], cold) == :fell_short
  expect on_steady(taking(forever)) == :failed
}

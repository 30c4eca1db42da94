import ./fixtures { ms }
import ./plan { second }

const p99 = 990_000

fn reading_of(sent: Int, errors: Int, buckets: [(Int, Int)]) -> Reading {
  latencies = buckets.map(((up_to, count)) => Bucket { up_to, count })
  Reading { elapsed: second, sent, errors, latencies }
}

test "the latency is the bound of the bucket that holds the percentile" {
  expect measure(reading_of(100, 0, [(10 * ms, 99), (80 * ms, 1)]), p99).latency == 10 * ms
  expect measure(reading_of(100, 0, [(10 * ms, 98), (80 * ms, 2)]), p99).latency == 80 * ms
  expect measure(reading_of(100, 0, [(10 * ms, 100), (80 * ms, 0)]), whole).latency == 10 * ms
}

test "buckets may be in any order, and may share a bound" {
  expect measure(reading_of(100, 0, [(80 * ms, 1), (10 * ms, 50), (10 * ms, 49)]), p99).latency
    == 10 * ms
}

test "a request that was never answered counts as an error" {
  measurement = measure(reading_of(100, 2, [(10 * ms, 95)]), p99)
  expect measurement.failed == 5 and measurement.error_share == 50_000
}

test "one error among many requests isn't rounded away" {
  expect measure(reading_of(5_000_000, 1, [(10 * ms, 4_999_999)]), p99).error_share == 1
}

test "without a good answer there is no latency" {
  expect measure(reading_of(10, 10, []), p99).latency is none
  expect measure(reading_of(0, 0, [(10 * ms, 0)]), p99).latency is none
}

test "an impossible reading is refused" {
  expect measure(reading_of(-1, 0, []), p99) fails :negative_number
  expect measure(reading_of(1, -1, []), p99) fails :negative_number
  expect measure(reading_of(1, 0, [(ms, -1)]), p99) fails :negative_number
  expect measure(reading_of(1, 0, [(-ms, 1)]), p99) fails :negative_number
  expect measure(Reading { ..reading_of(0, 0, []), elapsed: -second }, p99) fails :negative_number
  expect measure(reading_of(10, 1, [(ms, 10)]), p99) fails :more_outcomes_than_requests
}

test "cumulative buckets are refused, since they count an answer twice" {
  cumulative = reading_of(100, 0, [(10 * ms, 90), (80 * ms, 100)])
  expect measure(cumulative, p99) fails :more_outcomes_than_requests
}

test "the largest counts don't overflow" {
  most = Int.max_value()
  expect measure(reading_of(most, 0, [(ms, most)]), p99).latency == ms
  expect measure(reading_of(most, most, []), p99).error_share == whole

  twice_over = reading_of(most, 0, [(ms, most), (2 * ms, most)])
  expect measure(twice_over, p99) fails :more_outcomes_than_requests
}

test "the latency agrees with a sorted list of every answer" (buckets: [(u8, u8)], share: Share) {
  percentile = max(share, 1)
  answers = buckets.flat_map(((time, count)) => List.filled(count, Int(time) * ms)).sorted()
  reading =
    reading_of(answers.size, 0, buckets.map(((time, count)) => (Int(time) * ms, Int(count))))
  rank = (answers.size * percentile).ceil_div(1_000_000)
  expect measure(reading, percentile).latency == answers.get(rank - 1)
}

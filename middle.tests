import ./fixtures { ms }
import ./plan { second }

fn measured(latency: Int, failed: Int, sent: Int = 1000) -> Measurement {
  Measurement {
    elapsed: 10 * second,
    sent,
    failed,
    error_share: failed * 1_000_000 / sent,
    latency,
  }
}

test "the middle latency and the middle errors may be in different readings" {
  found = middle([measured(30 * ms, 5), measured(20 * ms, 9), measured(10 * ms, 1)])
  expect found.latency == 20 * ms and found.failed == 5 and found.error_share == 5000
}

test "errors are ordered by their share, and then by their count" {
  few = measured(20 * ms, 4)
  as_often = measured(20 * ms, 40, sent: 10_000)
  rarer = measured(20 * ms, 100, sent: 100_000)
  expect middle(each([few, as_often], [as_often, few])) == as_often
  expect middle(each([few, rarer], [rarer, few])) == few
}

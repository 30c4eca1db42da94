// Checks what the load generator reports, and reduces it to the numbers that a trial is judged by.

import ./plan { Count, Nanos, Share, whole }

// `count` good answers took no longer than `up_to` nanoseconds. No answer is in two buckets.
pub data Bucket { up_to: Int, count: Int }

// What became of the requests sent in `elapsed` nanoseconds. The buckets may be in any order.
// The numbers are plain Ints, so that a bad one is a failure and doesn't cost the host its search.
pub data Reading { elapsed: Int, sent: Int, errors: Int, latencies: List<Bucket> }

pub type BadReading = negative_number | more_outcomes_than_requests

pub data Measurement {
  elapsed: Nanos,
  sent: Count,
  // The requests that had no good answer: errors, and those that were never heard of again.
  failed: Count,
  // `failed` as a share of `sent`, rounded up.
  error_share: Share,
  // The latency at the plan's percentile, or none if there was no good answer.
  latency: Nanos?,
}

pub fn measure(reading: Reading, percentile: Share) -> Measurement fails BadReading {
  proved require percentile > 0

  spec answered = reading.latencies.sum(bucket => bucket.count)

  claim fails == is_impossible(reading)
  claim if succeeds {
    result.sent == reading.sent and result.elapsed == reading.elapsed
  }

  claim if succeeds { result.failed == reading.sent - answered }

  // Neither number flatters the service.
  claim if succeeds { result.error_share * reading.sent >= result.failed * whole }
  claim if succeeds {
    if result.latency is some(latency) {
      answered_within(reading.latencies, latency) * whole >= answered * percentile
    } else {
      answered == 0
    }
  }

  // Nor does either slander it. Each is the least that would meet the claim above.
  claim if succeeds {
    result.error_share == 0 or (result.error_share - 1) * reading.sent < result.failed * whole
  }

  claim if succeeds and result.latency is some(latency) {
    answered > 0 and is_needed(reading.latencies, latency, answered * percentile)
  }

  claim never panics

  if has_negative_number(reading) { fail :negative_number }

  // Counting down can't overflow, as adding up the buckets could.
  var failed = reading.sent
  for bucket in reading.latencies {
    if bucket.count > failed { fail :more_outcomes_than_requests }
    failed -= bucket.count
  }

  if reading.errors > failed { fail :more_outcomes_than_requests }

  Measurement {
    elapsed: reading.elapsed,
    sent: reading.sent,
    failed,
    error_share: share_of(failed, reading.sent),
    latency: latency_at(percentile, reading.latencies, reading.sent - failed),
  }
}

pub spec fn is_impossible(reading: Reading) -> Bool {
  not (reading.elapsed >= 0
    and 0 <= reading.errors <= reading.sent - reading.latencies.sum(bucket => bucket.count)
    and every bucket in reading.latencies { bucket.up_to >= 0 and bucket.count >= 0 })
}

pub spec fn answered_within(buckets: [Bucket], latency: Int) -> Int {
  buckets.sum(bucket => if bucket.up_to <= latency { bucket.count } else { 0 })
}

// Whether any shorter latency would cover fewer than `wanted` millionths of an answer.
spec fn is_needed(buckets: [Bucket], latency: Int, wanted: Int) -> Bool {
  every shorter: Int {
    if shorter < latency { answered_within(buckets, shorter) * whole < wanted }
  }
}

fn has_negative_number(reading: Reading) -> Bool {
  reading.elapsed < 0
    or reading.sent < 0
    or reading.errors < 0
    or reading.latencies.any(bucket => bucket.up_to < 0 or bucket.count < 0)
}

// Rounds up, so that a share which is over a limit never looks as if it were within it.
fn share_of(part: Count, total: Count) -> Share {
  require part <= total

  if total == 0 { return 0 }
  Int((i128(part) * whole + total - 1) / total)
}

// Returns the upper bound of the bucket that holds the percentile, which never flatters the
// service.
fn latency_at(percentile: Share, buckets: [Bucket], answered: Count) -> Nanos? {
  proved require every bucket in buckets { bucket.up_to >= 0 and bucket.count >= 0 }
  proved require percentile > 0 and answered == buckets.sum(bucket => bucket.count)

  claim (result is none) == (answered == 0)
  claim if result is some(latency) {
    answered_within(buckets, latency) * whole >= answered * percentile
  }

  claim if result is some(latency) { is_needed(buckets, latency, answered * percentile) }
  claim never panics

  if answered == 0 { return none }

  rising = buckets.sorted_by(bucket => bucket.up_to)
  var covered: i128 = 0
  for at, bucket in rising {
    invariant covered == rising[..at].sum(earlier => earlier.count)
    invariant covered * whole < answered * percentile

    covered += bucket.count
    if covered * whole >= i128(answered) * percentile {
      prove answered_within(rising[..at + 1], bucket.up_to) == covered
      prove answered_within(rising[at + 1..], bucket.up_to) >= 0
      prove every shorter: Int {
        if shorter < bucket.up_to {
          answered_within(buckets, shorter) * whole < answered * percentile
        }
      } by {
        // A shorter latency covers nothing from this bucket on,
        prove answered_within(rising[at..], shorter) == 0

        // and the buckets before it weren't enough.
        prove answered_within(rising[..at], shorter) <= covered - bucket.count
      }

      return bucket.up_to
    }
  }

  panic("the buckets hold every answer")
}

// A slow, plain version of the library, written from README.md and NOTES.md. It shares none of the
// library's code, and works from the readings as the host gave them.

import ./plan { Tolerance, TrialRules }
import ./reading { Measurement, Reading }
import ./safeload { Request }
import ./scenarios { Scenario }
import ./trial { Purpose }
import ./verdict { Verdict }

const million = 1_000_000

fn measured(reading: Reading, percentile: Int) -> Measurement {
  buckets = reading.latencies
  answered = buckets.sum(bucket => bucket.count)
  covering = buckets.map(bucket => bucket.up_to).filter(bound => {
    covered = buckets.filter(bucket => bucket.up_to <= bound).sum(bucket => bucket.count)
    covered > 0 and covered * million >= answered * percentile
  })

  failed = reading.sent - answered
  Measurement {
    elapsed: reading.elapsed,
    sent: reading.sent,
    failed,
    error_share: if failed == 0 { 0 } else { (failed * million).ceil_div(reading.sent) },
    latency: covering.min(),
  }
}

fn are_alike(tolerance: Tolerance, these: [Measurement], those: [Measurement]) -> Bool {
  these.all(a => those.all(b => {
    same_errors = (a.error_share - b.error_share).abs() <= tolerance.errors
      or (a.failed - b.failed).pow(2) <= 9 * (a.failed + b.failed)
    gap = (a.latency else 0s).micros() - (b.latency else 0s).micros()
    same_errors
      and (a.latency is none) == (b.latency is none)
      and gap.abs() <= tolerance.latency.micros()
  }))
}

// How many of the readings are over a limit, once it's moved by `shift` millionths of itself.
fn count_over(rules: TrialRules, shift: Int, readings: [Measurement]) -> Int {
  readings.count(reading => {
    reading.error_share > rules.limits.errors * (million + shift) / million
      or (reading.latency else 0s).micros()
        > rules.limits.latency.micros() * (million + shift) / million
  })
}

fn is_short(rules: TrialRules, rate: Int, reading: Measurement) -> Bool {
  owed_thousandths = rate * max(reading.elapsed, rules.window).ms()
  (owed_thousandths - reading.sent * 1000) * million > owed_thousandths * rules.max_shortfall
}

// Takes the readings of the trial at `position`, and judges them.
fn run_trial(
  scenario: Scenario,
  position: Int,
  purpose: Purpose,
  rate: Int,
) -> (List<Measurement>, Verdict) {
  rules = scenario.plan.trial
  var readings = List<Measurement>(), is_settled = false
  while not is_settled and readings.size < rules.max_readings {
    request = Request {
      trial: position,
      reading: readings.size,
      purpose,
      rate,
      window: rules.window,
    }

    readings.push(measured(scenario.reading(request), rules.limits.percentile))
    last = readings.last_items(rules.settle_readings)
    is_settled =
      last.size == rules.settle_readings and are_alike(rules.settle_tolerance, last, last)
  }

  final = readings.last_items(rules.settle_readings)
  verdict: Verdict = if count_over(rules, rules.borderline_margin, final) == final.size {
    :failed
  } else if count_over(rules, 0, final) > 0 {
    :borderline_fail
  } else if readings.any(reading => is_short(rules, rate, reading)) {
    :fell_short
  } else if not is_settled {
    :unsettled
  } else if count_over(rules, -rules.borderline_margin, final) > 0 {
    :borderline_pass
  } else {
    :passed
  }

  (readings, verdict)
}

test "each trial of a generated search is judged as the model judges it" (seed: u32) {
  scenario = Scenario.new(seed)
  for at, entry in scenario.run().evidence {
    trial = entry.trial
    expect (trial.readings, trial.verdict) == run_trial(scenario, at, trial.purpose, trial.rate)
  }
}

// Without this, a change to the scenarios could leave the model with nothing hard to check.
test "the scenarios have warm-ups, stray errors and lone shortfalls that decide a trial" {
  var met = Set<Text>()
  for seed in 0..300 {
    scenario = Scenario.new(u32(seed))
    rules = scenario.plan.trial
    for entry in scenario.run().evidence {
      trial = entry.trial
      final = trial.readings.last_items(rules.settle_readings)
      shares = final.map(reading => reading.error_share).sorted()
      shortfalls = trial.readings.count(reading => is_short(rules, trial.rate, reading))
      met.add(trial.verdict.name)
      if trial.verdict.is_pass and count_over(rules, 0, trial.readings) > 0 { met.add("warm-up") }
      if trial.verdict.is_pass
          and shares[shares.size - 1] - shares[0] > rules.settle_tolerance.errors {
        met.add("stray errors")
      }

      if trial.verdict is :fell_short and shortfalls == 1 {
        is_final = final.any(reading => is_short(rules, trial.rate, reading))
        met.add(if is_final { "late shortfall" } else { "early shortfall" })
      }
    }
  }

  for verdict in Verdict.all { expect met.has(verdict.name) }
  for kind in ["warm-up", "stray errors", "early shortfall", "late shortfall"] {
    expect met.has(kind)
  }
}

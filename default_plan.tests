// Runs whole searches with the numbers that an operator gets from Go's DefaultPlan.

import random
import ./fixtures { answered, default_plan, half_sent, ms, unanswered, wavering }
import ./harness { run_search, summary, trials_judged }
import ./plan { DriftRules, Plan, Share, Tolerance, TrialRules, second }
import ./reading { Reading }
import ./safeload { Report, Request }
import ./trial { Trial }

// `serve` gives each reading's latency and its number of errors. The generator always keeps up.
fn run_answering(plan: Plan, serve: fn(Request) -> (Int, Int)) -> Report {
  run_search(plan, request => {
    (up_to, errors) = serve(request)
    answered(request, up_to, errors)
  })
}

fn run_with_errors(plan: Plan, in_first_trial: Int, afterward: Int) -> Report {
  run_answering(
    plan,
    request => (50 * ms, if request.trial == 0 { in_first_trial } else { afterward }),
  )
}

test "a few stray errors don't stop a trial from settling" {
  report = run_answering(default_plan, request => (50 * ms, [1, 4, 2][request.reading % 3]))
  expect summary(report) == "reached_ceiling after 35: 8000 none none"

  first = report.evidence[0].trial
  expect first.verdict == :passed and first.readings.size == 3
}

test "a few more errors than the first baseline had aren't a drift" {
  (first, later) = each((1, 3), (0, 9))
  expect summary(run_with_errors(default_plan, first, later))
    == "reached_ceiling after 35: 8000 none none"
}

test "more errors than chance explains are a drift" {
  expect summary(run_with_errors(default_plan, 0, 10)) == "drifted after 15: none none none"
}

test "among many requests, the tolerance decides what's a drift" {
  plan = Plan {
    ..default_plan,
    baseline_rate: 100_000,
    ceiling: 100_000,
    step_up: 100_000,
    step_down: 100_000,
  }

  expect summary(run_with_errors(plan, 100, 200)) == "reached_ceiling after 5: 100000 none none"
  expect summary(run_with_errors(plan, 100, 201)) == "drifted after 8: none none none"
}

test "the error limit makes no allowance for chance" {
  report = run_answering(default_plan, request => (50 * ms, [8, 11, 9][request.reading % 3]))
  expect summary(report) == "no_baseline after 4: none none none"
  for entry in report.evidence {
    expect entry.trial.verdict == :borderline_fail and entry.trial.readings.size == 3
  }
}

// Searches from 10 to 80 requests a second, and fails every 2,500th request of the whole search.
fn run_at_low_rates(window: Int) -> Report {
  plan = Plan {
    ..default_plan,
    baseline_rate: 10,
    ceiling: 80,
    step_up: 10,
    step_down: 10,
    trial: TrialRules { ..default_plan.trial, window },
  }

  var sent = 0
  run_answering(plan, request => {
    errors_before = sent / 2500
    sent += request.rate * request.window / second
    (50 * ms, sent / 2500 - errors_before)
  })
}

test "at low rates a stray error can invent an overload, unless the window is longer" {
  report = run_at_low_rates(10 * second)
  expect trials_judged(report, :borderline_fail) == [6, 10, 14]
  expect summary(report) == "recovered after 19: 10 10 20"
  expect summary(run_at_low_rates(120 * second)) == "reached_ceiling after 35: 80 none none"
}

test "up to nine errors in any reading change nothing, whatever the tolerances" (
  settle_errors: Share,
  drift_errors: Share,
  seed: u32,
) {
  plan = Plan {
    ..default_plan,
    trial: TrialRules {
      ..default_plan.trial,
      settle_tolerance: Tolerance { ..default_plan.trial.settle_tolerance, errors: settle_errors },
    },
    drift: DriftRules {
      ..default_plan.drift,
      tolerance: Tolerance { ..default_plan.drift.tolerance, errors: drift_errors },
    },
  }

  var rng = random.new(seed)
  report = run_answering(plan, _ => (50 * ms, rng.below(10)))
  expect summary(report) == "reached_ceiling after 35: 8000 none none"
  expect report.evidence.all(entry => entry.trial.readings.size == 3)
}

test "a baseline that keeps within the limits but never settles isn't blamed on the service" {
  report = run_answering(default_plan, request => (wavering(request), 0))
  expect summary(report) == "never_settled after 4: none none none"
  for entry in report.evidence {
    expect entry.trial.purpose == :baseline and entry.trial.verdict == :unsettled
    expect entry.trial.readings.size == 12
  }
}

test "a ramp that never settles on the way to the first baseline isn't blamed on the service" {
  plan = Plan { ..default_plan, step_up: 400, step_down: 400 }
  report = run_answering(plan, request => (wavering(request), 0))
  expect summary(report) == "never_settled after 3: none none none"
  for entry in report.evidence {
    expect entry.trial.purpose == :ramp and entry.trial.verdict == :unsettled
    expect entry.trial.rate == 400
  }
}

test "one breach before the first baseline passes is enough to blame the service" {
  report = run_answering(
    default_plan,
    request => (if request.trial == 0 { 900 * ms } else { wavering(request) }, 0),
  )
  expect summary(report) == "no_baseline after 4: none none none"
}

fn trials_at(report: Report, rate: Int) -> List<Trial> {
  report.evidence.map(entry => entry.trial).filter(trial => trial.rate == rate)
}

test "a stall that comes and goes isn't taken for a warm-up" {
  var heavy_readings = 0
  report = run_search(default_plan, request => {
    if request.rate <= 3000 { return answered(request, 50 * ms) }
    heavy_readings += 1
    if heavy_readings % 4 == 1 { unanswered(request) } else { answered(request, 50 * ms) }
  })

  expect summary(report) == "recovered after 23: 3000 3000 4000"

  stalling = trials_at(report, 4000)
  expect stalling.map(trial => trial.verdict)
    == [:passed, :borderline_fail, :passed, :borderline_fail, :passed, :borderline_fail]
  expect stalling.last()?.decision == :overloaded
}

test "a service may warm up at the start, and after each change of rate" {
  var rate = 0
  report = run_answering(default_plan, request => {
    has_changed = replace(edit rate, request.rate) != request.rate
    (if has_changed { 900 * ms } else { 50 * ms }, 0)
  })

  expect summary(report) == "reached_ceiling after 35: 8000 none none"
}

test "a service that hangs, and blocks its generator, is overloaded" {
  var is_blocked = false
  report = run_search(default_plan, request => {
    if request.rate < 6000 { return answered(request, 50 * ms) }
    if is_blocked { return Reading { ..unanswered(request), sent: 0 } }
    is_blocked = true
    unanswered(request)
  })

  expect summary(report) == "recovered after 26: 5000 5000 6000"

  hung = trials_at(report, 6000)
  expect hung.map(trial => trial.verdict) == [:borderline_fail, :fell_short, :fell_short]
  expect hung.last()?.decision == :overloaded
}

// A service that's never swamped, but gives no answer above 4,150.
fn run_hanging(while_hung: fn(Request) -> Reading) -> Report {
  run_search(default_plan, request => {
    if request.rate > 4150 { while_hung(request) } else { answered(request, 50 * ms) }
  })
}

test "a hang that blocks the generator at once is only an overload if its requests count as sent" {
  unsent = run_hanging(request => Reading { ..unanswered(request), sent: 0 })
  expect trials_judged(unsent, :fell_short) == [16, 17, 18]
  expect summary(unsent) == "generator_limited after 20: 4000 none none"

  sent = run_hanging(unanswered)
  expect trials_judged(sent, :failed) == [16]
  expect summary(sent) == "recovered after 21: 4000 4000 5000"
}

test "a noisy latency isn't a drift" {
  var drifts = 0
  for seed in 0..200 {
    var rng = random.new(seed)
    report = run_answering(default_plan, _ => {
      latency = ((80.0 + 8.0 * rng.normal()) * F64(ms)).round()
      (latency.to_int() else panic("it's about 80 ms"), 0)
    })

    if report.ending == :drifted { drifts += 1 }
  }

  expect drifts == 0
}

test "a baseline that repeats the first is steady, however wide the settle tolerance" {
  settle_tolerance = Tolerance { ..default_plan.trial.settle_tolerance, latency: 60 * ms }
  plan = Plan { ..default_plan, trial: TrialRules { ..default_plan.trial, settle_tolerance } }
  report = run_answering(plan, request => ([40, 100, 40][request.reading] * ms, 0))
  expect summary(report) == "reached_ceiling after 35: 8000 none none"
}

// Every baseline after the first has these readings, as milliseconds and a number of errors.
fn run_with_later_baselines(plan: Plan, readings: [(Int, Int)]) -> Report {
  run_answering(plan, request => {
    if request.purpose != :baseline or request.trial == 0 { return (50 * ms, 0) }
    (millis, errors) = readings[request.reading]
    (millis * ms, errors)
  })
}

test "baselines are compared by their middle readings" {
  expect summary(run_with_later_baselines(default_plan, [(60, 0), (70, 0), (80, 0)]))
    == "reached_ceiling after 35: 8000 none none"
  expect summary(run_with_later_baselines(default_plan, [(50, 1), (50, 10), (50, 2)]))
    == "reached_ceiling after 35: 8000 none none"
  expect summary(run_with_later_baselines(default_plan, [(60, 0), (71, 0), (80, 0)]))
    == "drifted after 14: none none none"
}

test "the middle of two readings is the higher" {
  plan = Plan { ..default_plan, trial: TrialRules { ..default_plan.trial, settle_readings: 2 } }
  expect summary(run_with_later_baselines(plan, [(29, 0), (45, 0)]))
    == "reached_ceiling after 35: 8000 none none"
  expect summary(run_with_later_baselines(plan, [(55, 0), (71, 0)]))
    == "drifted after 14: none none none"
}

// A service that's overloaded at 6,000. `afterward` gives every reading after the trial there.
fn run_past_overload(afterward: fn(Request) -> Reading) -> Report {
  var overload: Int? = none
  run_search(default_plan, request => {
    if overload is some(trial) and request.trial > trial { return afterward(request) }
    if request.rate < 6000 { return answered(request, 50 * ms) }
    overload = request.trial
    answered(request, 900 * ms)
  })
}

test "a generator that weakens after an overload isn't blamed on the service" {
  report = run_past_overload(half_sent)
  expect summary(report) == "generator_limited after 36: 3000 none none"
}

test "a recovery that keeps within the limits but never settles isn't blamed on the service" {
  report = run_past_overload(request => answered(request, wavering(request)))
  expect summary(report) == "never_settled after 36: 3000 none none"
}

test "a service that stays slow after an overload hasn't recovered" {
  report = run_past_overload(request => answered(request, 900 * ms))
  expect summary(report) == "not_recovered after 28: 3000 none none"
}

test "sending too much doesn't spoil a trial" {
  report =
    run_search(default_plan, request => answered(Request { ..request, rate: 20_000 }, 50 * ms))
  expect summary(report) == "reached_ceiling after 35: 8000 none none"
}

test "a bucket that straddles the latency limit counts as over it" {
  expect summary(run_answering(default_plan, _ => (250 * ms, 0)))
    == "no_baseline after 4: none none none"
}

test "a generator owes a fraction of a request too" {
  plan = Plan {
    ..default_plan,
    baseline_rate: 15,
    trial: TrialRules { ..default_plan.trial, window: 1500 * ms },
  }

  report = run_answering(plan, _ => (50 * ms, 0))
  expect report.evidence[0].trial.readings[0].sent == 22
  expect summary(report) == "generator_limited after 4: none none none"
}

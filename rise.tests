// Runs searches in which the latency rises from one trial to the next, with the numbers that an
// operator gets from Go's DefaultPlan.

import ./evidence { Finding, Overload }
import ./fixtures { default_plan, ms }
import ./harness { Service, route, run_service, summary, trials_judged, verdicts }
import ./plan { Plan, RepeatRules }
import ./safeload { Report }

const from_4000 = Plan { ..default_plan, starting_rate: 4000 }

// A service that's never swamped, but whose every reading above 4,150 takes `gain` longer than the
// one before.
fn run_queueing(plan: Plan, gain: Int) -> Report {
  var latency = 50 * ms
  run_service(plan, request => {
    latency = if request.rate > 4150 { latency + gain } else { 50 * ms }
    Service { capacity: 9000, latency }
  })
}

test "a queue that keeps growing never settles" {
  report = run_queueing(from_4000, 5 * ms)
  expect summary(report) == "never_settled after 16: 4000 none none"
  expect report.supported == Finding { rate: 4000, first_trial: 3, last_trial: 5 }
  expect route(report, 6) == "cl5000 ".repeat(9) + "ba1000"
  expect verdicts(report, 6, 14)
    == "passed passed unsettled passed passed unsettled passed passed unsettled"
}

test "a rise of 3 ms a reading goes unnoticed with three required passes, but not with four" {
  expect summary(run_queueing(from_4000, 3 * ms)) == "reached_ceiling after 25: 8000 none none"

  repeats = RepeatRules { ..default_plan.repeats, required_passes: 4 }
  report = run_queueing(Plan { ..from_4000, repeats }, 3 * ms)
  expect trials_judged(report, :unsettled) == [10, 14, 18]
  expect summary(report) == "never_settled after 20: 4000 none none"
  expect report.supported == Finding { rate: 4000, first_trial: 3, last_trial: 6 }
}

// The trials from `first` on answer in these numbers of milliseconds, and the rest as usual.
fn run_taking(plan: Plan, first: Int, millis: [Int]) -> Report {
  run_service(plan, request => Service {
    latency: (millis.get(request.trial - first) else 50) * ms,
  })
}

test "a row of passes may rise by the settle tolerance, and fall by more" {
  report = run_taking(from_4000, 3, each([50, 60, 70], [100, 75, 50]))
  expect verdicts(report, 3, 5) == "passed passed passed"
  expect summary(report) == "recovered after 12: 4000 3000 5000"
}

test "a trial that rises by more than the settle tolerance is unsettled, and breaks the row" {
  report = run_taking(from_4000, 3, [50, 60, 71])
  expect verdicts(report, 3, 5) == "passed passed unsettled"
  expect summary(report) == "recovered after 16: 4000 3000 5000"
  expect report.supported == Finding { rate: 4000, first_trial: 7, last_trial: 9 }
}

test "rises that use up a rate's retries are an overload, if it had breached a limit" {
  report = run_taking(from_4000, 3, [205, 50, 71, 50, 71])
  expect verdicts(report, 3, 7) == "borderline_fail passed unsettled passed unsettled"
  expect summary(report) == "recovered after 17: 3000 3000 4000"
  expect report.supported == Finding { rate: 3000, first_trial: 13, last_trial: 15 }
  expect report.recovery == Finding { rate: 3000, first_trial: 8, last_trial: 10 }
  expect report.overload == Overload { rate: 4000, trial: 7 }
}

test "a borderline pass that has risen too far is unsettled" {
  report = run_taking(from_4000, 3, [170, 190, 191])
  expect verdicts(report, 3, 5) == "passed borderline_pass unsettled"
}

test "a rise is measured from the row's first pass, even if that isn't behind the rate" {
  report = run_taking(from_4000, 3, [160, 181, 160, 170, 180, 181])
  expect verdicts(report, 3, 8) == "passed unsettled passed passed passed unsettled"
}

test "a rise unsettles a ramp, a recovery or a narrow trial, as it does a climb" {
  // A ramp only has a row if it needs an extra pass.
  ramp = run_taking(from_4000, 1, [205, 50, 71])
  expect route(ramp, 1).starts_with("ra2000 ".repeat(5) + "ra3000")
  expect verdicts(ramp, 1, 5) == "borderline_fail passed unsettled passed passed"

  recovery = run_taking(from_4000, 8, [50, 71])
  expect verdicts(recovery, 8, 9) == "passed unsettled"
  expect recovery.recovery == Finding { rate: 3000, first_trial: 11, last_trial: 13 }

  narrow = run_taking(Plan { ..from_4000, resolution: 100 }, 31, [50, 71])
  expect verdicts(narrow, 31, 32) == "passed unsettled"
  expect narrow.supported == Finding { rate: 4125, first_trial: 34, last_trial: 36 }
}

test "a baseline neither begins a row nor joins one" {
  plan = Plan { ..default_plan, ceiling: 1000 }
  expect verdicts(run_taking(plan, 1, [100, 100, 100]), 0, 4) == "passed ".repeat(4) + "passed"

  // These baselines have drifted, but they pass.
  expect verdicts(run_taking(plan, 4, [100, 150]), 3, 5) == "passed passed passed"
}

test "a rise is measured between the middles of two trials' final readings" {
  (millis, verdict) =
    each(([60, 80, 70], "passed"), ([71, 60, 80], "unsettled"), ([150, 150, 50, 50, 50], "passed"))

  report = run_service(from_4000, request => {
    Service { latency: if request.trial == 4 { millis[request.reading] * ms } else { 50 * ms } }
  })

  expect verdicts(report, 4, 4) == verdict
  expect report.evidence[4].trial.readings.size == millis.size
}

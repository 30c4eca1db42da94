// Runs searches in which a clear failure soon passes, with the numbers that an operator gets from
// Go's DefaultPlan.

import ./evidence { Finding, Overload }
import ./fixtures { default_plan, ms }
import ./harness { Service, route, run_service, summary, verdicts }
import ./plan { Plan, RepeatRules }
import ./safeload { Report }

fn run_with_stall(plan: Plan, trial: Int, service: Service = Service {}) -> Report {
  run_service(plan, request => {
    if request.trial == trial { Service { ..service, latency: 900 * ms } } else { service }
  })
}

test "one stall on a ramp doesn't cost a long search its rates" {
  plan = Plan { ..default_plan, ceiling: 50_000 }
  cluster = Service { capacity: 41_500, relief: 40_000 }
  report = run_with_stall(plan, 353, cluster)
  expect summary(report) == "recovered after 405: 41000 40000 42000"
  expect route(report, 353).starts_with("ra2000 ra2000 ra2000 ra3000")
  expect verdicts(report, 353, 355) == "failed passed passed"

  expect summary(run_with_stall(Plan { ..plan, starting_rate: 41_000 }, 1, cluster))
    == "recovered after 51: 41000 40000 42000"
}

test "a stall on a ramp uses one of the rate's retries" {
  expect summary(run_with_stall(default_plan, 11)) == "recovered after 24: 4000 3000 5000"

  plan = Plan { ..default_plan, repeats: RepeatRules { ..default_plan.repeats, retries: 0 } }
  expect summary(run_with_stall(plan, 11)) == "recovered after 16: 1000 1000 2000"
}

test "a stall in a climb is an overload at once" {
  expect summary(run_with_stall(default_plan, 13)) == "recovered after 18: 3000 3000 4000"
}

test "a ramp that keeps failing is overloaded when its retries run out" {
  report = run_service(Plan { ..default_plan, starting_rate: 7000 }, _ => Service {})
  expect summary(report) == "recovered after 18: 4000 3000 5000"
  expect route(report, 4).starts_with("ra5000 ra5000 ra5000 re4000")
  expect verdicts(report, 4, 6) == "failed failed failed"
  expect report.supported == Finding { rate: 4000, first_trial: 14, last_trial: 16 }
  expect report.overload == Overload { rate: 5000, trial: 6 }
}

test "a ramp whose retries fall short is only overloaded if it had breached a limit" {
  stalled = run_service(default_plan, request => match request.trial {
    11 => Service { latency: 900 * ms }
    12 | 13 => Service { is_generator_weak: true }
    else => Service {}
  })

  expect verdicts(stalled, 11, 13) == "failed fell_short fell_short"
  expect summary(stalled) == "recovered after 18: 1000 1000 2000"
  expect stalled.overload == Overload { rate: 2000, trial: 13 }

  weak =
    run_service(default_plan, request => Service { is_generator_weak: request.trial is 11..=13 })
  expect summary(weak) == "generator_limited after 15: 3000 none none"
}

const half_steps = Plan { ..default_plan, step_up: 500, step_down: 500 }

test "a cold start on a ramp doesn't end the search" {
  report = run_with_stall(half_steps, 0)
  expect route(report).starts_with("ra500 ra500 ra500 ba1000")
  expect summary(report) == "recovered after 41: 4000 3000 4500"
}

test "a service that never warms up has no baseline" {
  report = run_service(half_steps, _ => Service { latency: 900 * ms })
  expect summary(report) == "no_baseline after 3: none none none"
}

test "a service that never recovers keeps a supported rate that it can no longer carry" {
  report = run_service(half_steps, _ => Service { relief: 0 })
  expect summary(report) == "not_recovered after 43: 3500 none none"
}

// A service that's slow above 4,150, and then for this many more readings, whatever their rate.
fn run_draining(readings: Int) -> Report {
  var backlog = 0
  run_service(default_plan, request => {
    is_slow = request.rate > 4150 or backlog > 0
    backlog = if request.rate > 4150 { readings } else { max(backlog - 1, 0) }
    Service { capacity: 9000, latency: if is_slow { 900 * ms } else { 50 * ms } }
  })
}

test "a service that takes two minutes to drain recovers at the baseline rate" {
  report = run_draining(12)
  expect summary(report) == "recovered after 26: 4000 1000 5000"
  expect route(report, 17) == "re4000 re3000 re2000 {"re1000 ".repeat(5)}ba1000"
  expect verdicts(report, 20, 24) == "failed passed passed passed passed"
  expect summary(run_draining(15)) == "recovered after 27: 4000 1000 5000"
}

test "a service that drains for longer than the baseline rate's retries hasn't recovered" {
  report = run_draining(18)
  expect summary(report) == "not_recovered after 24: 4000 none 5000"
  expect verdicts(report, 20, 22) == "failed failed failed"
}

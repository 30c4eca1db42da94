// Runs searches from a starting rate, with the numbers that an operator gets from Go's DefaultPlan.

import ./evidence { Finding, Overload }
import ./fixtures { default_plan, ms }
import ./harness { Service, ramps, recovery, route, run_service, summary, watch_service }
import ./plan { Plan }

fn starting_at(starting_rate: Int) -> Plan { Plan { ..default_plan, starting_rate } }

// The trials in which a rate clears.
fn climb(rate: Int) -> Text { "cl{rate} cl{rate} cl{rate}" }

test "the climb begins at the highest step that's at or below the starting rate" {
  report = run_service(starting_at(each(4000, 4125, 4999)), _ => Service {})
  expect route(report) == "ba1000 ra2000 ra3000 {climb(4000)} cl5000 re4000 {recovery}"
  expect summary(report) == "recovered after 12: 4000 3000 5000"
  expect report.supported == Finding { rate: 4000, first_trial: 3, last_trial: 5 }
  expect report.recovery == Finding { rate: 3000, first_trial: 8, last_trial: 10 }
  expect report.overload == Overload { rate: 5000, trial: 6 }
}

test "a starting rate below the second step changes nothing" {
  report = run_service(starting_at(each(0, 1000, 1999)), _ => Service {})
  expect route(report)
    == [
      "ba1000 {climb(1000)} {climb(2000)} {climb(3000)} ba1000",
      "ra2000 ra3000 {climb(4000)} cl5000 re4000 {recovery}",
    ].join(" ")

  expect summary(report) == "recovered after 22: 4000 3000 5000"
}

test "a search from a starting rate narrows as any other does" {
  report = run_service(Plan { ..starting_at(4125), resolution: 100 }, _ => Service {})
  expect report.evidence[..12] == run_service(starting_at(4125), _ => Service {}).evidence
  expect route(report, 12)
    == [
      "{ramps} na4500 {recovery}",
      "{ramps} na4250 {recovery}",
      "{ramps} na4125 na4125 na4125 na4187 {recovery}",
    ].join(" ")

  expect summary(report) == "recovered after 39: 4125 3000 4187"
  expect report.supported == Finding { rate: 4125, first_trial: 31, last_trial: 33 }
}

test "skipped steps don't count toward the next baseline" {
  report = run_service(starting_at(3000), _ => Service { capacity: 9000 })
  expect route(report).starts_with("ba1000 ra2000 {climb(3000)} {climb(4000)} {climb(5000)} ba1000")
  expect summary(report) == "reached_ceiling after 26: 8000 none none"
}

test "the ceiling is a step, though it's less than a whole one" {
  at_ceiling =
    run_service(Plan { ..starting_at(7500), ceiling: 7500 }, _ => Service { capacity: 9000 })
  expect route(at_ceiling, 1) == "{ramps} ra5000 ra6000 ra7000 {climb(7500)} ba1000"
  expect summary(at_ceiling) == "reached_ceiling after 11: 7500 none none"

  below = run_service(Plan { ..starting_at(7499), ceiling: 7500 }, _ => Service { capacity: 9000 })
  expect route(below, 1) == "{ramps} ra5000 ra6000 {climb(7000)} {climb(7500)} ba1000"
  expect summary(below) == "reached_ceiling after 13: 7500 none none"
}

test "a void first round is run again from the same step" {
  report = run_service(starting_at(3000), request => {
    if request.trial == 13 { Service { latency: 100 * ms } } else { Service {} }
  })

  expect route(report, 13).starts_with("ba1000 ba1000 ra2000 {climb(3000)}")
  expect summary(report) == "recovered after 28: 4000 3000 5000"
  expect report.supported == Finding { rate: 4000, first_trial: 19, last_trial: 21 }
}

test "a void first round keeps its step, however often a ramp is overloaded in it" {
  report = run_service(starting_at(4000), request => match request.trial {
    2..=4 | 11..=13 => Service { capacity: 2500 }
    8 | 17 => Service { latency: 100 * ms }
    else => Service {}
  })

  void_round = "ra2000 ra3000 ra3000 ra3000 re2000 re2000 re2000 ba1000 ba1000"
  expect route(report, 1).starts_with("{void_round} {void_round} ra2000 ra3000 {climb(4000)}")
  expect summary(report) == "recovered after 30: 4000 3000 5000"
}

test "the steps are counted from the baseline rate" {
  report = run_service(Plan { ..starting_at(4000), baseline_rate: 2500 }, _ => Service {})
  expect route(report).starts_with("ra1000 ra2000 ba2500 {climb(3500)}")
  expect summary(report) == "recovered after 12: 3500 2500 4500"
}

// The rest start too high for the service.

test "after an overload at the first step, the skipped step below it has to clear" {
  report = run_service(starting_at(5000), _ => Service {})
  expect route(report, 1) == "{ramps} cl5000 re4000 {recovery} ra2000 ra3000 {climb(4000)} ba1000"
  expect summary(report) == "recovered after 16: 4000 3000 5000"
}

test "after an overloaded ramp, the skipped step below it has to clear" {
  report = run_service(starting_at(each(6000, 8000)), _ => Service {})
  expect route(report, 1)
    == "{ramps} ra5000 ra5000 ra5000 re4000 {recovery} ra2000 ra3000 {climb(4000)} ba1000"
  expect summary(report) == "recovered after 18: 4000 3000 5000"
}

test "the skipped step below an overloaded ramp has to clear, even if higher steps had" {
  report = run_service(starting_at(5000), request => {
    if request.trial < 14 { Service { capacity: 9000 } } else { Service { capacity: 2500 } }
  })

  expect route(report, 13)
    == "ba1000 ra2000 ra3000 ra3000 ra3000 re2000 re2000 re2000 ba1000 {climb(2000)} ba1000"
  expect summary(report) == "recovered after 26: 2000 2000 3000"
}

test "the skipped step below an overload isn't climbed if a narrow rate clears" {
  report = run_service(Plan { ..starting_at(5000), resolution: 100 }, _ => Service {})
  expect report.evidence.count(entry => entry.trial.purpose is :climb) == 1
  expect summary(report) == "recovered after 37: 4125 3000 4187"
}

test "the skipped step below an overload is climbed last if no narrow rate clears" {
  report = run_service(Plan { ..starting_at(5000), resolution: 500 }, _ => Service {})
  expect route(report, 10) == "{ramps} na4500 {recovery} ra2000 ra3000 {climb(4000)} ba1000"
  expect summary(report) == "recovered after 24: 4000 3000 4500"
}

test "if the climb at a skipped step is overloaded, the step below it is next" {
  report = run_service(starting_at(5000), request => {
    if request.trial < 12 { Service {} } else { Service { capacity: 3600 } }
  })

  expect route(report, 12) == "cl4000 {recovery} ra2000 {climb(3000)} ba1000"
  expect summary(report) == "recovered after 22: 3000 3000 4000"
}

test "if a skipped step is overloaded in a void round, the ordinary climb resumes there" {
  report = run_service(starting_at(5000), request => match request.trial {
    12 => Service { capacity: 3600 }
    16 => Service { latency: 100 * ms }
    else => Service {}
  })

  expect route(report, 12)
    == "cl4000 {recovery} ba1000 ra2000 ra3000 {climb(4000)} cl5000 {recovery}"
  expect summary(report) == "recovered after 28: 4000 3000 5000"
}

test "a skipped step that clears in a void round has to clear again" {
  report = run_service(starting_at(5000), request => {
    if request.trial == 15 { Service { latency: 100 * ms } } else { Service {} }
  })

  expect route(report, 15) == "ba1000 ba1000 ra2000 ra3000 {climb(4000)} ba1000"
  expect summary(report) == "recovered after 23: 4000 3000 5000"
}

test "the skipped step below an overload may be the baseline rate" {
  report = run_service(starting_at(2000), _ => Service { capacity: 1500 })
  expect route(report, 1) == "cl2000 re1000 re1000 re1000 ba1000 {climb(1000)} ba1000"
  expect summary(report) == "recovered after 10: 1000 1000 2000"
}

test "a search that starts too high, and ends before any rate has cleared, supports no rate" {
  weak =
    run_service(starting_at(4000), request => Service { is_generator_weak: request.rate > 3000 })
  expect summary(weak) == "generator_limited after 7: none none none"

  // Its last baseline fails, so the overload doesn't count either.
  expect summary(run_service(starting_at(5000), _ => Service { relief: 0 }))
    == "not_recovered after 12: none none none"
}

test "there is no recovery rate until there is a supported rate" {
  reports = watch_service(Plan { ..starting_at(5000), resolution: 100 }, _ => Service {})
  expect [10, 36, 37].map(trials => summary(reports[trials])) == [
    "unfinished after 10: none none 5000",
    "unfinished after 36: none none 4250",
    "recovered after 37: 4125 3000 4187",
  ]

  weak = run_service(starting_at(5000), request => Service {
    is_generator_weak: 12 <= request.trial <= 14,
  })

  expect summary(weak) == "generator_limited after 16: none none 5000"
}

test "an overload at the skipped step withdraws the recovery rate, even in a void round" {
  report = run_service(starting_at(5000), request => match request.trial {
    0..=11 => Service {}
    12 => Service { capacity: 3600 }
    16 => Service { latency: 100 * ms }
    else => Service { capacity: 9000 }
  })

  expect summary(report) == "reached_ceiling after 42: 8000 none none"
}

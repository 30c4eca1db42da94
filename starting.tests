// Runs searches from a starting rate, with the numbers that an operator gets from Go's DefaultPlan.

import ./default_plan { default_plan }
import ./evidence { Finding, Overload }
import ./fixtures { ms }
import ./narrowing { Service, route, run, summary }
import ./plan { Plan }

fn starting_at(starting_rate: Int) -> Plan { Plan { ..default_plan, starting_rate } }

// The trials in which a rate clears.
fn climb(rate: Int) -> Text { "cl{rate} cl{rate} cl{rate}" }

const ramps = "ra2000 ra3000 ra4000"
const recovery = "re3000 re3000 re3000 ba1000"

test "the climb begins at the highest step that's at or below the starting rate" {
  report = run(starting_at(each(4000, 4125, 4999)), _ => Service {})
  expect route(report, 0) == "ba1000 ra2000 ra3000 {climb(4000)} cl5000 re4000 {recovery}"
  expect summary(report) == "recovered after 12: 4000 3000 5000"
  expect report.supported == Finding { rate: 4000, first_trial: 3, last_trial: 5 }
  expect report.recovery == Finding { rate: 3000, first_trial: 8, last_trial: 10 }
  expect report.overload == Overload { rate: 5000, trial: 6 }
}

test "a starting rate below the second step changes nothing" {
  report = run(starting_at(each(0, 1000, 1999)), _ => Service {})
  expect route(report, 0)
    == [
      "ba1000 {climb(1000)} {climb(2000)} {climb(3000)} ba1000",
      "ra2000 ra3000 {climb(4000)} cl5000 re4000 {recovery}",
    ].join(" ")

  expect summary(report) == "recovered after 22: 4000 3000 5000"
}

test "narrowing follows as usual" {
  report = run(Plan { ..starting_at(4125), resolution: 100 }, _ => Service {})
  expect report.evidence[..12] == run(starting_at(4125), _ => Service {}).evidence
  expect route(report, 12)
    == [
      "{ramps} na4500 {recovery}",
      "{ramps} na4250 {recovery}",
      "{ramps} na4125 na4125 na4125 na4187 {recovery}",
    ].join(" ")

  expect summary(report) == "recovered after 39: 4125 3000 4187"
  expect report.supported == Finding { rate: 4125, first_trial: 31, last_trial: 33 }
}

test "skipped steps don't count toward the next baseline" {
  report = run(starting_at(3000), _ => Service { capacity: 9000 })
  expect route(report, 0)
    .starts_with("ba1000 ra2000 {climb(3000)} {climb(4000)} {climb(5000)} ba1000")
  expect summary(report) == "reached_ceiling after 26: 8000 none none"
}

test "the ceiling is a step, though it's less than a whole one" {
  at_ceiling = run(Plan { ..starting_at(7500), ceiling: 7500 }, _ => Service { capacity: 9000 })
  expect route(at_ceiling, 1) == "{ramps} ra5000 ra6000 ra7000 {climb(7500)} ba1000"
  expect summary(at_ceiling) == "reached_ceiling after 11: 7500 none none"

  below = run(Plan { ..starting_at(7499), ceiling: 7500 }, _ => Service { capacity: 9000 })
  expect route(below, 1) == "{ramps} ra5000 ra6000 {climb(7000)} {climb(7500)} ba1000"
  expect summary(below) == "reached_ceiling after 13: 7500 none none"
}

test "a void first round is run again from the same step" {
  report = run(starting_at(3000), request => {
    if request.trial == 13 { Service { latency: 100 * ms } } else { Service {} }
  })

  expect route(report, 13).starts_with("ba1000 ba1000 ra2000 {climb(3000)}")
  expect summary(report) == "recovered after 28: 4000 3000 5000"
  expect report.supported == Finding { rate: 4000, first_trial: 19, last_trial: 21 }
}

test "and so it is if a ramp was overloaded in it, however often" {
  report = run(starting_at(4000), request => match request.trial {
    2 | 9 => Service { capacity: 2500 }
    6 | 13 => Service { latency: 100 * ms }
    else => Service {}
  })

  void_round = "ra2000 ra3000 re2000 re2000 re2000 ba1000 ba1000"
  expect route(report, 1).starts_with("{void_round} {void_round} ra2000 ra3000 {climb(4000)}")
  expect summary(report) == "recovered after 26: 4000 3000 5000"
}

test "the steps are counted from the baseline rate" {
  report = run(Plan { ..starting_at(4000), baseline_rate: 2500 }, _ => Service {})
  expect route(report, 0).starts_with("ra1000 ra2000 ba2500 {climb(3500)}")
  expect summary(report) == "recovered after 12: 3500 2500 4500"
}

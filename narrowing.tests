// Runs searches that narrow, with the numbers that an operator gets from Go's DefaultPlan.

import ./evidence { Finding, Overload }
import ./fixtures { default_plan, ms, wavering }
import ./harness { Service, ramps, recovery, route, run_service, summary, watch_service }
import ./plan { Plan }

fn narrowing_to(resolution: Int) -> Plan { Plan { ..default_plan, resolution } }

test "the search halves the gap, and recovers after each overload" {
  report = run_service(narrowing_to(100), _ => Service {})
  expect report.evidence[..22] == run_service(default_plan, _ => Service {}).evidence
  expect route(report, 22)
    == [
      "{ramps} na4500 {recovery}",
      "{ramps} na4250 {recovery}",
      "{ramps} na4125 na4125 na4125 na4187 {recovery}",
    ].join(" ")

  expect summary(report) == "recovered after 49: 4125 3000 4187"
  expect report.supported == Finding { rate: 4125, first_trial: 41, last_trial: 43 }
  expect report.recovery == Finding { rate: 3000, first_trial: 45, last_trial: 47 }
  expect report.overload == Overload { rate: 4187, trial: 44 }
}

test "only a gap that's wider than a resolution above zero is narrowed" {
  expect summary(run_service(narrowing_to(each(0, 1000)), _ => Service {}))
    == "recovered after 22: 4000 3000 5000"
  expect summary(run_service(narrowing_to(999), _ => Service {}))
    == "recovered after 30: 4000 3000 4500"
}

test "without an overload there is nothing to narrow" {
  expect summary(run_service(narrowing_to(100), _ => Service { capacity: 9000 }))
    == "reached_ceiling after 35: 8000 none none"
}

test "narrow rates that clear count toward the next baseline" {
  report = run_service(narrowing_to(50), _ => Service { capacity: 4990 })
  expect route(report, 22)
    == [
      "{ramps} na4500 na4500 na4500 na4750 na4750 na4750 na4875 na4875 na4875 ba1000",
      "{ramps} na4937 na4937 na4937 na4968 na4968 na4968 ba1000",
    ].join(" ")

  expect summary(report) == "recovered after 45: 4968 3000 5000"
  expect report.recovery == Finding { rate: 3000, first_trial: 18, last_trial: 20 }
}

test "a gap below the ceiling can be narrowed to a single request" {
  report = run_service(Plan { ..narrowing_to(1), ceiling: 4155 }, _ => Service {})
  decided = report.evidence
    .map(entry => entry.trial)
    .filter(trial => trial.purpose is :narrow and trial.decision is not :repeat)
  expect decided.map(trial => trial.rate) == [4077, 4116, 4135, 4145, 4150, 4152, 4151]
  expect summary(report) == "recovered after 57: 4150 3000 4151"
}

test "a recovery starts no higher than the last one that counted" {
  report = run_service(narrowing_to(100), request => {
    if request.trial < 25 { Service {} } else { Service { relief: 2500 } }
  })

  expect route(report, 25)
    .starts_with("na4500 re3000 re2000 re2000 re2000 ba1000 {ramps} na4250 re2000")
  expect summary(report) == "recovered after 50: 4125 2000 4187"
}

test "a service that doesn't recover isn't narrowed any further" {
  report = run_service(narrowing_to(100), request => {
    if request.trial < 25 { Service {} } else { Service { relief: 0 } }
  })

  expect summary(report) == "not_recovered after 32: 4000 none 5000"
}

test "an overloaded ramp moves the gap below it" {
  report = run_service(narrowing_to(250), request => {
    if request.trial < 22 { Service {} } else { Service { capacity: 3600 } }
  })

  expect route(report, 22)
    == "{ramps} ra4000 ra4000 {recovery} ra2000 ra3000 na3500 na3500 na3500 na3750 {recovery}"
  expect summary(report) == "recovered after 41: 3500 3000 3750"
}

test "a void round of narrowing is run again from the gap that it began with" {
  report = run_service(narrowing_to(250), request => match request.trial {
    27 => Service { capacity: 4200 }
    31 => Service { capacity: 4800, latency: 100 * ms }
    else => Service { capacity: 4800 }
  })

  expect route(report, 22)
    == [
      "{ramps} na4500 na4500 na4500 {recovery} ba1000",
      "{ramps} na4500 na4500 na4500 na4750 na4750 na4750 ba1000",
    ].join(" ")

  expect summary(report) == "recovered after 43: 4750 3000 5000"
  expect report.recovery == Finding { rate: 3000, first_trial: 18, last_trial: 20 }
}

test "a lower recovery in a void round doesn't give the recovery rate" {
  report = run_service(
    Plan { ..narrowing_to(500), starting_rate: 4000 },
    request => match request.trial {
      0..=14 => Service {}
      15..=20 => Service { relief: 1500 }
      21 => Service { relief: 1500, latency: 100 * ms }
      else => Service { capacity: 4800 }
    },
  )

  expect route(report, 18).starts_with("re1000 re1000 re1000 ba1000")
  expect report.evidence[18..21].all(entry => entry.standing is :voided)
  expect summary(report) == "recovered after 30: 4500 3000 5000"
  expect report.supported == Finding { rate: 4500, first_trial: 26, last_trial: 28 }
  expect report.recovery == Finding { rate: 3000, first_trial: 8, last_trial: 10 }
  expect report.overload == Overload { rate: 5000, trial: 6 }
}

test "the climb resumes at a ramp that was overloaded in a void round" {
  reports = watch_service(narrowing_to(250), request => match request.trial {
    24..=26 => Service { capacity: 3600 }
    30 => Service { latency: 100 * ms }
    else => Service {}
  })

  expect summary(reports[32]) == "unfinished after 32: 3000 none 5000"
  expect route(reports[58], 32).starts_with("ra2000 ra3000 cl4000 cl4000 cl4000 cl5000 {recovery}")
  expect summary(reports[58]) == "recovered after 58: 4000 3000 4250"
}

test "an inconclusive narrow rate ends the search, and the recovery rate stays" {
  report = run_service(narrowing_to(100), request => Service {
    is_generator_weak: request.purpose is :narrow,
  })

  expect summary(report) == "generator_limited after 29: 4000 3000 5000"
}

test "an unfinished report has no recovery rate while an overload awaits its recovery" {
  reports = watch_service(narrowing_to(100), _ => Service {})
  expect [22, 26, 29, 30, 44].map(trials => summary(reports[trials])) == [
    "unfinished after 22: 4000 3000 5000",
    "unfinished after 26: 4000 none 5000",
    "unfinished after 29: 4000 none 5000",
    "unfinished after 30: 4000 3000 4500",
    "unfinished after 44: 4000 3000 4250",
  ]
}

test "a narrow rate whose readings never settle ends the search" {
  report = run_service(narrowing_to(100), request => {
    if request.purpose is :narrow {
      Service { capacity: 4999, latency: wavering(request) }
    } else {
      Service {}
    }
  })

  expect summary(report) == "never_settled after 29: 4000 3000 5000"
}

test "a climb that has resumed can pass the old overload, which is then no longer given" {
  report = run_service(narrowing_to(100), request => match request.trial {
    0..=23 => Service {}
    24..=26 => Service { capacity: 3600 }
    30 => Service { latency: 100 * ms }
    else => Service { capacity: 9000 }
  })

  expect report.evidence[17].trial.decision == :overloaded
  expect summary(report) == "reached_ceiling after 56: 8000 none none"
}

test "a drift that lasts leaves the rates from before the void round" {
  report = run_service(narrowing_to(100), request => {
    if request.trial < 22 { Service {} } else { Service { capacity: 4990, latency: 100 * ms } }
  })

  expect summary(report) == "drifted after 38: 4000 3000 5000"
}

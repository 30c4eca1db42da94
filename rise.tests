// Runs searches in which the latency rises from one trial to the next, with the numbers that an
// operator gets from Go's DefaultPlan.

import ./default_plan { default_plan }
import ./evidence { Finding }
import ./fixtures { ms }
import ./narrowing { Service, route, run, summary }
import ./plan { Plan }
import ./safeload { Report }

const from_4000 = Plan { ..default_plan, starting_rate: 4000 }

fn verdicts(report: Report, first: Int, last: Int) -> Text {
  report.evidence[first..last + 1].map(entry => entry.trial.verdict.name).join(" ")
}

test "a queue that keeps growing never settles" {
  var latency = 50 * ms
  report = run(from_4000, request => {
    latency = if request.rate > 4150 { latency + 5 * ms } else { 50 * ms }
    Service { capacity: 9000, latency }
  })

  expect summary(report) == "never_settled after 16: 4000 none none"
  expect report.supported == Finding { rate: 4000, first_trial: 3, last_trial: 5 }
  expect route(report, 6) == "cl5000 ".repeat(9) + "ba1000"
  expect verdicts(report, 6, 14)
    == "passed passed unsettled passed passed unsettled passed passed unsettled"
}

// The trials from `first` on answer in these numbers of milliseconds, and the rest as usual.
fn run_taking(plan: Plan, first: Int, millis: [Int]) -> Report {
  run(plan, request => Service { latency: (millis.get(request.trial - first) else 50) * ms })
}

test "a row of passes may rise by the settle tolerance, and fall by more" {
  report = run_taking(from_4000, 3, each([50, 60, 70], [100, 75, 50]))
  expect verdicts(report, 3, 5) == "passed passed passed"
  expect summary(report) == "recovered after 12: 4000 3000 5000"
}

test "a trial that rises further is unsettled, and breaks the row" {
  report = run_taking(from_4000, 3, [50, 60, 71])
  expect verdicts(report, 3, 5) == "passed passed unsettled"
  expect summary(report) == "recovered after 16: 4000 3000 5000"
  expect report.supported == Finding { rate: 4000, first_trial: 7, last_trial: 9 }
}

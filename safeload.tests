import ./fixtures { Behavior, reading_for, small_plan }
import ./harness { Service, route, run_search, run_service }

fn run_behaving(plan: Plan, behave: fn(Request) -> Behavior) -> Report {
  run_search(plan, request => reading_for(request, behave(request)))
}

// A service that's healthy up to `capacity`.
fn beyond(capacity: Int, behavior: Behavior, request: Request) -> Behavior {
  if request.rate > capacity { behavior } else { :healthy }
}

const first_round = "ba100 cl100 cl100 cl200 cl200 cl300 cl300 ba100"

test "a healthy service climbs to the ceiling, and no further" {
  report = run_behaving(small_plan, _ => :healthy)
  expect route(report) == "{first_round} ra200 ra300 cl400 cl400 cl450 cl450 ba100"
  expect report.ending == :reached_ceiling
}

test "the first trial keeps to the permitted step" {
  report = run_behaving(Plan { ..small_plan, baseline_rate: 250, ceiling: 250 }, _ => :healthy)
  expect route(report) == "ra100 ra200 ba250 cl250 cl250 ba250"
}

test "a borderline rate gets an extra trial" {
  report =
    run_behaving(Plan { ..small_plan, ceiling: 200 }, request => beyond(100, :near_limit, request))
  expect route(report) == "ba100 cl100 cl100 cl200 cl200 cl200 ba100"
}

test "after an overload, the search steps back and checks that the service recovers" {
  behavior = each(Behavior.swamped, Behavior.erroring)
  report = run_behaving(small_plan, request => beyond(200, behavior, request))
  expect route(report) == "ba100 cl100 cl100 cl200 cl200 cl300 re200 re200 ba100"
  expect report.ending == :recovered
}

test "a rate that keeps just failing is an overload" {
  report = run_behaving(small_plan, request => beyond(100, :over_limit, request))
  expect route(report) == "ba100 cl100 cl100 cl200 cl200 re100 re100 ba100"
}

test "an overload at the ceiling steps back to the rate before it" {
  report = run_behaving(small_plan, request => beyond(400, :swamped, request))
  expect route(report).ends_with("cl400 cl450 re400 re400 ba100")
}

// A service that carries 400. After more, it stays swamped until the load is down to 230.
const sticky = Service { capacity: 400, relief: 230 }
const never_relieved = Service { ..sticky, relief: 0 }

test "the search steps down until a service that stays swamped recovers" {
  report = run_service(small_plan, _ => sticky)
  expect route(report).ends_with("cl450 re400 re340 re280 re220 re220 ba100")
  expect report.ending == :recovered
}

test "a service that never recovers isn't overloaded again" {
  report = run_service(small_plan, _ => Service { ..never_relieved, capacity: 200 })
  expect route(report).ends_with("cl300 re200 re140 re100 re100 ba100")
  expect report.ending == :not_recovered
}

// A service that's overloaded at 300, and again at 200 and 140 on the way down. `at_bottom` is for
// the recovery trials at the baseline rate.
fn run_down(at_bottom: [Behavior], last_baseline: Behavior) -> Report {
  run_behaving(small_plan, request => match request.trial {
    0..=4 => :healthy
    5..=7 => :swamped
    else => at_bottom.get(request.trial - 8) else last_baseline
  })
}

test "if no rate clears on the way down, the last baseline doesn't change the ending" {
  (first, second, ending) = each(
    (Behavior.jittery, Behavior.short, Ending.generator_limited),
    (Behavior.short, Behavior.jittery, Ending.never_settled),
    (Behavior.over_limit, Behavior.short, Ending.not_recovered),
  )

  report = run_down([first, second], each(Behavior.all))
  expect route(report) == "ba100 cl100 cl100 cl200 cl200 cl300 re200 re140 re100 re100 ba100"
  expect report.ending == ending
}

test "an overload at the baseline rate leaves nothing to step down to" {
  report = run_behaving(small_plan, request => if request.trial == 1 { :swamped } else { :healthy })
  expect route(report) == "ba100 cl100 ba100" and report.ending == :no_baseline
}

test "the climb stops where the generator can't keep up" {
  report = run_behaving(small_plan, request => beyond(100, :short, request))
  expect route(report) == "ba100 cl100 cl100 cl200 cl200 ba100"
  expect report.ending == :generator_limited
}

test "the climb stops where readings won't settle" {
  report = run_behaving(small_plan, request => beyond(100, :jittery, request))
  expect report.ending == :never_settled
  expect report.evidence[3].trial.readings.size == 4
}

test "after a drift that passes, the round is run again" {
  report = run_behaving(small_plan, request => if request.trial == 7 { :slower } else { :healthy })
  expect route(report).starts_with("{first_round} {first_round} ra200")
  expect report.ending == :reached_ceiling
}

test "a drift that lasts ends the search" {
  report = run_behaving(small_plan, request => if request.trial >= 4 { :slower } else { :healthy })

  // It begins in the middle of a row, which it breaks.
  expect route(report) == "ba100 cl100 cl100 {"cl200 ".repeat(5)}cl300 cl300 ba100 ba100 ba100"
  expect report.ending == :drifted
}

test "a baseline that gets faster has drifted too" {
  report = run_behaving(small_plan, request => if request.trial < 4 { :slower } else { :healthy })
  expect report.ending == :drifted
}

test "a baseline that the generator couldn't send isn't blamed on drift" {
  report = run_behaving(small_plan, request => if request.trial >= 7 { :short } else { :healthy })
  expect report.ending == :generator_limited
}

test "the load stays down until a baseline passes" {
  cold = run_behaving(small_plan, request => if request.trial < 2 { :swamped } else { :healthy })
  expect route(cold).starts_with("ba100 ba100 {first_round}")

  broken = run_behaving(small_plan, _ => :swamped)
  expect route(broken) == "ba100 ba100 ba100" and broken.ending == :no_baseline

  on_the_way = run_behaving(Plan { ..small_plan, baseline_rate: 250 }, _ => :swamped)
  expect route(on_the_way) == "ra100 ra100" and on_the_way.ending == :no_baseline
}

test "a breach on an earlier ramp still counts against the service" {
  report = run_behaving(Plan { ..small_plan, baseline_rate: 200 }, request => match request.trial {
    0 => :over_limit
    1 | 2 => :healthy
    else => :jittery
  })

  expect route(report) == "ra100 ra100 ra100 ba200 ba200 ba200"
  expect report.ending == :no_baseline
}

test "before a baseline has passed, the generator is only blamed for the last trial" {
  plan = Plan { ..small_plan, baseline_rate: each(100, 200) }
  short_last = run_behaving(plan, request => if request.trial == 0 { :over_limit } else { :short })
  expect short_last.ending == :generator_limited

  short_first = run_behaving(plan, request => if request.trial == 0 { :short } else { :jittery })
  expect short_first.ending == :never_settled
}

test "a baseline that stops settling after one has passed has drifted" {
  report = run_behaving(small_plan, request => if request.trial >= 7 { :jittery } else { :healthy })
  expect report.ending == :drifted
}

test "a reading can't be recorded twice, or for another rate" {
  var search = Search.new(small_plan)
  request = search.next() else panic("a new search has a request")
  reading = reading_for(request, :healthy)
  expect search.record(Request { ..request, rate: 200 }, reading) fails OutOfTurn.wrong_request
  search.record(request, reading)
  expect search.record(request, reading) fails OutOfTurn.wrong_request

  while search.next() is some(later) { search.record(later, reading_for(later, :healthy)) }
  expect search.record(request, reading) fails OutOfTurn.already_finished
}

test "a refused reading can be taken again" {
  var search = Search.new(small_plan)
  request = search.next() else panic("a new search has a request")
  reading = Reading { ..reading_for(request, :healthy), errors: -1 }
  expect search.record(request, reading) fails BadReading.negative_number
  expect search.next() == request
}

// The supported rate and the recovery rate.
fn rates(report: Report) -> (Int?, Int?) { (report.supported?.rate, report.recovery?.rate) }

test "the report gives both rates, and points to the passes behind them" {
  report = run_service(small_plan, _ => sticky)
  expect report.ending == :recovered
  expect report.supported == Finding { rate: 400, first_trial: 10, last_trial: 11 }
  expect report.recovery == Finding { rate: 220, first_trial: 16, last_trial: 17 }
  expect report.evidence.size == 19
}

test "without an overload there is no recovery rate" {
  expect rates(run_behaving(small_plan, _ => :healthy)) == (450, none)
  expect rates(run_behaving(small_plan, _ => :swamped)) == (none, none)
  expect rates(Search.new(small_plan).report()) == (none, none)
}

test "a rate that the generator couldn't send isn't supported" {
  expect rates(run_behaving(small_plan, request => beyond(200, :short, request))) == (200, none)
}

test "passes before a drifted baseline don't count" {
  report = run_behaving(small_plan, request => if request.trial >= 10 { :slower } else { :healthy })
  expect rates(report) == (300, none)

  standings = report.evidence.map(entry => entry.standing)
  expect standings[6..9] == [:counted, :steady_baseline, :voided]
  expect standings.last() == :unsteady_baseline
}

test "passes don't count until the next baseline has been steady" {
  var search = Search.new(small_plan)
  while search.next() is some(request) and request.trial < 7 {
    search.record(request, reading_for(request, :healthy))
  }

  report = search.report()
  expect rates(report) == (none, none) and report.ending is none
  expect report.evidence[1..].all(entry => entry.standing is :unchecked)
}

test "a service that never recovers keeps only the rates from before its last steady baseline" {
  expect rates(run_service(small_plan, _ => never_relieved)) == (300, none)
}

test "a rate is withdrawn if a later ramp overloads it" {
  report =
    run_behaving(small_plan, request => if request.trial is 9 | 10 { :swamped } else { :healthy })
  expect route(report) == "{first_round} ra200 ra300 ra300 re200 re200 ba100"
  expect rates(report) == (200, 200)
}

test "a rate that a ramp withdrew stays withdrawn if the baseline then drifts" {
  report = run_behaving(small_plan, request => if request.trial >= 9 { :swamped } else { :healthy })
  expect rates(report) == (200, none)
}

test "a rate that a ramp withdrew is supported again once it clears again" {
  report = run_behaving(small_plan, request => match request.trial {
    9 | 10 => :swamped
    13 => :slower
    else => :healthy
  })

  expect route(report).contains("ra300 re200 re200 ba100 ba100 ra200 cl300 cl300 cl400")
  expect rates(report) == (450, none)
}

test "the report gives the overload on the way up, and not a failure to recover" {
  expect run_service(small_plan, _ => sticky).overload == Overload { rate: 450, trial: 12 }
  expect run_behaving(small_plan, _ => :healthy).overload is none
}

test "an overload has to count before it's given" {
  expect run_service(small_plan, _ => never_relieved).overload is none
  expect run_behaving(Plan { ..small_plan, baseline_rate: 250 }, _ => :swamped).overload is none
}

test "an overload is given even if no rate is supported" {
  report = run_behaving(small_plan, request => if request.trial == 1 { :swamped } else { :healthy })
  expect report.supported is none and report.overload == Overload { rate: 100, trial: 1 }
}

// Runs whole searches against generated services, and checks the rules in NOTES.md against what
// the host saw, and not against the library's own verdicts.

import random
import ./course { Ending }
import ./fixtures { Behavior, ms, reading_for, small_plan }
import ./harness { Service, run_service }
import ./plan { DriftRules, Plan, RepeatRules }
import ./safeload { Report, Search }
import ./trial { Purpose }

type Few = Int where 0 <= it <= 2
type Step = Int where 1 <= it <= 6
type Span = Int where 0 <= it <= 12

// The numbers for a generated plan. They're small, so that rates and counts often coincide.
data Sketch {
  baseline_rate: Step,
  headroom: Span,
  step_up: Step,
  step_down: Step,
  passes: Few,
  extra_passes: Few,
  retries: Few,
  spacing: Few,
  drift_retries: Few,
}

fn Sketch.plan(self) -> Plan {
  Plan {
    ..small_plan,
    baseline_rate: @baseline_rate,
    ceiling: @baseline_rate + @headroom,
    step_up: @step_up,
    step_down: @step_down,
    repeats: RepeatRules {
      required_passes: @passes + 1,
      extra_passes: @extra_passes,
      retries: @retries,
    },
    drift: DriftRules {
      ..small_plan.drift,
      rates_between_baselines: @spacing + 1,
      retries: @drift_retries,
    },
  }
}

// The same plan with a starting rate, which is the ceiling if `lead` would pass that.
fn Sketch.plan_from(self, lead: Span, resolution: Few) -> Plan {
  Plan { ..@plan(), starting_rate: @baseline_rate + min(lead, @headroom), resolution }
}

// One trial, as the host saw it.
data Seen { purpose: Purpose, rate: Int, behavior: Behavior }

// The most trials that a search can take, worked out from the plan alone.
fn most_trials(plan: Plan) -> Int {
  per_rate = (plan.repeats.retries + 1) * (plan.repeats.required_passes + plan.repeats.extra_passes)
  rates_up = plan.ceiling.ceil_div(plan.step_up) + 1
  rates_down = plan.ceiling.ceil_div(plan.step_down) + 1

  // Each round of narrowing lowers the top of the gap, or else raises its bottom.
  narrowing_rounds = if plan.resolution == 0 { 0 } else { rates_up * plan.step_up }
  rounds = (plan.drift.retries + 1) * (rates_up + 1 + narrowing_rounds)
  rounds * ((rates_up + rates_down) * per_rate + 1)
}

// Runs a search in which one trial in `odds`, on average, behaves in any way at all.
fn run_erratic(plan: Plan, seed: u32, odds: Int, check: fn(Report, [Seen])) {
  var search = Search.new(plan), seen = List<Seen>(), rng = random.new(seed)
  while search.next() is some(request) {
    if request.reading == 0 {
      check(search.report(), seen)
      any_way = Behavior.all[rng.below(Behavior.all.size)]
      behavior: Behavior = if rng.below(odds) == 0 { any_way } else { :healthy }
      seen.push(Seen { purpose: request.purpose, rate: request.rate, behavior })
      expect seen.size <= most_trials(plan)
    }

    search.record(request, reading_for(request, seen[request.trial].behavior))
  }

  expect search.report().ending is not none
  check(search.report(), seen)
}

fn is_good(trial: Seen) -> Bool { trial.behavior is :healthy | :near_limit | :slower }

// Ranks the good behaviors, whose latencies are further apart than the settle tolerance.
fn slowness(trial: Seen) -> Int {
  [Behavior.healthy, :slower, :near_limit].find(trial.behavior) else panic("it's a good trial")
}

fn is_breach(trial: Seen) -> Bool { trial.behavior is :over_limit | :swamped | :erroring }

fn is_on_way_up(trial: Seen) -> Bool { trial.purpose is :ramp | :climb | :narrow }

// Whether the trial at `at` has to be an overload on the way up. A clear failure is one at once,
// except on a ramp, which is overloaded if it's had a breach when its retries run out.
fn is_overload(plan: Plan, seen: [Seen], at: Int) -> Bool {
  trial = seen[at]
  if trial.purpose is not :ramp {
    return trial.behavior is :swamped | :erroring and is_on_way_up(trial)
  }

  before =
    seen[..at].find_last_where(other => other.purpose is not :ramp or other.rate != trial.rate)
  tries = seen[(before else -1) + 1..at + 1]
  tries.any(one => is_breach(one)) and tries.count(one => not is_good(one)) > plan.repeats.retries
}

// The good behaviors are further apart than the drift tolerance, so a steady baseline is one that
// behaves just as the first good one did.
fn is_steady(seen: [Seen], baseline: Seen?) -> Bool {
  first = seen.first_where(trial => trial.purpose is :baseline and is_good(trial)) else return false
  baseline?.behavior == first.behavior
}

fn counts_as_pass(seen: [Seen], at: Int) -> Bool { is_good(seen[at]) and counts(seen, at) }

fn counts(seen: [Seen], at: Int) -> Bool {
  before = seen[..at].filter(trial => trial.purpose is :baseline).last()
  after = seen[at..].filter(trial => trial.purpose is :baseline).first()
  is_steady(seen, before) and is_steady(seen, after)
}

fn expect_rules_hold(plan: Plan, report: Report, seen: [Seen]) {
  for at, trial in seen {
    previous = if at == 0 { 0 } else { seen[at - 1].rate }
    expect trial.rate <= plan.ceiling and trial.rate <= previous + plan.step_up
    expect at == 0 or trial.rate <= previous or is_good(seen[at - 1])
    expect trial.purpose is not :baseline or trial.rate == plan.baseline_rate
  }

  // Until something is breached, the next step above a climb is always above the starting rate.
  for trial in seen[..seen.find_where(trial => is_breach(trial)) else seen.size] {
    if trial.purpose is :climb and trial.rate < plan.ceiling {
      expect min(trial.rate + plan.step_up, plan.ceiling) > plan.starting_rate
    }
  }

  for finding in [report.supported, report.recovery].filter_map(found => found) {
    expect finding.last_trial - finding.first_trial + 1 == plan.repeats.required_passes
    for at in finding.first_trial..=finding.last_trial {
      expect seen[at].rate == finding.rate and counts_as_pass(seen, at)
    }

    // The host can't always tell where a row began, so that's taken from the verdicts.
    before_row = report.evidence[..finding.last_trial].find_last_where(entry => {
      entry.trial.decision is not :repeat or not entry.trial.verdict.is_pass
    }) else panic("a steady baseline comes first")

    row = seen[before_row + 1..finding.last_trial + 1]
    expect row.all(trial => slowness(trial) <= slowness(row[0]))
  }

  if report.supported is some(supported) {
    for later in supported.last_trial..seen.size {
      expect not is_overload(plan, seen, later) or seen[later].rate > supported.rate
    }
  }

  if report.recovery is some(recovery) {
    expect report.supported is some(supported) and recovery.rate <= supported.rate
  }

  expect report.ending != :recovered or report.recovery is not none
  if plan.resolution == 0 {
    expect report.recovery is none or report.ending == :recovered
    expect seen.all(trial => trial.purpose is not :narrow)
  } else {
    expect_narrowing_is_safe(plan, report, seen)
  }

  expect report.ending != :reached_ceiling or report.supported?.rate == plan.ceiling
  if report.ending is some(ending) { expect_fair_ending(plan, ending, seen) }
}

// The last trial that shows that there has been an overload, as any recovery trial does.
fn last_swamped(plan: Plan, seen: [Seen]) -> Int? {
  for at, trial in reverse seen {
    if is_overload(plan, seen, at) or trial.purpose is :recovery { return at }
  }

  none
}

fn expect_narrowing_is_safe(plan: Plan, report: Report, seen: [Seen]) {
  if report.ending == :recovered {
    supported = report.supported else panic("this ending has a supported rate")
    overload = report.overload else panic("and an overload rate")
    expect supported.rate < overload.rate <= supported.rate + plan.resolution
    expect is_on_way_up(seen[overload.trial]) and counts(seen, overload.trial)
    expect seen[overload.trial].rate == overload.rate
    expect seen[..overload.trial + 1].any(trial => trial.rate == overload.rate and is_breach(trial))
  }

  if seen.last()?.purpose == :narrow
      and last_swamped(plan, seen) is some(at)
      and at < seen.size - 1 {
    passes = seen[..at + 1].last_items(plan.repeats.required_passes)
    expect passes.all(trial => trial.purpose is :recovery and is_good(trial))
    expect seen[at..].any(trial => trial.purpose is :baseline and is_steady(seen, trial))
  }

  recovery = report.recovery else return
  for entry in report.evidence {
    trial = entry.trial
    if trial.purpose is :recovery and trial.decision is :cleared and entry.standing is :counted {
      expect recovery.rate <= trial.rate
    }
  }
}

fn expect_fair_ending(plan: Plan, ending: Ending, seen: [Seen]) {
  has_breached = seen.any(trial => is_breach(trial))
  expect ending != :no_baseline or has_breached
  expect ending != :not_recovered
    or seen.any(
      trial => trial.purpose is :recovery and trial.rate == plan.baseline_rate and is_breach(trial)
    )
  if seen.any(trial => trial.purpose is :baseline and is_good(trial)) { return }

  if seen.last()?.behavior == :short {
    expect ending == :generator_limited
  } else {
    expect ending == if has_breached { :no_baseline } else { :never_settled }
  }
}

test "the rules hold after every trial, whatever the service does" (sketch: Sketch, seed: u32) {
  plan = sketch.plan()
  for odds in [1, 4, 16] {
    run_erratic(plan, seed, odds, (report, seen) => expect_rules_hold(plan, report, seen))
  }
}

test "the rules hold after every trial of a search that narrows" (
  sketch: Sketch,
  slack: Few,
  seed: u32,
) {
  plan = Plan { ..sketch.plan(), resolution: slack + 1 }
  for odds in [4, 8, 16] {
    run_erratic(plan, seed, odds, (report, seen) => expect_rules_hold(plan, report, seen))
  }
}

test "the rules hold after every trial, from any starting rate" (
  sketch: Sketch,
  lead: Span,
  resolution: Few,
  seed: u32,
) {
  plan = sketch.plan_from(lead, resolution)
  for odds in [4, 8, 16] {
    run_erratic(plan, seed, odds, (report, seen) => expect_rules_hold(plan, report, seen))
  }
}

// Searches a service that's swamped by more than `capacity`, until the load is down to `relief`.
// It also fails in the trials that are `stalled`, whatever their rate.
fn run_predictable(plan: Plan, capacity: Int, relief: Int, stalled: [Int] = []) -> Report {
  service = Service { capacity, relief }
  run_service(plan, request => {
    if stalled.has(request.trial) { Service { ..service, latency: 900 * ms } } else { service }
  })
}

test "a predictable service gets the best rates that the steps allow" (
  sketch: Sketch,
  spare: Span,
  stickiness: Span,
) {
  plan = sketch.plan()
  capacity = plan.baseline_rate + spare
  relief = max(capacity - stickiness, plan.baseline_rate)
  report = run_predictable(plan, capacity, relief)
  if capacity >= plan.ceiling {
    expect report.supported?.rate == plan.ceiling and report.recovery is none
    return
  }

  supported = capacity - spare % plan.step_up
  var recovery = supported
  while recovery > relief {
    recovery = max(recovery - plan.step_down, plan.baseline_rate)
  }

  expect report.supported?.rate == supported and report.recovery?.rate == recovery
}

test "narrowing closes in on a predictable service's capacity" (
  sketch: Sketch,
  slack: Few,
  spare: Span,
  stickiness: Span,
) {
  plan = Plan { ..sketch.plan(), resolution: slack + 1 }
  capacity = plan.baseline_rate + spare
  relief = max(capacity - stickiness, plan.baseline_rate)
  report = run_predictable(plan, capacity, relief)
  supported = report.supported else panic("the service carries the baseline rate")
  if capacity >= plan.ceiling {
    expect supported.rate == plan.ceiling and report.overload is none
    return
  }

  expect report.ending == :recovered and report.recovery is some(found) and found.rate <= relief
  expect report.overload is some(overload)
    and supported.rate <= capacity < overload.rate <= supported.rate + plan.resolution
}

test "a predictable service gets the same ending and rates from any starting rate" (
  sketch: Sketch,
  lead: Span,
  resolution: Few,
  spare: Span,
  stickiness: Span,
) {
  plan = sketch.plan_from(lead, resolution)
  capacity = plan.baseline_rate + spare
  relief = max(capacity - stickiness, plan.baseline_rate)
  quick = run_predictable(plan, capacity, relief)
  slow = run_predictable(Plan { ..plan, starting_rate: 0 }, capacity, relief)
  expect quick.ending == slow.ending and quick.supported?.rate == slow.supported?.rate
  expect quick.recovery?.rate == slow.recovery?.rate and quick.overload?.rate == slow.overload?.rate
}

fn answers(report: Report) -> (Ending?, Int?, Int?, Int?) {
  (report.ending, report.supported?.rate, report.recovery?.rate, report.overload?.rate)
}

test "a stall on any ramp changes no answer, unless it outlasts the retries" (
  sketch: Sketch,
  lead: Span,
  resolution: Few,
  spare: Span,
) {
  plan = sketch.plan_from(lead, resolution)
  capacity = plan.baseline_rate + spare
  calm = run_predictable(plan, capacity, capacity)
  for at, entry in calm.evidence {
    if entry.trial.purpose is not :ramp or not entry.trial.verdict.is_pass { continue }

    stalled = List.filled_by(plan.repeats.retries, later => at + later)
    expect answers(run_predictable(plan, capacity, capacity, stalled)) == answers(calm)
  }
}

test "a service that's slow to heal recovers, unless it outlasts the way down and the retries" (
  sketch: Sketch,
  lead: Span,
  spare: Span,
) {
  plan = sketch.plan_from(lead, 0)
  capacity = plan.baseline_rate + spare
  prompt = run_predictable(plan, capacity, capacity)
  first = prompt.evidence.find_where(entry => entry.trial.purpose is :recovery) else return
  top = prompt.evidence[first].trial.rate
  patience = (top - plan.baseline_rate).ceil_div(plan.step_down) + plan.repeats.retries
  for delay in 0..=patience + 1 {
    report =
      run_predictable(plan, capacity, capacity, List.filled_by(delay, later => first + later))
    if delay > patience {
      expect report.ending == :not_recovered
    } else {
      expect report.ending == :recovered and report.supported?.rate == prompt.supported?.rate
      expect report.recovery?.rate == max(top - delay * plan.step_down, plan.baseline_rate)
    }
  }
}

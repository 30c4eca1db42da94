// A slow, plain version of the library, written from README.md and NOTES.md. It shares none of the
// library's code, and works from the readings as the host gave them.

import ./course { Ending }
import ./evidence { Finding, Overload, Standing }
import ./fixtures { ms }
import ./plan { Tolerance, TrialRules }
import ./reading { Measurement, Reading }
import ./safeload { Evidence, Report, Request }
import ./scenarios { Scenario }
import ./streak { Decision }
import ./trial { Purpose, Trial }
import ./verdict { Verdict }

const million = 1_000_000

fn measured(reading: Reading, percentile: Int) -> Measurement {
  buckets = reading.latencies
  answered = buckets.sum(bucket => bucket.count)
  covering = buckets.map(bucket => bucket.up_to).filter(bound => {
    covered = buckets.filter(bucket => bucket.up_to <= bound).sum(bucket => bucket.count)
    covered > 0 and covered * million >= answered * percentile
  })

  failed = reading.sent - answered
  Measurement {
    elapsed: reading.elapsed,
    sent: reading.sent,
    failed,
    error_share: if failed == 0 { 0 } else { (failed * million).ceil_div(reading.sent) },
    latency: covering.min(),
  }
}

fn are_alike(tolerance: Tolerance, these: [Measurement], those: [Measurement]) -> Bool {
  these.all(a => those.all(b => {
    same_errors = (a.error_share - b.error_share).abs() <= tolerance.errors
      or (a.failed - b.failed).pow(2) <= 9 * (a.failed + b.failed)
    gap = (a.latency else 0) - (b.latency else 0)
    same_errors and (a.latency is none) == (b.latency is none) and gap.abs() <= tolerance.latency
  }))
}

// A reading with the middle latency of these, and their middle errors.
fn middle_of(readings: [Measurement]) -> Measurement {
  var for_latency = copy readings, for_errors = copy readings
  for _ in 0..readings.size / 2 {
    _ = for_latency.remove(fastest(for_latency))
    _ = for_errors.remove(least_failing(for_errors))
  }

  Measurement {
    ..for_errors[least_failing(for_errors)],
    latency: for_latency[fastest(for_latency)].latency,
  }
}

fn fastest(readings: [Measurement]) -> Int {
  readings.find_min_by(reading => reading.latency else panic("a pass has good answers"))
    else panic("a trial has readings")
}

fn least_failing(readings: [Measurement]) -> Int {
  readings.find_min_by(reading => (reading.error_share, reading.failed))
    else panic("a trial has readings")
}

// How many of the readings are over a limit, once it's moved by `shift` millionths of itself.
fn count_over(rules: TrialRules, shift: Int, readings: [Measurement]) -> Int {
  readings.count(reading => {
    reading.error_share > rules.limits.errors * (million + shift) / million
      or (reading.latency else 0) > rules.limits.latency * (million + shift) / million
  })
}

fn is_short(rules: TrialRules, rate: Int, reading: Measurement) -> Bool {
  owed_thousandths = rate * max(reading.elapsed, rules.window) / ms
  (owed_thousandths - reading.sent * 1000) * million > owed_thousandths * rules.max_shortfall
}

// Whether a trial that would pass with these final readings is too slow to join the passes that the
// `earlier` trials end with.
fn has_crept_up(rules: TrialRules, earlier: [Evidence], final: [Measurement]) -> Bool {
  var first: Trial? = none
  for entry in reverse earlier {
    trial = entry.trial
    if trial.purpose == :baseline or trial.decision != :repeat or not is_pass(trial.verdict) {
      break
    }

    first = trial
  }

  began = first else return false
  then = middle_of(began.readings.last_items(rules.settle_readings)).latency else return false
  now = middle_of(final).latency else return false
  now > then + rules.settle_tolerance.latency
}

// Takes the readings of the trial that comes after the `earlier` ones, and judges them.
fn run_trial(
  scenario: Scenario,
  earlier: [Evidence],
  purpose: Purpose,
  rate: Int,
) -> (List<Measurement>, Verdict) {
  rules = scenario.plan.trial
  var readings = List<Measurement>(), is_settled = false
  while not is_settled and readings.size < rules.max_readings {
    request = Request {
      trial: earlier.size,
      reading: readings.size,
      purpose,
      rate,
      window: rules.window,
    }

    readings.push(measured(scenario.reading(request), rules.limits.percentile))
    last = readings.last_items(rules.settle_readings)
    is_settled =
      last.size == rules.settle_readings and are_alike(rules.settle_tolerance, last, last)
  }

  final = readings.last_items(rules.settle_readings)
  is_warm =
    earlier.last() is some(entry) and entry.trial.rate == rate and is_pass(entry.trial.verdict)
  last_sent = readings.filter(reading => reading.sent > 0).last_items(1)
  verdict: Verdict = if count_over(rules, rules.borderline_margin, final) == final.size {
    :failed
  } else if count_over(rules, 0, if is_warm { readings[..] } else { final }) > 0
      or count_over(rules, 0, last_sent) > 0 {
    :borderline_fail
  } else if readings.any(reading => is_short(rules, rate, reading)) {
    :fell_short
  } else if not is_settled or has_crept_up(rules, earlier, final) {
    :unsettled
  } else if count_over(rules, -rules.borderline_margin, final) > 0 {
    :borderline_pass
  } else {
    :passed
  }

  (readings, verdict)
}

// A whole search, as loops that run one trial after another.
type Model {
  scenario: Scenario,
  evidence: List<Evidence> = [],
  // The middle of the final readings of the first baseline that passed.
  standard: Measurement? = none,
  unsteady_baselines: Int = 0,
  // The rates that have cleared since the last baseline, and those that a baseline has vouched for.
  pending: List<Finding> = [],
  supported: List<Finding> = [],
  // The same for recoveries.
  pending_recovery: Finding? = none,
  recovery: Finding? = none,
  // The bottom and the top, once there has been an overload.
  gap: (Int, Int)? = none,
}

fn model_report(scenario: Scenario) -> Report {
  var model = Model { scenario }
  ending = model.search()
  supported = model.supported.max_by(finding => (finding.rate, finding.last_trial))
  var overload: Overload? = none
  for at, entry in model.evidence {
    trial = entry.trial
    if entry.standing == :counted and trial.decision == :overloaded and trial.purpose != :recovery {
      is_reached = supported is some(finding) and finding.rate >= trial.rate
      overload = if is_reached { none } else { Overload { rate: trial.rate, trial: at } }
    }
  }

  Report {
    ending,
    supported,
    recovery: model.recovery_to_give(),
    overload,
    evidence: model.evidence,
  }
}

fn Model.recovery_to_give(self) -> Finding? {
  recovery = try @recovery
  if @supported.is_empty() { return none }

  var awaited: Purpose? = none
  for entry in @evidence[recovery.last_trial..] {
    trial = entry.trial
    if trial.decision == :overloaded and trial.purpose is :ramp | :climb { return none }
    if trial.decision == :overloaded and trial.purpose != :recovery { awaited = :recovery }
    if trial.decision == :cleared and trial.purpose == awaited {
      awaited = if awaited == :recovery { :baseline } else { none }
    }
  }

  if awaited is none { recovery } else { none }
}

fn Model.search(edit self) -> Ending {
  plan = @scenario.plan
  for rate in plan.step_up..plan.baseline_rate by plan.step_up {
    if @decide(:ramp, rate) != :cleared { return @reason_to_give_up() }
  }

  var steps = List<Int>()
  for rate in plan.baseline_rate..plan.ceiling by plan.step_up { steps.push(rate) }
  steps.push(plan.ceiling)

  first = steps.find_last_where(step => step <= plan.starting_rate) else 0
  var start = first, next = first, outcome: Ending? = none, gap_at_start = @gap
  loop {
    is_last_chance = @evidence.last() is some(last)
      and last.trial.purpose == :recovery
      and last.trial.decision != :cleared
    if not @run_baseline(is_last_chance) and not is_last_chance {
      if @unsteady_baselines > plan.drift.retries { return @reason_to_give_up() }
      next = start
      @gap = gap_at_start
      outcome = none
      continue
    }

    if outcome == :recovered and (@is_gap_wide() or @supported.is_empty()) { outcome = none }
    if outcome is some(ending) { return ending }

    start = next
    gap_at_start = @gap
    if @gap is none {
      is_first = not @evidence.any(entry => entry.standing == :counted)
      (next, outcome) = @run_round(steps, start)
      if not is_first { start = min(start, next) }
      continue
    }

    round_began = @evidence.size
    outcome = @narrow(steps)
    for entry in @evidence[round_began..] {
      if entry.trial.purpose is :ramp | :climb and entry.trial.decision == :overloaded {
        start = steps.find(entry.trial.rate) else panic("those are at steps")
        gap_at_start = none
      }
    }
  }
}

fn Model.is_gap_wide(self) -> Bool {
  resolution = @scenario.plan.resolution
  resolution > 0 and @gap is some((bottom, top)) and top - bottom > resolution
}

// Runs a round of narrowing, or climbs at the bottom of a gap that needs none. Returns how the
// search would end if the gap were narrow enough, and a rate were supported.
fn Model.narrow(edit self, steps: [Int]) -> Ending {
  plan = @scenario.plan
  var rate = plan.baseline_rate, cleared = 0
  while cleared == 0 or (cleared < plan.drift.rates_between_baselines and @is_gap_wide()) {
    (bottom, top) = @gap else panic("a gap is open")
    (aim, target) = if @is_gap_wide() {
      (Purpose.narrow, (bottom + top) / 2)
    } else {
      (Purpose.climb, bottom)
    }

    rate = min(rate + plan.step_up, target)
    purpose: Purpose = if rate < target { :ramp } else { aim }
    match @decide(purpose, rate) {
      :overloaded if rate == plan.baseline_rate => return :no_baseline
      :overloaded => {
        below = steps.filter(step => step < rate).max() else panic("it's above the baseline")
        @gap = (if purpose == :narrow { bottom } else { below }, rate)
        return @recover(below)
      }
      :inconclusive => return if @fell_short() { :generator_limited } else { :never_settled }
      :cleared | :repeat => if purpose != :ramp {
        @gap = (rate, top)
        cleared += 1
      }
    }
  }

  :recovered
}

// Ramps up to the step at `start`, and climbs from there. Returns the step where it stopped, and
// how the search will end if the next baseline is steady.
fn Model.run_round(edit self, steps: [Int], start: Int) -> (Int, Ending?) {
  end = start + @scenario.plan.drift.rates_between_baselines
  for at in min(start, 1)..end {
    match @decide(if at < start { :ramp } else { :climb }, steps[at]) {
      :overloaded if at == 0 => return (at, :no_baseline)
      :overloaded => {
        @gap = (steps[at - 1], steps[at])
        return (at, @recover(steps[at - 1]))
      }
      :inconclusive =>
        return (start, if @fell_short() { :generator_limited } else { :never_settled })
      :cleared | :repeat => if at == steps.size - 1 { return (at, :reached_ceiling) }
    }
  }

  (end, none)
}

fn Model.recover(edit self, step_below: Int) -> Ending {
  plan = @scenario.plan
  var rate = min(step_below, @recovery?.rate else step_below)
  loop {
    match @decide(:recovery, rate) {
      :cleared => return :recovered
      _ if rate > plan.baseline_rate => rate = max(rate - plan.step_down, plan.baseline_rate)
      :overloaded => return :not_recovered
      else => return if @fell_short() { :generator_limited } else { :never_settled }
    }
  }
}

// Runs trials at one rate until it's decided.
fn Model.decide(edit self, purpose: Purpose, rate: Int) -> Decision {
  repeats = @scenario.plan.repeats
  var verdicts = List<Verdict>(), decision = Decision.repeat
  while decision == :repeat {
    (readings, verdict) = run_trial(@scenario, @evidence, purpose, rate)
    verdicts.push(verdict)
    needed = (if purpose == :ramp { 1 } else { repeats.required_passes })
      + if verdicts.all(one => one == :passed) { 0 } else { repeats.extra_passes }

    is_decisive = verdict == :failed
      and (purpose is :climb | :narrow
        or (purpose == :recovery and rate > @scenario.plan.baseline_rate))
    if verdicts.last_items(needed).count(one => is_pass(one)) == needed {
      decision = :cleared
    } else if is_decisive or verdicts.count(one => not is_pass(one)) > repeats.retries {
      decision = if verdicts.any(one => is_breach(one)) { :overloaded } else { :inconclusive }
    }

    @evidence.push(Evidence {
      trial: Trial { purpose, rate, readings, verdict, decision },
      standing: :unchecked,
    })
  }

  if decision == :cleared and purpose != :ramp {
    finding = Finding {
      rate,
      first_trial: @evidence.size - repeats.required_passes,
      last_trial: @evidence.size - 1,
    }

    if purpose == :recovery { @pending_recovery = finding } else { @pending.push(finding) }
  } else if decision == :overloaded and purpose != :recovery {
    @supported.retain(finding => finding.rate < rate)
  }

  decision
}

// Runs one baseline, and settles the standing of the trials since the last. Returns whether it was
// steady.
fn Model.run_baseline(edit self, is_last_chance: Bool) -> Bool {
  plan = @scenario.plan
  rate = plan.baseline_rate
  (readings, verdict) = run_trial(@scenario, @evidence, :baseline, rate)
  final = readings.last_items(plan.trial.settle_readings)
  if is_pass(verdict) and @standard is none { @standard = middle_of(final) }
  is_steady = is_pass(verdict)
    and @standard is some(standard)
    and are_alike(plan.drift.tolerance, [standard], [middle_of(final)])

  if @evidence.find_last_where(entry => entry.trial.purpose == :baseline) is some(previous) {
    for edit entry in @evidence[previous + 1..] {
      entry.standing = if is_steady { :counted } else { :voided }
    }
  }

  if is_steady { @supported.extend(@pending) } else { @unsteady_baselines += 1 }
  if is_steady { @recovery = @pending_recovery else @recovery }
  @pending.clear()
  @pending_recovery = none

  may_retry = not is_last_chance and @unsteady_baselines <= plan.drift.retries
  decision: Decision = if is_steady {
    :cleared
  } else if may_retry {
    :repeat
  } else {
    :inconclusive
  }

  @evidence.push(Evidence {
    trial: Trial { purpose: :baseline, rate, readings, verdict, decision },
    standing: if is_steady { :steady_baseline } else { :unsteady_baseline },
  })

  is_steady
}

fn Model.reason_to_give_up(self) -> Ending {
  if @fell_short() { return :generator_limited }
  if @standard is not none { return :drifted }
  if @evidence.any(entry => is_breach(entry.trial.verdict)) { :no_baseline } else { :never_settled }
}

fn Model.fell_short(self) -> Bool { @evidence.last()?.trial.verdict == :fell_short }

fn is_pass(verdict: Verdict) -> Bool { verdict is :passed | :borderline_pass }

fn is_breach(verdict: Verdict) -> Bool { verdict is :failed | :borderline_fail }

test "each trial of a generated search is judged as the model judges it" (seed: u32) {
  scenario = Scenario.new(seed)
  evidence = scenario.run().evidence
  for at, entry in evidence {
    trial = entry.trial
    expect (trial.readings, trial.verdict)
      == run_trial(scenario, evidence[..at], trial.purpose, trial.rate)
  }
}

test "a generated search gives the model's report, trial for trial" (seed: u32) {
  scenario = Scenario.new(seed)
  expect scenario.run() == model_report(scenario)
}

test "the first 1,000 generated searches match the model, and end in every way" {
  var endings = Set<Ending>(), has_voided_overloaded_ramp = false
  for seed in 0..1000 {
    scenario = Scenario.new(u32(seed))
    report = scenario.run()
    expect report == model_report(scenario)

    endings.add(report.ending else panic("the search has ended"))
    has_voided_overloaded_ramp = has_voided_overloaded_ramp or report.evidence.any(entry => {
      entry.trial.purpose == :ramp
        and entry.trial.decision == :overloaded
        and entry.standing == :voided
    })
  }

  expect endings.size == Ending.all.size and has_voided_overloaded_ramp
}

test "a generated search that narrows gives the model's report" (seed: u32) {
  scenario = Scenario.narrowing(seed)
  expect scenario.run() == model_report(scenario)
}

test "the first 3,000 searches that narrow match the model, and make every decision there" {
  set_time_limit(120s)
  var met = Set<(Purpose, Decision, Standing)>(), endings = Set<Ending?>()
  for seed in 0..3000 {
    scenario = Scenario.narrowing(u32(seed))
    report = scenario.run()
    expect report == model_report(scenario)

    first = report.evidence.find_where(entry => entry.trial.purpose == :narrow) else continue
    endings.add(report.ending)
    for entry in report.evidence[first..] {
      met.add((entry.trial.purpose, entry.trial.decision, entry.standing))
    }
  }

  for purpose in [Purpose.ramp, Purpose.narrow, Purpose.recovery] {
    for decision in Decision.all {
      expect met.has((purpose, decision, :counted)) and met.has((purpose, decision, :voided))
    }
  }

  expect met.has((:climb, :overloaded, :counted))

  // "No baseline" can't follow narrowing. The other two are rare here, and narrowing.tests has
  // them.
  for ending in Ending.all {
    expect endings.has(ending) or ending is :no_baseline | :reached_ceiling | :never_settled
  }
}

test "a generated search with a starting rate gives the model's report" (seed: u32) {
  scenario = Scenario.starting(seed)
  expect scenario.run() == model_report(scenario)
}

test "the first 3,000 searches with a starting rate match the model, and make every decision at a skipped step" {
  set_time_limit(120s)
  var met = Set<(Decision, Standing)>(), endings = Set<Ending?>()
  for seed in 0..3000 {
    scenario = Scenario.starting(u32(seed))
    report = scenario.run()
    expect report == model_report(scenario)

    first_step = scenario.plan.first_step()
    for entry in report.evidence {
      if entry.trial.purpose == :climb and entry.trial.rate < first_step {
        met.add((entry.trial.decision, entry.standing))
        endings.add(report.ending)
      }
    }
  }

  for decision in Decision.all {
    expect met.has((decision, :counted)) and met.has((decision, :voided))
  }

  // To reach the ceiling after that is rare here, and starting.tests has it.
  for ending in Ending.all { expect endings.has(ending) or ending is :reached_ceiling }
}

// Without this, a change to the scenarios could leave the model with nothing hard to check.
test "the scenarios have warm-ups, stalls, hangs, stray errors, rises and lone shortfalls that decide a trial" {
  var met = Set<Text>()
  for seed in 0..300 {
    scenario = Scenario.new(u32(seed))
    rules = scenario.plan.trial
    for at, entry in scenario.run().evidence {
      trial = entry.trial
      final = trial.readings.last_items(rules.settle_readings)
      shares = final.map(reading => reading.error_share).sorted()
      shortfalls = trial.readings.count(reading => is_short(rules, trial.rate, reading))
      met.add(trial.verdict.name)
      if trial.verdict.is_pass and count_over(rules, 0, trial.readings) > 0 { met.add("warm-up") }
      if trial.verdict.is_pass
          and shares[shares.size - 1] - shares[0] > rules.settle_tolerance.errors {
        met.add("stray errors")
      }

      if trial.verdict.is_breach and count_over(rules, 0, final) == 0 {
        if final.any(reading => reading.sent > 0) { met.add("stall") }
        if at == 0 { met.add("hang") }  // The first trial always has a warm-up.
      }

      if trial.verdict is :unsettled and are_alike(rules.settle_tolerance, final, final) {
        met.add("rise")
      }

      if trial.verdict is :fell_short and shortfalls == 1 {
        is_final = final.any(reading => is_short(rules, trial.rate, reading))
        met.add(if is_final { "late shortfall" } else { "early shortfall" })
      }
    }
  }

  for verdict in Verdict.all { expect met.has(verdict.name) }
  for kind in [
    "warm-up", "stall", "hang", "stray errors", "rise", "early shortfall", "late shortfall",
  ] {
    expect met.has(kind)
  }
}

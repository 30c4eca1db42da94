// Generates plans, and services whose readings differ within a trial.

import random { Rng }
import ./fixtures { ms }
import ./harness { run_search }
import ./plan { DriftRules, Limits, Plan, RepeatRules, Tolerance, TrialRules, second, whole }
import ./reading { Bucket, Reading }
import ./safeload { Report, Request }

// A plan and a service. The same request always gets the same reading.
pub data Scenario {
  seed: u32,
  plan: Plan,
  // The service is swamped above this rate.
  capacity: Int,
  // One trial in this many is in any state at all, and one reading in as many has a mishap.
  odds: Int,
}

// How the service and the generator are for a whole trial, unless the generator is blocked partway.
type State =
  | healthy
  | noisy
  | slower
  | at_limit
  | at_margin
  | swamped
  | erroring
  | jittery
  | short
  | silent

// What goes wrong in a single reading.
type Mishap = stray_errors | heavy_tail | just_enough | one_short | ran_long | ended_early

fn pick<T: Copy + Owned>(edit rng: Rng, choices: [T]) -> T { choices[rng.below(choices.size)] }

pub fn Scenario.new(seed: u32) -> Scenario {
  var rng = random.new(seed)
  trial = draw_trial_rules(edit rng)
  baseline_rate = 100 + rng.below(400)
  step_up = 100 + rng.below(200)
  plan = Plan {
    baseline_rate,
    ceiling: baseline_rate + step_up * rng.below(5) + pick(edit rng, [0, 1, 60]),
    step_up,
    step_down: 50 + rng.below(250),
    trial,
    repeats: RepeatRules {
      required_passes: 1 + rng.below(3),
      extra_passes: rng.below(3),
      retries: rng.below(4),
    },
    drift: DriftRules {
      rates_between_baselines: 1 + rng.below(3),
      tolerance: draw_tolerance(edit rng, trial.limits),
      retries: rng.below(4),
    },
  }

  capacity = baseline_rate + rng.below(1000)
  Scenario { seed, plan, capacity, odds: pick(edit rng, [2, 6, 20]) }
}

// The same, with a resolution, and a capacity that's below the ceiling if there's room for that.
pub fn Scenario.narrowing(seed: u32) -> Scenario {
  scenario = Scenario.new(seed)
  plan = scenario.plan
  var rng = random.new(-1 - Int(seed))
  resolution = pick(edit rng, [1, 2, 1 + rng.below(60), plan.step_up - 1, plan.step_up])
  capacity = plan.baseline_rate + rng.below(max(plan.ceiling - plan.baseline_rate, 1))
  Scenario { ..scenario, plan: Plan { ..plan, resolution }, capacity }
}

// Either of those, with a starting rate that's on a step, just off one, or anywhere at all.
pub fn Scenario.starting(seed: u32) -> Scenario {
  var rng = random.new(Int(seed) + (1 << 32))
  scenario = if rng.below(2) == 0 { Scenario.new(seed) } else { Scenario.narrowing(seed) }
  plan = scenario.plan
  headroom = plan.ceiling - plan.baseline_rate
  whole_steps = plan.step_up * rng.below(headroom / plan.step_up + 1)
  lead = pick(edit rng, [whole_steps, max(whole_steps - 1, 0), rng.below(headroom + 1), headroom])
  Scenario { ..scenario, plan: Plan { ..plan, starting_rate: plan.baseline_rate + lead } }
}

fn draw_trial_rules(edit rng: Rng) -> TrialRules {
  limits = Limits {
    percentile: pick(edit rng, [500_000, 990_000, 999_000, whole]),
    latency: pick(edit rng, [40 * ms, 250 * ms]),
    errors: pick(edit rng, [0, 5_000, 20_000, 100_000]),
  }

  settle_readings = 2 + rng.below(3)
  TrialRules {
    limits,
    window: pick(edit rng, [second, 2500 * ms, 30 * second]),
    settle_readings,
    settle_tolerance: draw_tolerance(edit rng, limits),
    max_readings: settle_readings + rng.below(5),
    borderline_margin: pick(edit rng, [0, 50_000, 300_000, whole]),
    max_shortfall: pick(edit rng, [0, 10_000, 200_000]),
  }
}

fn draw_tolerance(edit rng: Rng, limits: Limits) -> Tolerance {
  Tolerance {
    latency: pick(edit rng, [0, limits.latency / 20, limits.latency / 4]),
    errors: pick(edit rng, [0, 1_000, 30_000]),
  }
}

pub fn Scenario.reading(self, request: Request) -> Reading {
  rules = @plan.trial
  var for_trial = random.new(Int(@seed) * 1_000_000 + request.trial * 100)
  var rng = random.new(Int(@seed) * 1_000_000 + request.trial * 100 + request.reading + 1)

  // An outage lasts for six trials, so it can use up a rate's retries and then spoil a baseline.
  var for_outage = random.new(-1 - Int(@seed) * 1_000_000 - request.trial / 6)
  is_out = for_outage.below(4 * @odds) == 0
  usual: State = if is_out or request.rate > @capacity { :swamped } else { :healthy }
  at_first = if for_trial.below(@odds) == 0 { pick(edit for_trial, State.all) } else { usual }
  warm_up = if for_trial.below(@odds) == 0 { 1 + for_trial.below(2) } else { 0 }
  is_blocked = for_trial.below(2 * @odds) == 0 and request.reading > for_trial.below(2)
  state: State = if is_blocked { :silent } else { at_first }
  mishap: Mishap? = if rng.below(@odds) == 0 { pick(edit rng, Mishap.all) } else { none }

  owed = (request.rate * (request.window / ms)).ceil_div(1000)
  enough =
    (request.rate * (request.window / ms) * (whole - rules.max_shortfall)).ceil_div(1000 * whole)
  sent = match (state, mishap) {
    (:silent, _) => 0
    (:short, _) | (_, some(:ended_early)) => owed / 2
    (_, some(:just_enough)) => enough
    (_, some(:one_short)) => enough - 1
    (:noisy, _) => owed * (1 + rng.below(3))
    else => owed + rng.below(3)
  }

  failed = match (state, mishap) {
    (:erroring, _) =>
      pick(edit for_trial, [sent, sent * rules.limits.errors / whole + rng.below(2)])
    (:noisy, _) | (_, some(:stray_errors)) => min(rng.below(14), sent)
    else => 0
  }

  latency = if request.reading < warm_up {
    rules.limits.latency * (3 - request.reading)
  } else {
    latency_in(state, rules, request, edit for_trial)
  }

  // As many answers are slow as the percentile overlooks, or else one more.
  answered = sent - failed
  overlooked = answered - (answered * rules.limits.percentile).ceil_div(whole)
  slow = min(overlooked + if mishap == :heavy_tail { 1 } else { 0 }, answered)
  fast = rng.below(max(answered - slow - 1, 1))
  var latencies: List<Bucket> = [
    Bucket { up_to: ms, count: fast },
    Bucket { up_to: latency, count: answered - slow - fast },
    Bucket { up_to: 5 * second, count: slow },
    Bucket { up_to: 60 * second, count: 0 },
  ]
  rng.shuffle(edit latencies)

  elapsed = match mishap {
    some(:ran_long) => request.window + request.window / 10
    some(:ended_early) => request.window / 2
    else => request.window
  }

  // The failed requests that aren't errors were never heard of again.
  Reading { elapsed, sent, errors: rng.below(failed + 1), latencies }
}

// Each latency that's meant for the edge of a rule is either on it or a nanosecond over.
fn latency_in(state: State, rules: TrialRules, request: Request, edit rng: Rng) -> Int {
  limit = rules.limits.latency
  usual = limit / 4
  nudge = rng.below(2)
  match state {
    :healthy | :erroring | :short | :silent => usual
    :noisy => {
      noise = List.filled_by(rules.max_readings, _ => rng.below(rules.settle_tolerance.latency + 1))
      usual + noise[request.reading]
    }
    :slower => usual + pick(edit rng, [limit / 20, limit / 4]) + nudge
    :at_limit => limit + nudge
    :at_margin =>
      limit + limit * (pick(edit rng, [-1, 1]) * rules.borderline_margin) / whole + nudge
    :swamped => limit * 9
    :jittery => usual + (rules.settle_tolerance.latency + nudge) * (request.reading % 2)
  }
}

// Runs the library's search, to its end.
pub fn Scenario.run(self) -> Report { run_search(@plan, request => @reading(request)) }

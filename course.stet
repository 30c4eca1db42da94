// Chooses the rate and the purpose of each trial.

import ./backing { add_trial, is_backed, is_borne_out, is_pending, round_began_before }
import ./history {
  follows_overload, keeps_to_open_rate, open_overload, open_verdicts, shows_recovery,
}
import ./plan { Count, Plan, Rate }
import ./steps { has_cleared_below, is_backed_below, is_step, step_below, steps_are_evenly_spaced }
import ./streak { Decision, Streak }
import ./trial { Purpose, Trial }
import ./verdict { Verdict }

// Why a search ended.
pub type Ending =
  // The ceiling passed, so the service may be able to carry more.
  | reached_ceiling
  // The service was overloaded, and was healthy again at a lower rate.
  | recovered
  // The service was overloaded, and no rate down to the baseline's then cleared.
  | not_recovered
  // The generator couldn't send the next rate, so the service may be able to carry more.
  | generator_limited
  // The readings at the next rate kept within the limits, but wouldn't settle. That may be the
  // first baseline, or a ramp on the way to it.
  | never_settled
  // The service couldn't carry even the baseline rate. Some trial breached a limit.
  | no_baseline
  // The baseline was unsteady more often than the plan allows.
  | drifted

pub type Course {
  // The trial to run next, unless there's an ending.
  pub readonly rate: Rate,
  pub readonly purpose: Purpose,
  pub readonly ending: Ending? = none,
  // Whether any trial of the whole search has breached a limit.
  pub readonly has_breached: Bool = false,
  streak: Streak = Streak.new(),
  // The round that's under way, or none until a baseline has passed.
  round: Round? = none,
  unsteady_baselines: Count = 0,
}

// The part of the climb since the last steady baseline.
type Round {
  // Where the climb starts again if the next baseline is unsteady.
  start: Rate,
  // The rate that the climb has to clear next.
  frontier: Rate,
  rates_cleared: Count = 0,
  // How the search will end if the next baseline is steady.
  outcome: Ending? = none,
}

fn Round.new(start: Rate) -> Round { Round { start, frontier: start } }

// Whether the rates that the course has in mind are all ones that the plan allows.
pub spec fn Course.fits(self, plan: Plan) -> Bool {
  if @rate > plan.ceiling { return false }
  if @purpose is :baseline and @rate != plan.baseline_rate { return false }

  round = @round else return true
  @rate >= plan.baseline_rate
    and plan.baseline_rate <= round.start <= plan.ceiling
    and plan.baseline_rate <= round.frontier <= plan.ceiling
}

// Whether the course only blames the service, or is on its way to, after a breach of a limit.
pub spec fn Course.is_fair(self) -> Bool {
  if @ending == :no_baseline or @round?.outcome == :no_baseline or @streak.has_breached {
    @has_breached
  } else {
    true
  }
}

// Whether the course remembers the trials at the rate that's in question, and no others.
pub spec fn Course.keeps_count(self, trials: [Trial]) -> Bool {
  keeps_to_open_rate(trials, @purpose, @rate)
    and if @ending is none { @streak.sums_up(open_verdicts(trials)) } else { true }
}

// Whether the course only seeks a recovery after an overload, and closes the round once it has one.
spec fn Course.tracks_recovery(self, plan: Plan, trials: [Trial]) -> Bool {
  if @purpose is :recovery and not follows_overload(plan, trials, @rate) { return false }

  last = trials.last() else return true
  not shows_recovery(last) or @round?.outcome == :recovered
}

// Whether the trials hold the rate that the ending, or the round's outcome, promises.
spec fn Course.has_its_rate(self, plan: Plan, trials: [Trial]) -> Bool {
  if @ending == :reached_ceiling { return is_backed(plan, trials, :climb, plan.ceiling) }
  if @ending == :recovered {
    return any rate: Int { is_backed(plan, trials, :recovery, rate) }
  }

  if @ending is not none { return true }

  round = @round else return true
  if round.outcome == :reached_ceiling { return is_pending(plan, trials, :climb, plan.ceiling) }
  if round.outcome == :recovered {
    return trials.last() is some(last) and is_pending(plan, trials, :recovery, last.rate)
  }

  @purpose is :baseline or round_began_before(plan, trials, trials.size)
}

// Whether every step that the climb has left behind has cleared, and hasn't been ruled out since.
spec fn Course.has_its_steps(self, plan: Plan, trials: [Trial]) -> Bool {
  if @ending == :recovered {
    return trials.size > 0
      and open_overload(trials[..trials.size - 1]) is some(overload)
      and is_backed_below(plan, trials, overload)
  }

  if @ending is not none { return true }

  round = @round else return open_overload(trials) is none
  overload = open_overload(trials)
  is_backed_below(plan, trials, round.start)
    and has_cleared_below(plan, trials, overload else round.frontier)
    and (overload is not none)
      == (@purpose is :recovery
        or round.outcome is some(:recovered | :not_recovered | :no_baseline))
}

// Whether the climb only stops at whole steps, and at the ceiling.
pub spec fn Course.keeps_to_steps(self, plan: Plan) -> Bool {
  round = @round else return true
  (is_step(plan, round.start) or round.start == plan.ceiling)
    and (is_step(plan, round.frontier) or round.frontier == plan.ceiling)
    and (is_step(plan, @rate) or @purpose is :climb | :recovery)
}

// Whether all that the course has concluded is true of the trials.
pub spec fn Course.rests_on(self, plan: Plan, trials: [Trial]) -> Bool {
  opaque
  @tracks_recovery(plan, trials) and @has_its_rate(plan, trials) and @has_its_steps(plan, trials)
}

// Whether `next` could be the record of the trial that the course asks for after these.
pub spec fn Course.leads_to(self, plan: Plan, trials: [Trial], next: Trial) -> Bool {
  @rests_on(plan, trials)
    and next.purpose == @purpose
    and next.rate == @rate
    and is_borne_out(plan, trials, next)
}

// Whether the purpose and the rate suit the stage that the search has reached.
pub spec fn Course.is_on_route(self, plan: Plan) -> Bool {
  round =
    @round else return @purpose is :baseline or (@purpose is :ramp and @rate < plan.baseline_rate)
  match @purpose {
    :baseline => true
    :ramp => round.outcome is none and @rate < round.frontier
    :climb => round.outcome is none and @rate == round.frontier
    :recovery => round.outcome is none
  }
}

// What's left to do, weightiest first. Every trial lowers one part, and raises none before it.
pub spec fn Course.work_left(self, plan: Plan) -> (Int, Int, Int, Int, Int) {
  if @ending is not none { return (0, 0, 0, 0, 0) }

  baselines = 1 + max(plan.drift.retries - @unsteady_baselines, 0)
  (retries, passes) = @streak.work_left(plan.repeats)
  round =
    @round else return (baselines, plan.ceiling + 2, plan.baseline_rate - @rate, retries, passes)

  if round.outcome is not none { return (baselines, 0, 0, 0, 0) }
  if @purpose is :recovery { return (baselines, 1, @rate, retries, passes) }

  ramp = round.frontier - @rate + if @purpose is :baseline { 1 } else { 0 }
  (baselines, plan.ceiling + 2 - round.frontier, ramp, retries, passes)
}

// A trial raises each count by at most one, which is why none of them can overflow.
pub spec fn Course.highest_count(self) -> Int {
  max(@streak.highest_count(), max(@unsteady_baselines, @round?.rates_cleared else 0))
}

pub fn Course.new(plan: Plan) -> Course {
  claim result.fits(plan) and result.rate <= plan.step_up and result.ending is none

  rate = min(plan.baseline_rate, plan.step_up)
  Course { rate, purpose: if rate < plan.baseline_rate { :ramp } else { :baseline } }
}

// Takes the verdict on a baseline, and moves on to the next trial or to an ending.
pub fn Course.after_baseline(edit self, plan: Plan, verdict: Verdict, is_steady: Bool) -> Decision {
  proved require @fits(plan) and @purpose is :baseline
  proved require @is_on_route(plan) and @keeps_to_steps(plan) and @ending is none

  claim @is_on_route(plan) and @work_left(plan) < (old self).work_left(plan)
  claim @highest_count() <= (old self).highest_count() + 1
  claim @keeps_to_steps(plan) and if (old self).is_fair() { @is_fair() }
  claim every trials: List<Trial>, next: Trial {
    if (old self).leads_to(plan, trials, next) and next.decision == result {
      @rests_on(plan, trials + [next])
    }
  } by {
    add_trial(plan, trials, next)
  }

  claim @fits(plan) and @rate <= old @rate + plan.step_up
  claim if @rate > old @rate { is_steady }

  if verdict.is_breach { @has_breached = true }

  if is_steady {
    if @round?.outcome is some(ending) {
      @ending = ending
    } else {
      @climb(plan, Round.new(@round?.frontier else plan.baseline_rate))
    }

    return :cleared
  }

  // To try again would be to overload a service that has just shown it doesn't come back.
  if @round?.outcome == :not_recovered {
    @ending = :not_recovered
    return :inconclusive
  }

  @unsteady_baselines += 1
  if @unsteady_baselines > plan.drift.retries {
    @ending = ending_without_baseline(verdict, @round is not none, @has_breached)
    return :inconclusive
  }

  @round = @round.map(round => Round.new(round.start))
  :repeat
}

table ending_without_baseline(verdict: Verdict, has_had_one: Bool, has_breached: Bool) -> Ending {
  :fell_short | _     | _     => :generator_limited
  _           | true  | _     => :drifted
  _           | false | true  => :no_baseline
  _           | false | false => :never_settled
}

// Takes the verdict on any other trial, and moves on to the next trial or to an ending.
pub fn Course.after_trial(edit self, plan: Plan, verdict: Verdict) -> Decision {
  proved require @fits(plan) and @purpose is not :baseline
  proved require @is_on_route(plan) and @keeps_to_steps(plan) and @ending is none

  claim @is_on_route(plan) and @work_left(plan) < (old self).work_left(plan)
  claim @highest_count() <= (old self).highest_count() + 1
  claim @keeps_to_steps(plan) and if (old self).is_fair() { @is_fair() }
  claim every trials: List<Trial>, next: Trial {
    if (old self).leads_to(plan, trials, next) and next.decision == result {
      @rests_on(plan, trials + [next])
    }
  } by {
    add_trial(plan, trials, next)
  }

  claim @fits(plan) and @rate <= old @rate + plan.step_up
  claim if @rate > old @rate { verdict.is_pass }
  claim if result is not :repeat and @ending is none { @streak.sums_up([]) }
  claim every earlier: List<Verdict> {
    if (old @streak).sums_up(earlier) {
      if result is :repeat { @streak.sums_up(earlier + [verdict]) }
    }
  }

  proof steps_are_evenly_spaced(plan, @rate)
  if verdict.is_breach { @has_breached = true }

  // A ramp's rate isn't in question, so one clear pass is enough to go on.
  needed = if @purpose is :ramp { 1 } else { plan.repeats.required_passes }
  decision = @streak.add(plan.repeats, needed, verdict)
  if decision is :repeat { return decision }

  if @round is some(round) {
    @continue_round(plan, round, decision, verdict)
  } else if decision is :cleared {
    @head_for(plan, plan.baseline_rate, :baseline)
  } else {
    @ending = ending_without_baseline(verdict, false, @has_breached)
  }

  decision
}

fn Course.continue_round(
  edit self,
  plan: Plan,
  round: Round,
  decision: Decision,
  verdict: Verdict,
) {
  if @purpose is :recovery {
    @continue_recovery(plan, round, decision)
  } else if decision is :cleared {
    @go_higher(plan, round)
  } else if decision is :overloaded {
    // A ramp can overload a rate that had cleared, and then that rate has to clear again.
    @begin_recovery(plan, Round { ..round, start: min(round.start, @rate) })
  } else {
    outcome: Ending = if verdict is :fell_short { :generator_limited } else { :never_settled }
    @close(plan, Round { ..round, outcome })
  }
}

// Steps back to the rate that the climb came from, since no higher one is known to be supported.
fn Course.begin_recovery(edit self, plan: Plan, round: Round) {
  if @rate <= plan.baseline_rate {
    @close(plan, Round { ..round, outcome: :no_baseline })
    return
  }

  // The last step, to the ceiling, may have been less than a whole one.
  last_step = (@rate - plan.baseline_rate - 1) % plan.step_up + 1
  @round = round
  @head_for(plan, @rate - last_step, :recovery)
}

fn Course.continue_recovery(edit self, plan: Plan, round: Round, decision: Decision) {
  if decision is :cleared {
    @close(plan, Round { ..round, outcome: :recovered })
  } else if @rate <= plan.baseline_rate {
    @close(plan, Round { ..round, outcome: :not_recovered })
  } else {
    @head_for(plan, max(@rate - plan.step_down, plan.baseline_rate), :recovery)
  }
}

fn Course.go_higher(edit self, plan: Plan, round: Round) {
  if @purpose is :ramp {
    @climb(plan, round)
  } else if @rate == plan.ceiling {
    @close(plan, Round { ..round, outcome: :reached_ceiling })
  } else {
    frontier = step_toward(plan, @rate, plan.ceiling)
    higher = Round { ..round, frontier, rates_cleared: round.rates_cleared + 1 }
    if higher.rates_cleared < plan.drift.rates_between_baselines {
      @climb(plan, higher)
    } else {
      @close(plan, higher)
    }
  }
}

fn Course.climb(edit self, plan: Plan, round: Round) {
  @round = round
  @head_for(plan, round.frontier, :climb)
}

// Runs the baseline that says whether the round's trials count.
fn Course.close(edit self, plan: Plan, round: Round) {
  @round = round
  @head_for(plan, plan.baseline_rate, :baseline)
}

// Every change of rate goes through here. If the target is more than a step up, a ramp comes first.
fn Course.head_for(edit self, plan: Plan, target: Rate, purpose: Purpose) {
  @rate = step_toward(plan, @rate, target)
  @purpose = if @rate < target { :ramp } else { purpose }
  @streak = Streak.new()
}

fn step_toward(plan: Plan, from: Rate, target: Rate) -> Rate {
  if target - from > plan.step_up { from + plan.step_up } else { target }
}

// Chooses the rate and the purpose of each trial.

part proofs/course

import ./evidence { shows_recovery }
import ./goal { Gap, Goal }
import ./plan { Count, Plan, Rate }
import ./streak { Decision, Streak }
import ./trial { Purpose, Trial }
import ./verdict { Verdict }
import ./proofs/backing { add_trial }
import ./proofs/floors { add_to_floors }
import ./proofs/overloads { add_to_overloads }
import ./proofs/recoveries { add_to_healing, add_to_recoveries }
import ./proofs/steps { step_below, steps_are_evenly_spaced }

// Why a search ended.
pub type Ending =
  // The ceiling passed, so the service may be able to carry more.
  | reached_ceiling
  // The service was overloaded, and was healthy again at a lower rate. Any narrowing is finished.
  | recovered
  // The service was overloaded, and no rate on the way down then cleared. The last of them, the
  // baseline's, was overloaded too.
  | not_recovered
  // The generator couldn't send the next rate, so the service may be able to carry more. Or, after
  // an overload, no rate on the way down cleared, and it couldn't send the baseline's.
  | generator_limited
  // The readings at the next rate kept within the limits, but wouldn't settle, or their latency
  // kept rising from one trial to the next. That rate may be the first baseline's, or a ramp's on
  // the way to it. After an overload, it's the baseline rate, once no other on the way down has
  // cleared.
  | never_settled
  // The service couldn't carry even the baseline rate. Some trial breached a limit.
  | no_baseline
  // The baseline was unsteady more often than the plan allows.
  | drifted

pub type Course {
  // The trial to run next, unless there's an ending.
  pub readonly rate: Rate,
  pub readonly purpose: Purpose,
  pub readonly ending: Ending? = none,
  // Whether any trial of the whole search has breached a limit.
  pub readonly has_breached: Bool = false,
  streak: Streak = Streak.new(),
  // The round that's under way, or none until a baseline has passed.
  round: Round? = none,
  unsteady_baselines: Count = 0,
  // No recovery starts above this. It's the rate of the last one that cleared and counted, if any.
  recovery_limit: Rate,
}

// The part of the search since the last baseline. It's void if the next one is unsteady.
type Round {
  // What the way up was working on when the round began, and what it's working on now.
  start: Goal,
  frontier: Goal,
  // The lowest step at which this round or an earlier one began. The climb has skipped those below.
  lowest_step: Rate,
  // Whether it's the first round, or a rerun of it.
  is_first: Bool = false,
  rates_cleared: Count = 0,
  // The purpose and the rate of the trial that declared an overload on the way up, if one did.
  overload: (Purpose, Rate)? = none,
  // The rate at which the service then recovered, if it did.
  recovery: Rate? = none,
  // How the search will end if the next baseline is steady.
  outcome: Ending? = none,
  // Whether it will end that way even if the baseline isn't steady.
  is_last: Bool = false,
}

fn Round.first(plan: Plan) -> Round {
  step = plan.first_step()
  Round { start: :step(step), frontier: :step(step), lowest_step: step, is_first: true }
}

// The round to run after a steady baseline. A rerun that was waiting for one hasn't moved yet, so
// it stays as it is.
fn Round.next(self) -> Round {
  is_first = @is_first and @frontier == @start
  Round { start: @frontier, frontier: @frontier, lowest_step: @lowest_step, is_first }
}

// The round that takes this one's place, if it's void. It starts where this one did, unless an
// overload may have ruled out a rate or a recovery from an earlier round. Then the ordinary climb
// resumes at the overloaded step, which has to clear again.
fn Round.rerun(self) -> Round {
  start: Goal = match @overload {
    // A ramp goes through steps that were already behind the climb. But nothing has cleared before
    // the first round, so that keeps its step.
    some((:ramp, rate)) if not @is_first => :step(rate)
    // A round that began with a gap only climbs at its bottom, which it had skipped.
    some((:climb, rate)) if @start is :gap(_) => :step(rate)
    else => @start
  }

  lowest_step = if start is :step(rate) { min(rate, @lowest_step) } else { @lowest_step }
  Round { start, frontier: start, lowest_step, is_first: @is_first }
}

pub fn Course.new(plan: Plan) -> Course {
  claim result.is_sound(plan) and result.rate <= plan.step_up and result.ending is none

  rate = min(plan.baseline_rate, plan.step_up)
  purpose: Purpose = if rate < plan.baseline_rate { :ramp } else { :baseline }
  Course { rate, purpose, recovery_limit: plan.ceiling }
}

// Takes the verdict on a trial, and moves on to the next trial or to an ending.
pub fn Course.steer(edit self, plan: Plan, verdict: Verdict, is_steady_baseline: Bool) -> Decision {
  spec was_baseline = old @purpose is :baseline

  proved require @is_sound(plan) and @ending is none

  claim @is_sound(plan) and @rate <= old @rate + plan.step_up
  claim if @rate > old @rate {
    if was_baseline { is_steady_baseline } else { verdict.is_pass }
  }

  claim @work_left(plan).is_less_than((old self).work_left(plan))
  claim @highest_count() <= (old self).highest_count() + 1

  // A steady baseline after a recovery ends a search that neither narrows nor skips steps.
  claim every trials: List<Trial> {
    if (old self).rests_on(plan, trials)
        and trials.last() is some(last)
        and shows_recovery(last)
        and was_baseline
        and is_steady_baseline {
      @ending == :recovered or plan.resolution > 0 or plan.starting_rate > 0
    }
  }

  // What the course has concluded stays true of the trials, once this one has joined them.
  claim every trials: List<Trial>, next: Trial {
    if (old self).leads_to(plan, trials, next) and next.decision == result {
      @rests_on(plan, trials + [next])
    }
  } by {
    add_trial(plan, trials, next)
    add_to_overloads(plan, trials, next)
    add_to_recoveries(plan, trials, next)
    add_to_healing(plan, trials, next)
    add_to_floors(plan, trials, next)
  }

  // The streak holds the verdicts on the rate that's in question.
  claim if not was_baseline and result is not :repeat and @ending is none { @streak.sums_up([]) }
  claim every earlier: List<Verdict> {
    if not was_baseline and (old @streak).sums_up(earlier) and result is :repeat {
      @streak.sums_up(earlier + [verdict])
    }
  }

  proof steps_are_evenly_spaced(plan, @rate)
  proof steps_are_evenly_spaced(plan, step_below(plan, @rate))
  if verdict.is_breach { @has_breached = true }

  if @purpose is :baseline {
    @after_baseline(plan, verdict, is_steady_baseline)
  } else {
    @after_other_trial(plan, verdict)
  }
}

fn Course.after_baseline(edit self, plan: Plan, verdict: Verdict, is_steady: Bool) -> Decision {
  if is_steady {
    if @round?.recovery is some(rate) { @recovery_limit = rate }
    @ending = @round?.outcome
    next = if @round is some(round) { round.next() } else { Round.first(plan) }
    if @ending is none { @head_for_frontier(plan, next) } else { @round = next }
    return :cleared
  }

  // To try again would be to overload a service that wasn't seen to come back.
  if @round is some(round) and round.is_last {
    @ending = round.outcome
    return :inconclusive
  }

  @unsteady_baselines += 1
  if @unsteady_baselines > plan.drift.retries {
    @ending = why_no_steady_baseline(verdict, @round is not none, @has_breached)
    return :inconclusive
  }

  @round = @round.map(round => round.rerun())
  :repeat
}

// How a search ends if it gives up on getting a steady baseline, whether or not it has had one.
table why_no_steady_baseline(verdict: Verdict, has_had_one: Bool, has_breached: Bool) -> Ending {
  :fell_short | _     | _     => :generator_limited
  _           | true  | _     => :drifted
  _           | false | true  => :no_baseline
  _           | false | false => :never_settled
}

fn Course.after_other_trial(edit self, plan: Plan, verdict: Verdict) -> Decision {
  // A ramp's rate isn't in question, so one clear pass is enough to go on.
  needed = if @purpose is :ramp { 1 } else { plan.repeats.required_passes }

  // One clear failure may be a stall or a queue that's still draining. That's too little for a ramp
  // to withdraw supported rates, or for the last recovery to give up on the service.
  retries_failure = @purpose is :ramp or (@purpose is :recovery and @rate == plan.baseline_rate)
  decision = @streak.add(plan.repeats, needed, retries_failure, verdict)
  if decision is :repeat { return decision }

  if @round is some(round) {
    @follow_decision(plan, round, decision, verdict)
  } else if decision is :cleared {
    @head_for(plan, plan.baseline_rate, :baseline)
  } else {
    @ending = why_no_steady_baseline(verdict, false, @has_breached)
  }

  decision
}

// Moves on from a rate that has been decided, within a round.
fn Course.follow_decision(
  edit self,
  plan: Plan,
  round: Round,
  decision: Decision,
  verdict: Verdict,
) {
  match (@purpose, decision) {
    (:recovery, :cleared) => @accept_recovery(plan, round)
    (:recovery, _) if @rate > plan.baseline_rate => @step_down(plan)
    (:recovery, :overloaded) => @give_up_on_recovery(plan, round, :not_recovered)
    (:recovery, _) => @give_up_on_recovery(plan, round, inconclusive_ending(verdict))
    (:ramp, :cleared) => @head_for_frontier(plan, round)
    (_, :cleared) => @raise_frontier(plan, round)
    (_, :overloaded) if @rate > plan.baseline_rate => @begin_recovery(plan, round)
    (_, :overloaded) => @give_up_at_baseline_rate(plan, round)
    else => @close_round(plan, Round { ..round, outcome: inconclusive_ending(verdict) })
  }
}

// Why nothing is known about a rate, given the verdict on its last trial.
fn inconclusive_ending(verdict: Verdict) -> Ending {
  if verdict is :fell_short { :generator_limited } else { :never_settled }
}

// Sets the next goal after a climb or a narrow trial has cleared, and heads for it unless a
// baseline is due.
fn Course.raise_frontier(edit self, plan: Plan, round: Round) {
  frontier: Goal = match round.frontier {
    :gap(gap) => :gap(Gap { bottom: @rate, top: gap.top })
    :step(_) if @rate < plan.ceiling => :step(step_toward(plan, @rate, plan.ceiling))
    :step(_) => return @close_round(plan, Round { ..round, outcome: :reached_ceiling })
  }

  higher = Round { ..round, frontier, rates_cleared: round.rates_cleared + 1 }
  if frontier.is_met(plan) {
    @close_round(plan, Round { ..higher, outcome: :recovered })
  } else if higher.rates_cleared < plan.drift.rates_between_baselines {
    @head_for_frontier(plan, higher)
  } else {
    @close_round(plan, higher)
  }
}

// Makes the overload the top of a gap. Then steps back to the climb's step below it, or further if
// the service has already needed that.
fn Course.begin_recovery(edit self, plan: Plan, round: Round) {
  require @rate > plan.baseline_rate

  // The last step, to the ceiling, may have been less than a whole one.
  last_step = (@rate - plan.baseline_rate - 1) % plan.step_up + 1
  step = @rate - last_step
  gap = if @purpose is :narrow and round.frontier is :gap(wider) {
    Gap { ..wider, top: @rate }
  } else {
    Gap { bottom: step, top: @rate, is_bottom_skipped: @rate <= round.lowest_step }
  }

  @round = Round { ..round, frontier: :gap(gap), overload: (@purpose, @rate) }
  @head_for(plan, min(step, @recovery_limit), :recovery)
}

// An overload at the baseline rate leaves no lower rate to recover at.
fn Course.give_up_at_baseline_rate(edit self, plan: Plan, round: Round) {
  overload = (@purpose, @rate)
  @close_round(plan, Round { ..round, frontier: :step(@rate), overload, outcome: :no_baseline })
}

fn Course.step_down(edit self, plan: Plan) {
  @head_for(plan, max(@rate - plan.step_down, plan.baseline_rate), :recovery)
}

fn Course.accept_recovery(edit self, plan: Plan, round: Round) {
  outcome: Ending? = if round.frontier.is_met(plan) { :recovered } else { none }
  @close_round(plan, Round { ..round, recovery: @rate, outcome })
}

fn Course.give_up_on_recovery(edit self, plan: Plan, round: Round, outcome: Ending) {
  @close_round(plan, Round { ..round, outcome, is_last: true })
}

// Runs the climb or the narrow trial that the round's frontier calls for, or a ramp toward it.
fn Course.head_for_frontier(edit self, plan: Plan, round: Round) {
  @round = round
  @head_for(plan, round.frontier.rate(plan), round.frontier.purpose(plan))
}

// Runs the baseline that says whether the round's trials count.
fn Course.close_round(edit self, plan: Plan, round: Round) {
  @round = round
  @head_for(plan, plan.baseline_rate, :baseline)
}

// Every change of rate goes through here. If the target is more than a step up, a ramp comes first.
fn Course.head_for(edit self, plan: Plan, target: Rate, purpose: Purpose) {
  @rate = step_toward(plan, @rate, target)
  @purpose = if @rate < target { :ramp } else { purpose }
  @streak = Streak.new()
}

fn step_toward(plan: Plan, from: Rate, target: Rate) -> Rate {
  if target - from > plan.step_up { from + plan.step_up } else { target }
}

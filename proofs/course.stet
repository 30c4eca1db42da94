// What stays true of a course from one trial to the next.

part of course

import ../evidence { is_healed }
import ../streak { passes_in_a_row }
import ./backing {
  ends_with_passes, is_backed, is_borne_out, is_pending, is_supported, round_began_before,
  supports_from,
}
import ./floors { is_counted_floor, is_pending_floor, supports_nothing, top_below_floor }
import ./history { follows_overload, keeps_to_open_rate, open_overload, open_verdicts }
import ./overloads { is_pending_top, is_round_clean, is_top }
import ./recoveries {
  ends_with_recovery, has_cleared_recovery, has_standing_recovery, is_backed_at,
  is_within_recoveries, recoveries_rest_on, still_stands,
}
import ./steps { has_cleared_between, is_backed_between, is_step, is_whole_step }
import ./work { Work }

// Where the round would start again if it were void. All that's known to count is about this goal.
spec fn Round.restart(self) -> Goal { @rerun().start }

// All that holds of a course after these trials.
pub spec fn Course.is_true_of(self, plan: Plan, trials: [Trial]) -> Bool {
  @is_sound(plan)
    and @has_breached == (any trial in trials { trial.verdict.is_breach })
    and @keeps_count(trials)
    and @highest_count() <= trials.size
    and ends_with_passes(trials, @purpose, @rate, passes_in_a_row(open_verdicts(trials)))
    and @rests_on(plan, trials)
}

// All that holds of a course by itself, whatever the trials were.
pub spec fn Course.is_sound(self, plan: Plan) -> Bool {
  @fits(plan)
    and @is_on_route(plan)
    and @keeps_to_goal(plan)
    and @is_fair()
    and @knows_its_lowest_step(plan)
}

// Whether the rates that the course has in mind are all ones that the plan allows.
spec fn Course.fits(self, plan: Plan) -> Bool {
  if @rate > plan.ceiling or @recovery_limit < plan.baseline_rate { return false }
  if @purpose is :baseline and @rate != plan.baseline_rate { return false }

  round = @round else return true
  @rate >= plan.baseline_rate and round.restart().fits(plan) and round.frontier.fits(plan)
}

// Whether the purpose and the rate suit the stage that the search has reached.
spec fn Course.is_on_route(self, plan: Plan) -> Bool {
  round =
    @round else return @purpose is :baseline or (@purpose is :ramp and @rate < plan.baseline_rate)
  if round.is_last
      and round.outcome is not some(:not_recovered | :generator_limited | :never_settled) {
    return false
  }

  if @purpose is :baseline { return true }
  if @ending is not none or round.outcome is not none or round.recovery is not none { return false }

  if @purpose is not :recovery and round.overload is not none { return false }

  match @purpose {
    :ramp => round.restart() == round.frontier
      and is_whole_step(plan, @rate)
      and plan.baseline_rate < @rate < round.frontier.rate(plan)
    :recovery =>
      round.frontier is :gap(gap) and @rate <= min(step_below(plan, gap.top), @recovery_limit)
    else => @purpose == round.frontier.purpose(plan) and @rate == round.frontier.rate(plan)
  }
}

// Whether the round has only moved on from where it began, and narrows for as long as it should.
spec fn Course.keeps_to_goal(self, plan: Plan) -> Bool {
  round = @round else return @ending != :recovered and @ending != :reached_ceiling
  has_moved_on = match (round.restart(), round.frontier) {
    (:step(rate), frontier) => rate <= frontier.top() or (round.is_first and frontier is :gap(_))
    (:gap(wider), :gap(gap)) => wider.bottom <= gap.bottom
      and gap.top <= wider.top
      and (wider.is_bottom_skipped or not gap.is_bottom_skipped)
    (:gap(_), :step(_)) => false
  }

  if not has_moved_on { return false }
  if round.overload is some((_, rate)) and rate != round.frontier.top() { return false }
  if round.restart() is :gap(gap)
      and not gap.is_wide(plan)
      and (@purpose is :recovery or round.is_last) {
    return false
  }

  if @ending == :recovered { return round.restart().is_met(plan) }
  if @ending is not none { return true }
  if round.restart().is_met(plan) { return false }
  if round.recovery is some(rate)
      and (round.is_last or not plan.baseline_rate <= rate <= @recovery_limit) {
    return false
  }

  if round.frontier is :step(_) {
    return round.outcome != :recovered and round.recovery is none and not round.is_last
  }

  if @purpose is :recovery or round.is_last { return true }

  (round.restart() is :gap(_) or round.recovery is not none)
    and (round.outcome == :recovered) == round.frontier.is_met(plan)
    and round.outcome is not some(:no_baseline | :reached_ceiling)
}

// Whether the course only goes below its first step after a breach of a limit, and knows which
// steps it has skipped.
spec fn Course.knows_its_lowest_step(self, plan: Plan) -> Bool {
  round = @round else return true
  if not is_step(plan, round.lowest_step) or round.lowest_step > plan.first_step() { return false }
  if @ending is not none { return true }

  is_undisturbed = round.overload is none and round.frontier is :step(_)
  (@has_breached or (round.lowest_step == plan.first_step() and is_undisturbed))
    and (not round.is_first or round.start == :step(round.lowest_step))
    and round.knows_skipped(round.start)
    and if round.outcome == :no_baseline {
      round.frontier == :step(plan.baseline_rate)
    } else {
      round.knows_skipped(round.frontier) and (is_undisturbed or round.frontier is :gap(_))
    }
}

spec fn Round.knows_skipped(self, goal: Goal) -> Bool {
  match goal {
    :step(rate) => rate >= @lowest_step
    :gap(gap) => not gap.is_bottom_skipped or gap.top <= @lowest_step
  }
}

// Whether the course only blames the service, or is on its way to, after a breach of a limit.
spec fn Course.is_fair(self) -> Bool {
  if @ending == :no_baseline or @round?.outcome == :no_baseline or @streak.has_breached {
    @has_breached
  } else {
    true
  }
}

// What's left to do, but for the readings. Every trial leaves less.
pub spec fn Course.work_left(self, plan: Plan) -> Work {
  if @ending is not none { return Work {} }

  baselines = 1 + max(plan.drift.retries - @unsteady_baselines, 0)
  (retries, passes) = @streak.work_left(plan.repeats)
  work = Work { baselines, retries, passes }
  round = @round
    else return Work { ..work, top: plan.ceiling + 2, distance: plan.baseline_rate - @rate }
  if round.outcome is not none { return Work { baselines } }

  (top, room) = match round.frontier {
    :step(rate) => (plan.ceiling + 1, plan.ceiling - rate)
    :gap(gap) => (gap.top, gap.top - gap.bottom + if gap.is_bottom_skipped { 1 } else { 0 })
  }

  if @purpose is :recovery { return Work { ..work, top, room: room + 1, distance: @rate } }

  distance = round.frontier.rate(plan) - @rate + if @purpose is :baseline { 1 } else { 0 }
  Work { ..work, top, room, distance }
}

// A trial raises each count by at most one, which is why none of them can overflow.
pub spec fn Course.highest_count(self) -> Int {
  max(@streak.highest_count(), max(@unsteady_baselines, @round?.rates_cleared else 0))
}

// Whether the course remembers the trials at the rate that's in question, and no others.
pub spec fn Course.keeps_count(self, trials: [Trial]) -> Bool {
  keeps_to_open_rate(trials, @purpose, @rate)
    and if @ending is none { @streak.sums_up(open_verdicts(trials)) } else { true }
}

// Whether all that the course has concluded is true of the trials.
pub spec fn Course.rests_on(self, plan: Plan, trials: [Trial]) -> Bool {
  opaque
  @tracks_recovery(plan, trials)
    and @has_its_rate(plan, trials)
    and @has_its_steps(plan, trials)
    and @has_its_floor(plan, trials)
    and @has_its_overload(plan, trials)
    and @has_its_gap(plan, trials)
    and @has_its_recoveries(plan, trials)
    and @waits_to_heal(plan, trials)
}

// Whether `next` could be the record of the trial that the course asks for after these.
pub spec fn Course.leads_to(self, plan: Plan, trials: [Trial], next: Trial) -> Bool {
  @rests_on(plan, trials)
    and next.purpose == @purpose
    and next.rate == @rate
    and is_borne_out(plan, trials, next)
}

// Whether the course only seeks a recovery after an overload, and closes the round once it has one.
spec fn Course.tracks_recovery(self, plan: Plan, trials: [Trial]) -> Bool {
  if @purpose is :recovery and not follows_overload(plan, trials, @rate) { return false }

  if trials.last() is some(last)
      and shows_recovery(last)
      and (@ending is not none or @round?.recovery is none) {
    return false
  }

  if @ending is not none { return true }

  round = @round else return open_overload(trials) is none
  has_overloaded = @purpose is :recovery
    or round.is_last
    or round.recovery is not none
    or round.outcome == :no_baseline
  if not has_overloaded {
    return open_overload(trials) is none and (round.frontier is :step(_) or is_round_clean(trials))
  }

  if open_overload(trials) != round.frontier.top() { return false }

  rate = round.recovery else return true
  ends_with_recovery(plan, trials, rate, step_below(plan, round.frontier.top()))
}

// Whether the trials hold the rate that the ending, or the round's outcome, promises.
spec fn Course.has_its_rate(self, plan: Plan, trials: [Trial]) -> Bool {
  if @ending == :reached_ceiling { return is_backed(plan, trials, :climb, plan.ceiling) }
  if @ending is not none { return true }

  round = @round else return true
  if round.outcome == :reached_ceiling { return is_pending(plan, trials, :climb, plan.ceiling) }

  @purpose is :baseline or round_began_before(plan, trials, trials.size)
}

// Whether the course only gives up on the service once it was overloaded at the bottom of the way
// down.
spec fn Course.has_its_overload(self, plan: Plan, trials: [Trial]) -> Bool {
  if @ending != :not_recovered and @round?.outcome != :not_recovered { return true }

  any trial in trials {
    trial.purpose is :recovery
      and trial.rate == plan.baseline_rate
      and trial.decision is :overloaded
  }
}

// Whether every step that the climb has left behind, and didn't skip, has cleared, and hasn't been
// ruled out since.
spec fn Course.has_its_steps(self, plan: Plan, trials: [Trial]) -> Bool {
  round = @round else return true
  is_backed_between(plan, trials, round.lowest_step, round.restart().top())
    and (@ending is not none
      or has_cleared_between(plan, trials, round.lowest_step, round.frontier.top()))
}

// Whether nothing has cleared below the lowest step, other than within a gap.
spec fn Course.has_its_floor(self, plan: Plan, trials: [Trial]) -> Bool {
  round = @round else return is_counted_floor(plan, trials, plan.first_step())
    and is_pending_floor(trials, plan.first_step())
  is_counted_floor(plan, trials, round.floor(plan, round.restart()))
    and is_pending_floor(trials, round.floor(plan, round.frontier))
}

spec fn Round.floor(self, plan: Plan, goal: Goal) -> Int {
  match goal {
    :step(rate) => min(@lowest_step, rate)
    :gap(gap) if gap.is_bottom_skipped => gap.top
    :gap(gap) => min(@lowest_step, step_below(plan, gap.top))
  }
}

// Whether the bottom of a gap has cleared or was skipped, and its top is the latest overload. That
// counts already for the gap that the round began with.
spec fn Course.has_its_gap(self, plan: Plan, trials: [Trial]) -> Bool {
  round = @round else return true
  if round.restart() is :gap(gap) and not round.is_proved_gap(plan, trials, gap) { return false }
  if @ending is not none { return true }

  :gap(gap) = round.frontier else return true
  has_top = if open_overload(trials) is none {
    gap.top == round.restart().top()
  } else {
    is_pending_top(plan, trials, gap.top)
  }

  has_top
    and (round.has_bottom(plan, trials, gap)
      or is_pending(plan, trials, :narrow, gap.bottom)
      or is_pending(plan, trials, :climb, gap.bottom))
}

spec fn Round.is_proved_gap(self, plan: Plan, trials: [Trial], gap: Gap) -> Bool {
  @has_bottom(plan, trials, gap) and is_top(plan, trials, gap.top)
}

spec fn Round.has_bottom(self, plan: Plan, trials: [Trial], gap: Gap) -> Bool {
  gap.is_bottom_skipped
    or @lowest_step <= gap.bottom == step_below(plan, gap.top)
    or is_supported(plan, trials, gap.bottom)
}

// Whether a recovery stands for as long as a gap is being narrowed, and was below that gap.
spec fn Course.has_its_recoveries(self, plan: Plan, trials: [Trial]) -> Bool {
  if not is_within_recoveries(trials, @recovery_limit) { return false }

  some(:gap(gap)) = @round?.restart() else return not has_standing_recovery(trials)
  if has_standing_recovery(trials) {
    recoveries_rest_on(plan, trials, step_below(plan, gap.top))
      and (plan.resolution > 0 or gap.is_bottom_skipped or @ending == :recovered)
  } else {
    @ending is some(ending) and ending is not :recovered
  }
}

// Whether the course only narrows, or ends as recovered, once the service has come back.
spec fn Course.waits_to_heal(self, plan: Plan, trials: [Trial]) -> Bool {
  if @ending is some(ending) { return ending is not :recovered or is_healed(plan, trials) }

  round = @round else return true
  if round.frontier is :step(_) or round.is_last or @purpose is :recovery { return true }
  if @purpose is :baseline { has_cleared_recovery(trials) } else { is_healed(plan, trials) }
}

// What a search can conclude from its course.
pub proof fn Course.shows(self, plan: Plan, trials: [Trial]) {
  require @is_sound(plan), @rests_on(plan, trials)

  claim every at in 0..trials.size {
    if still_stands(trials, at) {
      is_backed_at(plan, trials, at)
        and open_overload(trials[..at]) is some(overload)
        and trials[at].rate <= step_below(plan, overload)
        and (supports_from(plan, trials, step_below(plan, overload))
          or (@ending != :recovered and plan.starting_rate > 0 and supports_nothing(plan, trials)))
    }
  }

  claim if has_standing_recovery(trials) and plan.resolution == 0 and @ending != :recovered {
    supports_nothing(plan, trials)
  }

  claim @has_its_overload(plan, trials)
  claim if @ending == :recovered { has_standing_recovery(trials) and is_healed(plan, trials) }
  claim if @ending == :recovered and plan.resolution > 0 {
    any gap: Gap {
      gap.top - gap.bottom <= plan.resolution
        and is_top(plan, trials, gap.top)
        and is_supported(plan, trials, gap.bottom)
    }
  }

  // If a gap's bottom was skipped, the overload at its top has left no rate supported.
  if @round?.restart() is some(:gap(gap)) { top_below_floor(plan, trials, gap.top, gap.top) }
}

// What stays true of a course from one trial to the next.

part of course

// All that holds of a course by itself, whatever the trials were.
pub spec fn Course.is_sound(self, plan: Plan) -> Bool {
  @fits(plan) and @is_on_route(plan) and @keeps_to_steps(plan) and @is_fair()
}

// Whether the rates that the course has in mind are all ones that the plan allows.
spec fn Course.fits(self, plan: Plan) -> Bool {
  if @rate > plan.ceiling { return false }
  if @purpose is :baseline and @rate != plan.baseline_rate { return false }

  round = @round else return true
  @rate >= plan.baseline_rate
    and plan.baseline_rate <= round.start.rate() <= plan.ceiling
    and plan.baseline_rate <= round.frontier.rate() <= plan.ceiling
}

// Whether the purpose and the rate suit the stage that the search has reached.
spec fn Course.is_on_route(self, plan: Plan) -> Bool {
  round =
    @round else return @purpose is :baseline or (@purpose is :ramp and @rate < plan.baseline_rate)
  if round.is_last
      and round.outcome is not some(:not_recovered | :generator_limited | :never_settled) {
    return false
  }

  match @purpose {
    :baseline => true
    :ramp => round.outcome is none and @rate < round.frontier.rate()
    :climb | :narrow => round.outcome is none and @rate == round.frontier.rate()
    :recovery => round.outcome is none
  }
}

// Whether the climb only stops at whole steps, and at the ceiling.
spec fn Course.keeps_to_steps(self, plan: Plan) -> Bool {
  round = @round else return true
  (is_step(plan, round.start.rate()) or round.start.rate() == plan.ceiling)
    and (is_step(plan, round.frontier.rate()) or round.frontier.rate() == plan.ceiling)
    and (is_step(plan, @rate) or @purpose is :climb | :narrow | :recovery)
}

// Whether the course only blames the service, or is on its way to, after a breach of a limit.
spec fn Course.is_fair(self) -> Bool {
  if @ending == :no_baseline or @round?.outcome == :no_baseline or @streak.has_breached {
    @has_breached
  } else {
    true
  }
}

// What's left to do, weightiest first. Every trial lowers one part, and raises none before it.
pub spec fn Course.work_left(self, plan: Plan) -> (Int, Int, Int, Int, Int) {
  if @ending is not none { return (0, 0, 0, 0, 0) }

  baselines = 1 + max(plan.drift.retries - @unsteady_baselines, 0)
  (retries, passes) = @streak.work_left(plan.repeats)
  round =
    @round else return (baselines, plan.ceiling + 2, plan.baseline_rate - @rate, retries, passes)

  if round.outcome is not none { return (baselines, 0, 0, 0, 0) }
  if @purpose is :recovery { return (baselines, 1, @rate, retries, passes) }

  ramp = round.frontier.rate() - @rate + if @purpose is :baseline { 1 } else { 0 }
  (baselines, plan.ceiling + 2 - round.frontier.rate(), ramp, retries, passes)
}

// A trial raises each count by at most one, which is why none of them can overflow.
pub spec fn Course.highest_count(self) -> Int {
  max(@streak.highest_count(), max(@unsteady_baselines, @round?.rates_cleared else 0))
}

// Whether the course remembers the trials at the rate that's in question, and no others.
pub spec fn Course.keeps_count(self, trials: [Trial]) -> Bool {
  keeps_to_open_rate(trials, @purpose, @rate)
    and if @ending is none { @streak.sums_up(open_verdicts(trials)) } else { true }
}

// Whether all that the course has concluded is true of the trials.
pub spec fn Course.rests_on(self, plan: Plan, trials: [Trial]) -> Bool {
  opaque
  @tracks_recovery(plan, trials)
    and @has_its_rate(plan, trials)
    and @has_its_steps(plan, trials)
    and @has_its_overload(plan, trials)
}

// Whether `next` could be the record of the trial that the course asks for after these.
pub spec fn Course.leads_to(self, plan: Plan, trials: [Trial], next: Trial) -> Bool {
  @rests_on(plan, trials)
    and next.purpose == @purpose
    and next.rate == @rate
    and is_borne_out(plan, trials, next)
}

// Whether the course only seeks a recovery after an overload, and closes the round once it has one.
spec fn Course.tracks_recovery(self, plan: Plan, trials: [Trial]) -> Bool {
  if @purpose is :recovery and not follows_overload(plan, trials, @rate) { return false }

  last = trials.last() else return true
  not shows_recovery(last) or @round?.outcome == :recovered
}

// Whether the trials hold the rate that the ending, or the round's outcome, promises.
spec fn Course.has_its_rate(self, plan: Plan, trials: [Trial]) -> Bool {
  if @ending == :reached_ceiling { return is_backed(plan, trials, :climb, plan.ceiling) }
  if @ending == :recovered {
    return any rate: Int { is_backed(plan, trials, :recovery, rate) }
  }

  if @ending is not none { return true }

  round = @round else return true
  if round.outcome == :reached_ceiling { return is_pending(plan, trials, :climb, plan.ceiling) }
  if round.outcome == :recovered {
    return trials.last() is some(last) and is_pending(plan, trials, :recovery, last.rate)
  }

  @purpose is :baseline or round_began_before(plan, trials, trials.size)
}

// Whether the course only gives up on the service once it was overloaded at the bottom of the way
// down.
spec fn Course.has_its_overload(self, plan: Plan, trials: [Trial]) -> Bool {
  if @ending != :not_recovered and @round?.outcome != :not_recovered { return true }

  any trial in trials {
    trial.purpose is :recovery
      and trial.rate == plan.baseline_rate
      and trial.decision is :overloaded
  }
}

// Whether every step that the climb has left behind has cleared, and hasn't been ruled out since.
spec fn Course.has_its_steps(self, plan: Plan, trials: [Trial]) -> Bool {
  if @ending == :recovered {
    return trials.size > 0
      and open_overload(trials[..trials.size - 1]) is some(overload)
      and is_backed_below(plan, trials, overload)
  }

  if @ending is not none { return true }

  round = @round else return open_overload(trials) is none
  overload = open_overload(trials)
  is_backed_below(plan, trials, round.start.rate())
    and has_cleared_below(plan, trials, overload else round.frontier.rate())
    and (overload is not none)
      == (@purpose is :recovery
        or round.is_last
        or round.outcome is some(:recovered | :no_baseline))
}

// Chooses the rate and the purpose of each trial.

import ./plan { Plan, Rate }
import ./streak { Decision, Streak }
import ./trial { Purpose }
import ./verdict { Verdict }

// Why a search ended.
pub type Ending =
  // The ceiling passed, so the service may be able to carry more.
  | reached_ceiling
  | overloaded
  // The generator couldn't send the next rate, so the service may be able to carry more.
  | generator_limited
  // The readings at the next rate kept within the limits, but wouldn't settle.
  | never_settled

pub type Course {
  // The trial to run next, unless there's an ending.
  pub readonly rate: Rate,
  pub readonly purpose: Purpose,
  pub readonly ending: Ending? = none,
  streak: Streak = Streak.new(),
  // The rate that the climb has to clear next.
  frontier: Rate,
}

pub fn Course.new(plan: Plan) -> Course {
  rate = min(plan.baseline_rate, plan.step_up)
  purpose: Purpose = if rate < plan.baseline_rate { :ramp } else { :climb }
  Course { rate, purpose, frontier: plan.baseline_rate }
}

// Takes the verdict on the current trial, and moves on to the next trial or to an ending.
pub fn Course.advance(edit self, plan: Plan, verdict: Verdict) -> Decision {
  // A ramp's rate is never recommended, so one clear pass is enough to go on.
  needed = if @purpose is :ramp { 1 } else { plan.repeats.required_passes }
  decision = @streak.add(plan.repeats, needed, verdict)

  match decision {
    :repeat => {}
    :cleared => @go_higher(plan)
    :overloaded => @ending = :overloaded
    :inconclusive => @ending = if verdict is :fell_short {
      :generator_limited
    } else {
      :never_settled
    }
  }

  decision
}

fn Course.go_higher(edit self, plan: Plan) {
  if @purpose is :climb {
    if @rate == plan.ceiling {
      @ending = :reached_ceiling
      return
    }

    @frontier = step_toward(plan, @rate, plan.ceiling)
  }

  @head_for(plan, @frontier, :climb)
}

// Every change of rate goes through here. If the target is more than a step up, a ramp comes first.
fn Course.head_for(edit self, plan: Plan, target: Rate, purpose: Purpose) {
  @rate = step_toward(plan, @rate, target)
  @purpose = if @rate < target { :ramp } else { purpose }
  @streak = Streak.new()
}

fn step_toward(plan: Plan, from: Rate, target: Rate) -> Rate {
  if target - from > plan.step_up { from + plan.step_up } else { target }
}

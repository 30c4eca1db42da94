// What a search is working on, on the way up.

import ./plan { Plan, Rate }
import ./trial { Purpose }
import ./proofs/steps { is_step, step_below }

pub type Goal =
  // To clear this step of the climb.
  | step(Rate)
  // To halve this gap until it's narrow enough, and then to clear its bottom if that was skipped.
  | gap(Gap)

// The service was overloaded at the top. It carried the bottom, unless the climb skipped that step.
pub data Gap { bottom: Rate, top: Rate, is_bottom_skipped: Bool = false } where bottom < top

pub fn Gap.is_wide(self, plan: Plan) -> Bool {
  plan.resolution > 0 and @top - @bottom > plan.resolution
}

// The rate to try.
pub fn Goal.rate(self, plan: Plan) -> Rate {
  match self {
    :step(rate) => rate
    :gap(gap) if gap.is_wide(plan) => gap.bottom + (gap.top - gap.bottom) / 2
    :gap(gap) => gap.bottom
  }
}

pub fn Goal.purpose(self, plan: Plan) -> Purpose {
  if self is :gap(gap) and gap.is_wide(plan) { :narrow } else { :climb }
}

// Whether this is a gap that needs no more narrowing, and whose bottom has cleared.
pub fn Goal.is_met(self, plan: Plan) -> Bool {
  :gap(gap) = self else return false
  not gap.is_wide(plan) and not gap.is_bottom_skipped
}

// The goal is only worked on once every step below this has cleared or been skipped.
pub spec fn Goal.top(self) -> Int {
  match self {
    :step(rate) => rate
    :gap(gap) => gap.top
  }
}

// Whether a climb only stops at whole steps and at the ceiling, and a gap lies within one step.
pub spec fn Goal.fits(self, plan: Plan) -> Bool {
  plan.baseline_rate <= @top() <= plan.ceiling and match self {
    :step(rate) => is_step(plan, rate)
    :gap(gap) => plan.baseline_rate <= step_below(plan, gap.top) <= gap.bottom
      and (not gap.is_bottom_skipped or gap.bottom == step_below(plan, gap.top))
  }
}

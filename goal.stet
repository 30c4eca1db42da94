// What a search is working on, on the way up.

import ./plan { Plan, Rate }
import ./steps { is_step, step_below }
import ./trial { Purpose }

pub type Goal =
  // To clear this step of the climb.
  | step(Rate)
  // To halve this gap.
  | gap(Gap)

// The service carried the bottom, and was overloaded at the top.
pub data Gap { bottom: Rate, top: Rate } where bottom < top

// The rate to try.
pub fn Goal.rate(self) -> Rate {
  match self {
    :step(rate) => rate
    :gap(gap) => gap.bottom + (gap.top - gap.bottom) / 2
  }
}

pub fn Goal.purpose(self) -> Purpose {
  match self {
    :step(_) => :climb
    :gap(_) => :narrow
  }
}

// Whether this is a gap that needs no more narrowing.
pub fn Goal.is_met(self, plan: Plan) -> Bool {
  :gap(gap) = self else return false
  plan.resolution == 0 or gap.top - gap.bottom <= plan.resolution
}

// Every step of the climb below this has to have cleared, before the goal is worked on.
pub spec fn Goal.top(self) -> Int {
  match self {
    :step(rate) => rate
    :gap(gap) => gap.top
  }
}

// Whether a climb only stops at whole steps and at the ceiling, and a gap lies within one step.
pub spec fn Goal.fits(self, plan: Plan) -> Bool {
  plan.baseline_rate <= @top() <= plan.ceiling and match self {
    :step(rate) => is_step(plan, rate) or rate == plan.ceiling
    :gap(gap) => plan.baseline_rate <= step_below(plan, gap.top) <= gap.bottom
  }
}

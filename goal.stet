// What a search is working on, on the way up.

import ./plan { Plan, Rate }
import ./trial { Purpose }

pub type Goal =
  // To clear this step of the climb.
  | step(Rate)
  // To halve this gap.
  | gap(Gap)

// The service carried the bottom, and was overloaded at the top.
pub data Gap { bottom: Rate, top: Rate } where bottom < top

// The rate to try.
pub fn Goal.rate(self) -> Rate {
  match self {
    :step(rate) => rate
    :gap(gap) => gap.bottom + (gap.top - gap.bottom) / 2
  }
}

pub fn Goal.purpose(self) -> Purpose {
  match self {
    :step(_) => :climb
    :gap(_) => :narrow
  }
}

// Whether this is a gap that needs no more narrowing.
pub fn Goal.is_met(self, plan: Plan) -> Bool {
  :gap(gap) = self else return false
  plan.resolution == 0 or gap.top - gap.bottom <= plan.resolution
}

// Measures what a search has left to do, to show that it ends.

// Every reading lowers one of these, and raises none before it. A part is zero once it no longer
// matters.
pub spec data Work {
  // The unsteady baselines that it would take to end the search.
  baselines: Int = 0,
  // The rate that the search has to stay below. An overload lowers it.
  top: Int = 0,
  // The room that's left below the top. A rate that clears leaves less.
  room: Int = 0,
  // How far the load still has to ramp up, or may step down in a recovery.
  distance: Int = 0,
  // The retries that the rate in question has left, and then the passes that it may need.
  retries: Int = 0,
  passes: Int = 0,
  // The readings that the trial under way may still take.
  readings: Int = 0,
}

pub spec fn Work.is_less_than(self, other: Work) -> Bool { @in_order() < other.in_order() }

spec fn Work.in_order(self) -> (Int, Int, Int, Int, Int, Int, Int) {
  (@baselines, @top, @room, @distance, @retries, @passes, @readings)
}

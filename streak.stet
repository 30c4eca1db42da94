// Decides whether a rate needs another trial.

part proofs/streak

import ./plan { Count, RepeatRules }
import ./verdict { Verdict }

// What the search made of a rate, after a trial at it.
pub type Decision =
  // It needs another trial.
  | repeat
  // It has passed often enough. For a baseline, it was steady.
  | cleared
  // The service can't carry it.
  | overloaded
  // Its retries ran out without a breach of the limits, so nothing is known about it. For a
  // baseline, it was unsteady and won't be run again, whether or not it breached a limit.
  | inconclusive

// How the trials at the current rate have gone.
pub type Streak {
  passes: Count = 0,
  setbacks: Count = 0,
  is_in_doubt: Bool = false,
  pub readonly has_breached: Bool = false,
}

pub fn Streak.new() -> Streak { Streak {} }

// Adds a trial's verdict. `needed` is how many clear passes in a row would clear the rate. A clear
// failure is an overload at once, unless the rate `retries_failure` as it does any other setback.
pub fn Streak.add(
  edit self,
  rules: RepeatRules,
  needed: Count,
  retries_failure: Bool,
  verdict: Verdict,
) -> Decision {
  claim every earlier: List<Verdict> {
    if (old self).sums_up(earlier) {
      result == due_decision(rules, needed, retries_failure, earlier, verdict)
        and if result is :repeat { @sums_up(earlier + [verdict]) }
    }
  }

  if verdict is not :passed { @is_in_doubt = true }

  match verdict {
    :passed | :borderline_pass => {
      @passes += 1
      extra = if @is_in_doubt { rules.extra_passes } else { 0 }
      if @passes - needed >= extra { :cleared } else { :repeat }
    }
    :failed if not retries_failure => :overloaded
    :failed | :borderline_fail | :fell_short | :unsettled => {
      if verdict.is_breach { @has_breached = true }
      @passes = 0
      @setbacks += 1
      if @setbacks <= rules.retries { return :repeat }
      if @has_breached { :overloaded } else { :inconclusive }
    }
  }
}

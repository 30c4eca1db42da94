// Decides whether a rate needs another trial.

import ./plan { Count, RepeatRules }
import ./verdict { Verdict }

// What the search made of a rate, after a trial at it.
pub type Decision =
  // It needs another trial.
  | repeat
  // It has passed often enough. For a baseline, it was steady.
  | cleared
  // The service can't carry it.
  | overloaded
  // Its retries ran out without a breach of the limits, so nothing is known about it.
  | inconclusive

// How the trials at the current rate have gone.
pub type Streak {
  passes: Count = 0,
  setbacks: Count = 0,
  is_in_doubt: Bool = false,
  pub readonly has_breached: Bool = false,
}

// What has to be made of a rate after the `latest` verdict on it, given the `earlier` ones.
pub spec fn due_decision(
  rules: RepeatRules,
  needed: Int,
  retries_failure: Bool,
  earlier: [Verdict],
  latest: Verdict,
) -> Decision {
  verdicts = earlier + [latest]
  if latest is :failed and not retries_failure { return :overloaded }
  if latest.is_pass {
    extra = if verdicts.all(verdict => verdict is :passed) { 0 } else { rules.extra_passes }
    return if passes_in_a_row(verdicts) >= needed + extra { :cleared } else { :repeat }
  }

  if verdicts.count(verdict => not verdict.is_pass) <= rules.retries { return :repeat }
  if verdicts.any(verdict => verdict.is_breach) { :overloaded } else { :inconclusive }
}

// How many passes the verdicts end with.
pub spec fn passes_in_a_row(verdicts: [Verdict]) -> Int {
  last = verdicts.last() else return 0
  if last.is_pass { passes_in_a_row(verdicts[..verdicts.size - 1]) + 1 } else { 0 }
}

pub spec fn Streak.sums_up(self, verdicts: [Verdict]) -> Bool {
  @passes == passes_in_a_row(verdicts)
    and @setbacks == verdicts.count(verdict => not verdict.is_pass)
    and @is_in_doubt == not verdicts.all(verdict => verdict is :passed)
    and @has_breached == verdicts.any(verdict => verdict.is_breach)
}

// The retries that are left, and then the passes. Each trial that's repeated uses up one or the
// other.
pub spec fn Streak.work_left(self, rules: RepeatRules) -> (Int, Int) {
  (max(rules.retries - @setbacks, 0), max(rules.required_passes + rules.extra_passes - @passes, 0))
}

pub spec fn Streak.highest_count(self) -> Int { max(@passes, @setbacks) }

pub fn Streak.new() -> Streak { Streak {} }

// Adds a trial's verdict. `needed` is how many clear passes in a row would clear the rate. A clear
// failure is an overload at once, unless the rate `retries_failure` as it does any other setback.
pub fn Streak.add(
  edit self,
  rules: RepeatRules,
  needed: Count,
  retries_failure: Bool,
  verdict: Verdict,
) -> Decision {
  claim every earlier: List<Verdict> {
    if (old self).sums_up(earlier) {
      result == due_decision(rules, needed, retries_failure, earlier, verdict)
        and if result is :repeat { @sums_up(earlier + [verdict]) }
    }
  }

  if verdict is not :passed { @is_in_doubt = true }

  match verdict {
    :passed | :borderline_pass => {
      @passes += 1
      extra = if @is_in_doubt { rules.extra_passes } else { 0 }
      if @passes - needed >= extra { :cleared } else { :repeat }
    }
    :failed if not retries_failure => :overloaded
    :failed | :borderline_fail | :fell_short | :unsettled => {
      if verdict.is_breach { @has_breached = true }
      @passes = 0
      @setbacks += 1
      if @setbacks <= rules.retries { return :repeat }
      if @has_breached { :overloaded } else { :inconclusive }
    }
  }
}

// Terms for claims about the verdicts on one rate, and the decision that they call for.

part of streak

// What has to be made of a rate after the `latest` verdict on it, given the `earlier` ones.
pub spec fn due_decision(
  rules: RepeatRules,
  needed: Int,
  retries_failure: Bool,
  earlier: [Verdict],
  latest: Verdict,
) -> Decision {
  verdicts = earlier + [latest]
  if latest is :failed and not retries_failure { return :overloaded }
  if latest.is_pass {
    extra = if verdicts.all(verdict => verdict is :passed) { 0 } else { rules.extra_passes }
    return if passes_in_a_row(verdicts) >= needed + extra { :cleared } else { :repeat }
  }

  if verdicts.count(verdict => not verdict.is_pass) <= rules.retries { return :repeat }
  if verdicts.any(verdict => verdict.is_breach) { :overloaded } else { :inconclusive }
}

// How many passes the verdicts end with.
pub spec fn passes_in_a_row(verdicts: [Verdict]) -> Int {
  last = verdicts.last() else return 0
  if last.is_pass { passes_in_a_row(verdicts[..verdicts.size - 1]) + 1 } else { 0 }
}

pub spec fn Streak.sums_up(self, verdicts: [Verdict]) -> Bool {
  @passes == passes_in_a_row(verdicts)
    and @setbacks == verdicts.count(verdict => not verdict.is_pass)
    and @is_in_doubt == not verdicts.all(verdict => verdict is :passed)
    and @has_breached == verdicts.any(verdict => verdict.is_breach)
}

// The retries that are left, and then the passes. Each trial that's repeated uses up one or the
// other.
pub spec fn Streak.work_left(self, rules: RepeatRules) -> (Int, Int) {
  (max(rules.retries - @setbacks, 0), max(rules.required_passes + rules.extra_passes - @passes, 0))
}

pub spec fn Streak.highest_count(self) -> Int { max(@passes, @setbacks) }

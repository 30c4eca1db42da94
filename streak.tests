const repeats = RepeatRules { required_passes: 2, extra_passes: 1, retries: 2 }

// Returns the decision after the last verdict, and expects each one before it to ask for a repeat.
fn decision_after(verdicts: [Verdict], retries_failure: Bool = false) -> Decision {
  var streak = Streak.new(), decision = Decision.repeat
  for verdict in verdicts {
    expect decision == :repeat
    decision = streak.add(repeats, repeats.required_passes, retries_failure, verdict)
  }

  decision
}

test "clear passes clear a rate" { expect decision_after([:passed, :passed]) == :cleared }

test "a borderline pass is repeated" {
  expect decision_after([:passed, :borderline_pass, :borderline_pass]) == :cleared
}

test "a setback starts the row of passes again, and calls for the extra passes" {
  setback = each(Verdict.borderline_fail, Verdict.fell_short, Verdict.unsettled)
  expect decision_after([:passed, setback, :passed, :passed, :passed]) == :cleared
}

test "a clear failure is an overload at once, unless the rate retries failures" {
  expect decision_after([:passed, :failed]) == :overloaded
}

test "a clear failure that's tried again counts as a setback and as a breach" {
  expect decision_after([:passed, :failed, :passed, :passed, :passed], retries_failure: true)
    == :cleared
  expect decision_after([:borderline_fail, :failed, :failed], retries_failure: true) == :overloaded
  expect decision_after([:failed, :fell_short, :unsettled], retries_failure: true) == :overloaded
}

test "passes between a rate's setbacks don't earn it more retries" {
  expect decision_after([:borderline_fail, :passed, :borderline_fail, :passed, :borderline_fail])
    == :overloaded
}

test "when the retries run out, the service is only blamed if it breached a limit" {
  expect decision_after([:fell_short, :unsettled, :fell_short]) == :inconclusive
  expect decision_after([:borderline_fail, :unsettled, :fell_short]) == :overloaded
}

// Turns the host's numbers into a Plan. A host that built a Plan itself would only be told that
// some number of some type was out of range, and not which setting to change.

import ./plan {
  DriftRules, Limits, Plan, RepeatRules, Tolerance, TrialRules, lowest_percentile, whole,
}

// A Plan's fields before they're checked. plan.stet says what each one means, and in what unit.
pub data Settings {
  baseline_rate: Int,
  ceiling: Int,
  step_up: Int,
  step_down: Int,
  resolution: Int,
  starting_rate: Int,
  percentile: Int,
  latency_limit: Int,
  error_limit: Int,
  window: Int,
  settle_readings: Int,
  settle_latency: Int,
  settle_errors: Int,
  max_readings: Int,
  borderline_margin: Int,
  max_shortfall: Int,
  required_passes: Int,
  extra_passes: Int,
  trial_retries: Int,
  rates_between_baselines: Int,
  drift_latency: Int,
  drift_errors: Int,
  drift_retries: Int,
}

pub data InvalidPlan { reason: Text }

// The settings that a plan holds, read back from it.
pub spec fn settings_of(plan: Plan) -> Settings {
  Settings {
    baseline_rate: plan.baseline_rate,
    ceiling: plan.ceiling,
    step_up: plan.step_up,
    step_down: plan.step_down,
    resolution: plan.resolution,
    starting_rate: plan.starting_rate,
    percentile: plan.trial.limits.percentile,
    latency_limit: plan.trial.limits.latency,
    error_limit: plan.trial.limits.errors,
    window: plan.trial.window,
    settle_readings: plan.trial.settle_readings,
    settle_latency: plan.trial.settle_tolerance.latency,
    settle_errors: plan.trial.settle_tolerance.errors,
    max_readings: plan.trial.max_readings,
    borderline_margin: plan.trial.borderline_margin,
    max_shortfall: plan.trial.max_shortfall,
    required_passes: plan.repeats.required_passes,
    extra_passes: plan.repeats.extra_passes,
    trial_retries: plan.repeats.retries,
    rates_between_baselines: plan.drift.rates_between_baselines,
    drift_latency: plan.drift.tolerance.latency,
    drift_errors: plan.drift.tolerance.errors,
    drift_retries: plan.drift.retries,
  }
}

pub fn Settings.plan(self) -> Plan fails InvalidPlan {
  // Every setting reaches its place unchanged. One that's added later has to join `settings_of`.
  claim if succeeds { settings_of(result) == self }

  // Settings are only refused if no plan could hold them.
  claim every plan: Plan {
    if settings_of(plan) == self { succeeds }
  }

  claim never panics

  insist(@baseline_rate >= 1, "the baseline rate must be at least 1")
  insist(@baseline_rate <= @ceiling, "the baseline rate can't be above the ceiling")
  insist(@step_up >= 1, "the step up must be at least 1")
  insist(@step_down >= 1, "the step down must be at least 1")
  insist(@resolution >= 0, "the resolution can't be negative")
  insist(
    @starting_rate == 0 or @baseline_rate <= @starting_rate <= @ceiling,
    "the starting rate must be zero, or from the baseline rate to the ceiling",
  )

  Plan {
    baseline_rate: @baseline_rate,
    ceiling: @ceiling,
    step_up: @step_up,
    step_down: @step_down,
    resolution: @resolution,
    starting_rate: @starting_rate,
    trial: @trial_rules(),
    repeats: @repeat_rules(),
    drift: @drift_rules(),
  }
}

fn Settings.limits(self) -> Limits {
  insist(lowest_percentile <= @percentile <= whole, "the percentile must be from 1% to 100%")
  insist(@latency_limit > 0, "the latency limit must be above zero")
  insist(0 <= @error_limit < whole, "the error limit must be at least 0% and below 100%")
  Limits { percentile: @percentile, latency: @latency_limit, errors: @error_limit }
}

fn Settings.trial_rules(self) -> TrialRules {
  insist(@window > 0, "the window must be above zero")
  insist(@settle_readings >= 2, "it takes at least two readings to see that they have settled")
  insist(@max_readings >= @settle_readings, "a trial must be allowed enough readings to settle")
  insist(0 <= @borderline_margin <= whole, "the borderline margin must be from 0% to 100%")
  insist(0 <= @max_shortfall < whole, "the permitted shortfall must be at least 0% and below 100%")
  TrialRules {
    limits: @limits(),
    window: @window,
    settle_readings: @settle_readings,
    settle_tolerance: tolerance("settle", @settle_latency, @settle_errors),
    max_readings: @max_readings,
    borderline_margin: @borderline_margin,
    max_shortfall: @max_shortfall,
  }
}

fn Settings.repeat_rules(self) -> RepeatRules {
  insist(@required_passes >= 1, "at least one pass must be required")
  insist(@extra_passes >= 0, "the extra passes can't be negative")
  insist(@trial_retries >= 0, "a rate's retries can't be negative")
  RepeatRules {
    required_passes: @required_passes,
    extra_passes: @extra_passes,
    retries: @trial_retries,
  }
}

fn Settings.drift_rules(self) -> DriftRules {
  insist(@rates_between_baselines >= 1, "at least one rate must be tried between baselines")
  insist(@drift_retries >= 0, "the baseline's retries can't be negative")
  DriftRules {
    rates_between_baselines: @rates_between_baselines,
    tolerance: tolerance("drift", @drift_latency, @drift_errors),
    retries: @drift_retries,
  }
}

fn tolerance(name: Str, latency: Int, errors: Int) -> Tolerance {
  insist(latency >= 0, "the {name} tolerance for latency can't be negative")
  insist(0 <= errors <= whole, "the {name} tolerance for errors must be from 0% to 100%")
  Tolerance { latency, errors }
}

fn insist(holds: Bool, reason: Str) {
  claim succeeds == holds

  if not holds { fail InvalidPlan { reason } }
}

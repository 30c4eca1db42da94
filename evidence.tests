import ./fixtures { ms, small_plan }
import ./plan { RepeatRules, second }
import ./reading { Measurement }
import ./streak { Decision }
import ./verdict { Verdict }

const lone_pass_plan = Plan {
  ..small_plan,
  repeats: RepeatRules { ..small_plan.repeats, required_passes: 1 },
}

fn decided(purpose: Purpose, rate: Rate, decision: Decision) -> Trial {
  has_passed = decision is :cleared
  latency = if has_passed { 20 * ms } else { 900 * ms }
  reading = Measurement {
    elapsed: 10 * second,
    sent: 10 * rate,
    failed: 0,
    error_share: 0,
    latency,
  }

  verdict: Verdict = if has_passed { :passed } else { :failed }
  Trial { purpose, rate, readings: [reading, reading], verdict, decision }
}

fn recovery(rate: Rate) -> Trial { decided(:recovery, rate, :cleared) }

const steady = decided(:baseline, 100, :cleared)
const unsteady = decided(:baseline, 100, :repeat)
const overload = decided(:narrow, 350, :overloaded)

// The recovery rate, after a recovery at 300 that counts and then these trials.
fn recovery_after(later: [Trial]) -> Int? {
  recovery_rate(
    lone_pass_plan,
    [steady, decided(:climb, 400, :overloaded), recovery(300), steady] + later,
  )?.rate
}

test "the recovery rate is that of the last recovery that cleared and counts" {
  expect recovery_after([]) == 300
  expect recovery_after([unsteady]) == 300
  expect recovery_after([overload, recovery(200), steady]) == 200
  expect recovery_after([overload, recovery(200), unsteady, steady]) == 300
}

test "there is no recovery rate until an overload is followed by a recovery and a steady baseline" {
  expect recovery_after([overload]) is none
  expect recovery_after([overload, recovery(300)]) is none
  expect recovery_after([overload, recovery(300), unsteady]) is none
  expect recovery_after([overload, decided(:recovery, 100, :overloaded), steady]) is none
  expect recovery_after([overload, steady, recovery(300)]) is none
}

test "an overloaded ramp or climb withdraws the recovery rate, until another recovery counts" {
  step = decided(each(Purpose.ramp, Purpose.climb), 400, :overloaded)
  expect recovery_after([step, recovery(300), unsteady, steady]) is none
  expect recovery_after([step, recovery(300), steady]) == 300
}

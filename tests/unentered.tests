// Stages that no run can enter, such as the fallback of a task that never fails.
import waiting { Fraction, Wait, exponential, retry, task, with_fallbacks }

fn two_hours() -> Wait { waiting.step(Fraction(7_200), Fraction(75)) }

test "a fast fallback that's never needed doesn't hold up a task's deadline or its median" {
  set_time_limit(60s)
  fallback = task(exponential(Fraction(1_000)), Fraction(0))
  made = with_fallbacks([task(two_hours(), Fraction(0)), fallback])
  expect made.stage_count() == 9_217
  expect made.chance_by(:success, 7_200.0).to_fixed(6) == "0.501385"
  expect made.duration().percentile(50.0).to_fixed(2) == "7199.74"
}

test "nor does a fast pause that's never taken hold up a wait's deadline" {
  set_time_limit(60s)
  wait = retry(two_hours(), Fraction(0), pause: exponential(Fraction(1_000)))
  expect wait.stage_count() == 9_217
  expect wait.chance_by(7_200.0).to_fixed(6) == "0.501385"
}

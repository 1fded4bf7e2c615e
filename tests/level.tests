// Percentiles on a stretch where the curve is level, or nearly so. A narrow step that's retried has
// one between each attempt and the next.
import waiting { BeyondFloats, Fraction, Wait, retry }

import ./model { agree }

fn retried(spread: Int, failure: Fraction) -> Wait {
  retry(waiting.step(Fraction(100), Fraction(spread)), failure)
}

fn expect_right_or_refused(wait: Wait, percent: F64, expected: F64) {
  found = wait.percentile(percent) catch BeyondFloats(_) { return }
  expect agree(found, expected, 6)
}

test "a percentile on a level stretch is right or refused" {
  set_time_limit(120s)
  expect_right_or_refused(retried(2, Fraction(1, 20)), 95.0, 147.3141)
  expect_right_or_refused(retried(2, Fraction(1, 20)), 99.75, 248.6017)
  expect_right_or_refused(retried(5, Fraction(1, 20)), 95.0, 148.1561)
  expect_right_or_refused(retried(2, Fraction(1, 2)), 50.0, 147.1788)
  expect_right_or_refused(retried(2, Fraction(9, 10)), 10.0, 147.1443)
}

test "so is a percentile of the time left" {
  set_time_limit(120s)
  (elapsed, (percent, whole)) = (each(0.0, 5.0, 50.0), each((95.0, 147.3141), (99.75, 248.6017)))
  found = retried(2, Fraction(1, 20)).percentile_left(percent, elapsed) catch BeyondFloats(_) {
    whole - elapsed
  }

  expect agree(found, whole - elapsed, 6)
}

test "the percentiles on either side of a level stretch are answered, and so is a deadline on it" {
  set_time_limit(120s)
  wait = retried(2, Fraction(1, 20))
  percents = [50.0, 94.9, 95.1, 99.0]
  expect wait.percentiles(percents).map(time => time.to_fixed(4))
    == ["100.1187", "106.2628", "194.2931", "202.8373"]
  expect percents.map(percent => wait.percentile_left(percent, elapsed: 20.0).to_fixed(4))
    == ["80.1187", "86.2628", "174.2931", "182.8373"]
  expect wait.chance_by(125.0).to_fixed(6) == "0.950000"
}

test "a percentile on a stretch that's only nearly level is answered" {
  wait = retried(10, Fraction(1, 20))
  expect wait.percentile(95.0).to_fixed(4) == "151.0421"
  expect wait.percentile_left(95.0, elapsed: 20.0).to_fixed(4) == "131.0421"
}

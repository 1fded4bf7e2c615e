// Large loops with few links, which have to be solved well within a test's time limit.
import waiting { Branch, Fraction, Stage, erlang, network, parallel, retry }

import ./helpers { agree }

test "a dispatcher that hands work to any of 2,000 handlers has its mean" {
  count = 2_000
  dispatcher = Stage {
    name: "dispatch",
    rate: Fraction(1),
    next: List.filled_by(count, i => Branch { to: "{i}", chance: Fraction(1, count + 1) }),
  }

  handlers = List.filled_by(count, i => Stage {
    name: "{i}",
    rate: Fraction(2),
    next: [Branch { to: "dispatch" }],
  })

  // On average it dispatches 2,001 times, and all but the last of those are handled.
  expect network([Branch { to: "dispatch" }], handlers + [dispatcher]).mean() == Fraction(3_001)
}

test "a short retry beside a long one has its mean, whichever comes first" {
  short = retry(erlang(2, Fraction(2)), Fraction(1, 5))
  long = retry(erlang(3_300, Fraction(33)), Fraction(1, 5))
  expect agree(parallel([long, short]).float_mean(), 125.0, 11)
  expect agree(parallel([short, long]).float_mean(), 125.0, 11)
}

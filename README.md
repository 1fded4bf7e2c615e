# waiting

How long will a job take if two steps run side by side and a third may need repeating? This Stet package answers without simulation. Each step is a phase-type distribution: a small network of stages that each end at a constant rate. You build steps from a mean and a spread, combine them, and ask. For work that can fail, time out or give up, see [Tasks](#tasks).

Add it with `stet add DIR local/waiting`, where DIR is this folder.

```stet
import local/waiting { Fraction }

fn main() {
  build = waiting.step(mean: Fraction(12), spread: Fraction(4))
  docs = waiting.step(mean: Fraction(9), spread: Fraction(6))
  tests = waiting.retry(waiting.step(Fraction(5), Fraction(2)), failure_chance: Fraction(1, 5))
  job = waiting.sequence([waiting.parallel([build, docs]), tests])

  Console.print("{tests.mean()}")  // 25/4
  Console.print(job.float_mean().to_fixed(1))  // 19.9
  Console.print(job.chance_by(30.0).to_fixed(2))  // 0.94
  Console.print(job.percentile(95.0).to_fixed(1))  // 30.8
  Console.print(job.percentile_left(50.0, elapsed: 25.0).to_fixed(1))  // 3.3
  Console.print(waiting.float_win_chances([build, docs])[0].to_fixed(2))  // 0.30
}
```

demo/main.stet is a longer program, with a network of named stages and some refusals.

## Calls

Rates, chances, means and spreads are exact fractions of any size: `Fraction(7)`, `Fraction(1, 5)` (the denominator has to be above 0) or `Fraction.from_float(0.2)`. Use any unit of time, but only one.

| To build | Call | Stages |
|-|-|-|
| A step with exactly this mean and standard deviation | `step(mean, spread)`, `step_with_variance(mean, variance)` | (mean / spread)², rounded up, or 2 if the spread is above the mean |
| One stage, or n in a row | `exponential(rate)`, `erlang(n, rate)` | 1, n |
| Your own network | `network(start, stages)` | Those that can be entered |
| One after another | `sequence([a, b])` | a + b |
| The first to finish | `race([a, b])` | a × b |
| The last to finish | `parallel([a, b])` | (a + 1) × (b + 1) − 1 |
| Again until it succeeds | `retry(a, failure_chance, pause: p)` | a + p |
| The same, at most n times | `retry_up_to(n, a, failure_chance, pause: p)` | n × a + (n − 1) × p |

The lists can have any number of waits, and the pause is optional. Parts are independent, even if you pass the same wait twice. In a network, a `Stage` has a name, a rate and its `next` branches, and finishes the wait with whatever chance they leave over.

**Rounded chances can hide a trap.** If three stages of rate 1 each go to all three with a chance of `Fraction(1, 3)`, the network is refused as trapped. But thirds that are converted from floats are 0.3333333333333333, and leave 1e-16 over as a way out. That network is accepted, with a mean of 1e16. So give chances that should add up to 1 as exact fractions.

| To ask | Exactly | In floats |
|-|-|-|
| Mean and variance | `mean()`, `variance()` | `float_mean()`, `float_variance()` |
| The means of the first n powers | `moments(n)` | `float_moments(n)` |
| Who wins a race | `win_chances([a, b])` | `float_win_chances([a, b])` |
| The chance of meeting or missing a deadline | | `chance_by(t)`, `chances_by(ts)`, `chance_after(t)` |
| The time by which 95% have finished | | `percentile(95.0)`, `percentiles(ps)` |
| For a job that's still running, the chance of finishing within a further time | | `chance_within(t, elapsed: e)` |
| The further time within which 95% of those finish | | `percentile_left(95.0, elapsed: e)` |

The last two count only the runs that haven't finished after the elapsed time, and count time from then on. Any finite elapsed time from 0 up will do, and with 0 they're `chance_by` and `percentile`. For a task, ask its `duration()`.

| A call fails with | If |
|-|-|
| `Trapped { stage }` | The wait might never finish, or a task that can never succeed is repeated with no cap. |
| `TooManyStages { needed, limit }` | It would have more than 10,000 stages. Pass `stage_limit` for another limit. |
| `Invalid` | An argument means nothing, such as a negative rate or elapsed time, an unknown stage or an outcome that has no chance. |
| `BeyondFloats` | A float can't hold the answer or the fastest rate, or a deadline, a further time or a percentile is some 1e80 times as long as the fastest stage, and the wait may not be over by then. Or a percentile is on a [level stretch](#level-stretches). |

### The shape of a step

A mean and a spread don't fix a distribution, so the package chooses one, and your deadlines and percentiles depend on that choice. A step is a row of equal stages, except that the last may be slower and is then sometimes skipped. With a small spread, that's close to a gamma distribution.

**The shape matters most when the spread is far above the mean.** The step is then one quick stage, which a very slow one follows now and then. For 10 ± 30 (a mean of 10 and a spread of 30), the 95th percentile is 25.5, where a gamma distribution's is 57.6. If you know more about such a step's shape, describe it with `network`.

## Tasks

A wait only finishes. A *task* takes a random time, and ends in `:success` or in `:failure`. Here a cache falls back on a query, which has a timeout and gets three attempts.

```stet
import local/waiting { Fraction, Wait }

fn step(mean: Int, spread: Int) -> Wait { waiting.step(Fraction(mean), Fraction(spread)) }

fn main() {
  cache = waiting.task(step(2, 1), failure_chance: Fraction(3, 10))
  query = waiting.task(step(50, 40), failure_chance: Fraction(1, 50))
  attempt = waiting.with_timeout(query, timer: step(100, 10))
  lookup = waiting.with_fallbacks([cache, waiting.repeat_up_to(3, attempt, pause: step(20, 10))])

  Console.print("{lookup.stage_count()}")  // 612
  Console.print(lookup.float_chance(:failure).to_fixed(5))  // 0.00068
  Console.print(lookup.chance_by(:success, 200.0).to_fixed(4))  // 0.9923

  answered = lookup.duration_given(:success)
  Console.print(answered.float_mean().to_fixed(1))  // 18.5
  Console.print(answered.percentile(99.0).to_fixed(1))  // 185.5
}
```

| To build | Call | Stages |
|-|-|-|
| A wait that fails with some chance, however long it took | `task(w, failure_chance)` | w |
| One that fails as soon as a timer ends | `with_timeout(a, timer)` | a × timer |
| One by one, until one fails | `in_order([a, b])` | a + b |
| One by one, until one succeeds | `with_fallbacks([a, b])` | a + b |
| Again until it succeeds | `repeat(a, pause: p)` | a + p |
| The same, but failing when n attempts have | `repeat_up_to(n, a, pause: p)` | n × a + (n − 1) × p |

These nest freely. A timer or a pause is any wait. The pause is optional and only comes between attempts, each of which starts afresh, with its timers. Stages count even if they can never be reached, and each call but `task` takes a `stage_limit`.

| To ask | Exactly | In floats |
|-|-|-|
| The number of stages | `stage_count()` | |
| The chance of an outcome | `chance(outcome)` | `float_chance(outcome)` |
| The chance of having had it by a deadline | | `chance_by(outcome, t)`, `chances_by(outcome, ts)` |
| The wait for it to end, either way | `duration()` | |
| The wait for just the runs that have an outcome | `duration_given(outcome)` | |

Those waits work in every question and combination above. But they no longer know how the task ended, so a job that gives up counts as meeting `duration().chance_by(t)`. For the same reason, use `repeat` and not `retry` when an attempt can time out: the failures are the slow attempts, and `retry` would treat them as typical. For a call of 50 ± 40 with a timer of 100 ± 10, it puts the 99th percentile at 166, when it's really 214.

### Fixed timeouts

No number of stages gives a fixed time, so use a timer with a small spread. This is how close that comes for a call of 50 ± 40 that's repeated until it's in time, as demo/timeout.stet works out.

| Timer | Stages | Attempts that time out | 99th percentile |
|-|-|-|-|
| 100 ± 50 | 8 | 19.41% | 215.6 |
| 100 ± 20 | 50 | 12.50% | 214.7 |
| 100 ± 10 | 200 | 11.37% | 214.2 |
| 100 ± 5 | 800 | 11.08% | 214.2 |
| 100 ± 2 | 5,000 | 11.00% | 214.5 |
| Exactly 100 | - | 10.98% | 214.6 |

Halving the spread takes four times the stages, and leaves about a quarter of the error in the chance. The timer's spread has to be small beside the call's too, and more so if timeouts are rare.

## Accuracy and cost

Float answers are tested to between 8 and 13 digits, and a tiny chance keeps its digits down to about 1e-280. A task's `float_chance` keeps them for as long as a float can, and takes about as long as a wait's `float_mean`. Its deadlines take about as long as a wait's. A variance has the fewest: 8 at 10,000 stages, and only 4 if you raise the limit to a million.

### Level stretches

A percentile, of a wait or of its time left, is within one part in a million of the true time, or else it's refused as `BeyondFloats`. A list of percentiles is refused if any of them is.

The rule is that one part in a million less time, and one part more, each have to move the chance by more than rounding could. Rounding is taken to be 1e-12 of the chance of having finished or of still running, whichever is smaller. It's more for a long time, by up to 1e-15 for each time that the fastest stage would fit into it. And it's more, by up to 1e-8, for a percent such as 99.9999 that a float can't quite hold.

So a percentile is refused when you ask for the 95th, say, and exactly 5% of waits take a far longer route. A step of 100 ± 2 that's retried with a failure chance of 1/20 is like that, since next to no runs end between 115 and 180. In its place, ask for a percentile on either side, or for the chance by a deadline. Here `percentiles([94.9, 95.1])` gives 106.3 and 194.3, and `chance_by(125.0)` gives 0.95.

### Time and memory

Most questions about 10,000 stages take a few seconds at most, and the time left usually takes up to twice as long as a deadline. But the limit counts stages and not work, so a wait or a task that fits can still take hours or run out of memory. These are the slow cases.

- **Exact answers can take minutes** at a few thousand stages, since their fractions grow to thousands of digits. A task's `chance` and `duration_given` are exact too. Use the `float_` calls and `chance_by`, which usually take under a second.
- **Rates that are far apart slow down deadlines and percentiles.** With rates a billion apart, 300 stages take under a second, 2,000 take a minute and over 1 GB, and 10,000 would take hours and over 30 GB. Leave out a step that's too short to matter.
- **A distant deadline on a long loop can take ten minutes,** and so can the time left for a job that's absurdly late, with a chance below 1e-15 of lasting so long. That job is always answered, and usually quickly if one stage is clearly the slowest, but at worst it takes hours. Ask about times within a few means, or use fewer stages.
- **Many loops side by side are slow, even in floats.** The mean of a race of eleven retried steps takes 10 s, and each further one takes about eight times as long. Networks with hundreds of ways to start and to finish are also slow to retry or to put in a row. Use fewer loops, or fewer ways in and out.

The easiest way to have fewer stages is to widen the narrowest spread, since twice the spread takes a quarter of the stages.

## What's proved

**Means and spreads.** A wait's mean and variance are defined by the usual equations between its stages (src/equations.stet), and it's proved that those never have two solutions.

- A step is built with exactly the mean and the spread or variance that it was given.
- If each part of a sequence has a mean, the sequence is built with exactly their sum as its mean, however many parts it has and whatever they're made of.
- These proofs stop at the wait that's built. That every wait has a mean, and that `mean()` and `variance()` find the defined values, is only tested.

**Finishing.**

- Every wait finishes, and every task ends: its start chances add up to exactly 1, and each of its stages has a path to the end.
- A `retry` is refused as trapped just if it always fails. If the attempt begins with a network that you described, the stage that's named is one that the network can begin in. If the network reached the attempt by way of a task, the name is only tested.

**The stage limit.**

- No call returns a wait or a task with more stages than its limit.
- Each call in the two "To build" tables, apart from `network`, gives the number of stages shown there. Unless it's invalid or trapped, it's refused just when that's over its limit, and before it begins to build.
- A network is refused for its size just when it describes more stages than the limit, and before it's built.
- `win_chances` and `float_win_chances` are refused just when their race would be, and before it's built.
- A task's `duration` has as many stages as the task, and its `duration_given` has no more.
- A wait's list of start stages is never longer than its list of stages, so the limit covers that too.

**Tasks.**

- Every run of a task ends in success or in failure.
- A task's two exact chances add up to 1. That's because the chance of failure is worked out as what's left, so it doesn't show that either is right.
- A `repeat` is refused as trapped, and a `duration_given` as invalid, just if a search of the stages finds no way to the outcome. The search is only tested.

**The time left.**

- A question is refused as invalid just if its elapsed time is negative, infinite or NaN, its further time is NaN, or its percent is NaN, below 0 or at least 100.
- Otherwise a further time of 0 or less has a chance of 0, an infinite one has a chance of 1, and the 0th percentile is 0. All other answers are only tested.

**Fractions.** `add`, `sub`, `mul`, `div`, `compare` and `ceil` are exact. That `==` finds equal fractions equal is only tested, as is converting to and from floats.

**Where the proofs stop.** They cover the calls that return or are refused, and the package isn't proved free of panics. Two things above hold because they're checked on every call, with a panic if the check fails. One is the paths and the counts of stages for a `network`, a `repeat` and a `duration_given`. The other is that canceling a fraction's common factor leaves no remainder.

## What's only tested

- `mean()`, `variance()` and `moments(n)` are tested on waits of every kind and on random combinations of them. The first three moments are put back into the equations, and a sequence's mean and variance are compared with the sums of its parts'.
- Networks are compared with plain models, on every way to link three stages and on random networks of up to eight. Those check that a network is built as it's described, that it's only refused as trapped if it is, and that the stage named is in the trap itself.
- Formulas and identities check the moments of races, parallel waits and retries, and that the chances of winning add up to 1.
- Deadlines, percentiles and all other float answers are compared with formulas and the exact answers, with rates from 1e-330 to 1e330.
- A formula for retried rows of stages checks that a percentile is right to one part in a million, and is only refused as level where it is. The allowance for rounding comes from measurements, and isn't a proved bound.
- The time left is compared with formulas for elapsed times up to the largest float, and with the deadlines of waits of every kind. With no time elapsed, it's compared with the wait's own answers. The shortcut for a single slowest stage is compared with following the wait all the way.
- A plain version of tasks checks all of their chances, times and deadlines, and when a repeat is trapped. It's run on each way of building inside each other way, and on random nestings. Which stage is named is tested on examples.
- The same tasks, and some at the stage limit, check that a task's mean is exactly the means of its outcomes, weighted by their chances.
- Tests check that stages that can't be entered change no deadline, percentile or time left and add little to their cost, and that the order of a race's entrants makes little difference to its cost.
- Each call is tested for its default limit of 10,000, and for the sizes that its refusal reports.
- Tests check that hubs, trees and a short loop beside a long one are solved without linking every stage to every other.
- Random fractions are checked to be in lowest terms, which `==` relies on.
- Scripts in test/ check what the examples above and the demos print.

# waiting

How long will a job take if two steps run side by side and a third may need repeating? This Stet package answers without simulation. Each step is a phase-type distribution: a small network of stages that each end at a constant rate. You build steps from a mean and a spread, combine them, and ask.

Add it with `stet add DIR local/waiting`, where DIR is this folder.

```stet
import local/waiting { Fraction }

fn main() {
  build = waiting.step(mean: Fraction(12), spread: Fraction(4))
  docs = waiting.step(mean: Fraction(9), spread: Fraction(6))
  tests = waiting.retry(waiting.step(Fraction(5), Fraction(2)), failure_chance: Fraction(1, 5))
  job = waiting.sequence([waiting.parallel([build, docs]), tests])

  Console.print("{tests.mean()}")  // 25/4
  Console.print(job.float_mean().to_fixed(1))  // 19.9
  Console.print(job.chance_by(30.0).to_fixed(2))  // 0.94
  Console.print(job.percentile(95.0).to_fixed(1))  // 30.8
  Console.print(waiting.float_win_chances([build, docs])[0].to_fixed(2))  // 0.30
}
```

demo/main.stet is a longer program, with a network of named stages and some refusals.

## Calls

Rates, chances, means and spreads are exact fractions of any size: `Fraction(7)`, `Fraction(1, 5)` (the denominator has to be above 0) or `Fraction.from_float(0.2)`. Use any unit of time, but only one.

| To build | Call | Stages |
|-|-|-|
| A step with exactly this mean and standard deviation | `step(mean, spread)`, `step_with_variance(mean, variance)` | (mean / spread)², rounded up, or 2 if the spread is above the mean |
| One stage, or n in a row | `exponential(rate)`, `erlang(n, rate)` | 1, n |
| Your own network | `network(start, stages)` | Those that can be entered |
| One after another | `sequence([a, b])` | a + b |
| The first to finish | `race([a, b])` | a × b |
| The last to finish | `parallel([a, b])` | (a + 1) × (b + 1) − 1 |
| Again until it succeeds | `retry(a, failure_chance, pause: p)` | a + p |
| The same, at most n times | `retry_up_to(n, a, failure_chance, pause: p)` | n × a + (n − 1) × p |

The lists can have any number of waits, and the pause is optional. Parts are independent, even if you pass the same wait twice. In a network, a `Stage` has a name, a rate and its `next` branches, and finishes the wait with whatever chance they leave over.

| To ask | Exactly | In floats |
|-|-|-|
| Mean and variance | `mean()`, `variance()` | `float_mean()`, `float_variance()` |
| The means of the first n powers | `moments(n)` | `float_moments(n)` |
| Who wins a race | `win_chances([a, b])` | `float_win_chances([a, b])` |
| The chance of meeting or missing a deadline | | `chance_by(t)`, `chances_by(ts)`, `chance_after(t)` |
| The time by which 95% have finished | | `percentile(95.0)`, `percentiles(ps)` |

| A call fails with | If |
|-|-|
| `Trapped { stage }` | The wait might never finish. |
| `TooManyStages { needed, limit }` | It would have more than 10,000 stages. Pass `stage_limit` for another limit. |
| `Invalid` | An argument means nothing, such as a negative rate or an unknown stage. |
| `BeyondFloats` | A float can't hold the answer or the fastest rate, or the rates are some 80 powers of ten apart. |

## Accuracy and cost

Float answers are tested to between 8 and 13 digits, and a tiny chance keeps its digits down to about 1e-200. Where the curve is level to within rounding, a percentile may be anywhere on the level part.

Most questions about 10,000 stages take between a few milliseconds and a few seconds. The limit counts stages and not work, and these cost more:

- **Exact answers for loops that run side by side.** The variance of two retried steps in parallel takes 6 s at 650 stages and 80 s at 2,500. In floats it takes 0.1 s at 9,500.
- **Many loops side by side,** even in floats. The mean of a race of eleven retried steps (2,048 stages) takes 5 s, and that grows with the cube of the stages.
- **Deadlines and percentiles when rates are far apart.** The work is the lesser of stages × fastest rate × deadline and the cube of the stages. With rates a billion apart, 300 stages take 0.5 s, and 1,000 take 9 s and 300 MB. Ten thousand would take hours and many gigabytes, so leave out a step that's too short to matter.
- **A network with thousands of start stages,** after one with thousands of ways to finish, since each pair of those is linked.

## What's proved

- Every stage of every wait has a path to the finish. For a network that you describe, that's checked on every call, and for everything else it follows from how the wait is built.
- No call returns a wait with more stages than its limit.
- A sequence, race, parallel wait or retry has the number of stages in the table. If its other arguments are valid, it's refused just when that's over the limit, and a call that's refused hasn't begun to build.
- Adding, subtracting, multiplying and dividing fractions is exact. That a canceled factor leaves no remainder is checked on every call.

These cover the calls that return. The package isn't proved free of panics.

## What's only tested

- That a sequence's mean and variance are exactly the sums of its parts', and that a step has exactly its mean and spread.
- That a network is only refused as trapped if it is, and that the stage named is trapped. That and its moments are compared with a plain model, on random networks and on every way to link three stages.
- The moments of races, parallel waits and retries, and that the chances of winning add up to 1, against formulas and identities.
- Deadlines, percentiles and all other float answers, against formulas and the exact answers.
- That fractions are in lowest terms.

// Tasks of every kind, for tests to draw. Each is built twice: by the package, and plainly.
import waiting { Fraction, Stage, Task, TooManyStages, Trapped, Wait }

import ./helpers { branch }
import ./task_model { PlainTask }

type Speed = Int where 1 <= it <= 3
type Slot = Int where 0 <= it <= 2
type Thirds = Int where 0 <= it <= 3

pub type Shape = one_stage | two_stages | looping

pub data Timing { shape: Shape, speed: Speed }
pub data Leaf { timing: Timing, failure: Thirds }

pub type Way =
  | timeout
  | in_order
  | three_in_order
  | fallback
  | two_fallbacks
  | repeat
  | repeat_with_pause
  | three_attempts
  | two_attempts_with_pause

// Builds on the task so far. `other` picks a leaf or an earlier result, and `timing` is for a timer
// or a pause.
pub data Layer { way: Way, other: Slot, other_is_first: Bool, timing: Timing }

pub data TaskRecipe { leaves: [Leaf; 3], layers: List<Layer> } where layers.size <= 5

pub data Twins { task: Task, plain: PlainTask }

// A layer that would pass this is left out, which keeps the plain version quick. Each of
// `every_nesting` fits.
const most_stages = 18

pub fn TaskRecipe.build(self) -> Twins {
  var made = @leaves.map(leaf => leaf.build())
  for layer in @layers {
    (last, other) = (made[made.size - 1], made[made.size - 1 - layer.other])
    (a, b) = if layer.other_is_first { (other, last) } else { (last, other) }
    built = layer.way.of(a, b, layer.timing) catch e {
      expect e is TooManyStages(_)
        or e is Trapped(_) and a.plain.partial_moments(:success)[0].is_zero()
      continue
    }

    made.push(built)
  }

  made[made.size - 1]
}

fn Leaf.build(self) -> Twins {
  failure = Fraction(@failure, 3)
  Twins { task: waiting.task(@timing.wait(), failure), plain: @timing.plain().failing(failure) }
}

fn Way.of(self, a: Twins, b: Twins, timing: Timing) -> Twins {
  match self {
    :timeout => Twins {
      task: waiting.with_timeout(a.task, timing.wait(), most_stages),
      plain: a.plain.with_timeout(timing.plain()),
    }
    :in_order => Twins {
      task: waiting.in_order([a.task, b.task], most_stages),
      plain: a.plain.then(:success, b.plain),
    }
    :three_in_order => Twins {
      task: waiting.in_order([a.task, b.task, b.task], most_stages),
      plain: a.plain.then(:success, b.plain.then(:success, b.plain)),
    }
    :fallback => Twins {
      task: waiting.with_fallbacks([a.task, b.task], most_stages),
      plain: a.plain.then(:failure, b.plain),
    }
    :two_fallbacks => Twins {
      task: waiting.with_fallbacks([a.task, b.task, b.task], most_stages),
      plain: a.plain.then(:failure, b.plain.then(:failure, b.plain)),
    }
    :repeat => Twins {
      task: waiting.repeat(a.task, none, most_stages),
      plain: a.plain.repeat(none),
    }
    :repeat_with_pause => Twins {
      task: waiting.repeat(a.task, timing.wait(), most_stages),
      plain: a.plain.repeat(timing.plain()),
    }
    :three_attempts => Twins {
      task: waiting.repeat_up_to(3, a.task, none, most_stages),
      plain: a.plain.repeat_up_to(3, none),
    }
    :two_attempts_with_pause => Twins {
      task: waiting.repeat_up_to(2, a.task, timing.wait(), most_stages),
      plain: a.plain.repeat_up_to(2, timing.plain()),
    }
  }
}

fn Timing.wait(self) -> Wait {
  match @shape {
    :one_stage => waiting.exponential(Fraction(@speed))
    :two_stages => waiting.erlang(2, Fraction(@speed))
    :looping => waiting.network(
      [branch("a", 1), branch("b", 2)],
      [
        Stage { name: "a", rate: Fraction(3 * @speed), next: [branch("a", 1), branch("b", 1)] },
        Stage { name: "b", rate: Fraction(3), next: [branch("a", 2)] },
      ],
    )
  }
}

fn Timing.plain(self) -> PlainTask {
  match @shape {
    :one_stage => plain_of([3], [[0, @speed, 0]])
    :two_stages => plain_of([3, 0], [[0, @speed, 0, 0], [0, 0, @speed, 0]])
    :looping => plain_of([1, 2], [[@speed, @speed, @speed, 0], [2, 0, 1, 0]])
  }
}

fn plain_of(thirds: [Int], rates: [List<Int>]) -> PlainTask {
  PlainTask {
    start: thirds.map(chance => Fraction(chance, 3)),
    rates: rates.map(row => row.map(rate => Fraction(rate))),
  }
}

// Each way of building on top of each other way, since a random draw may miss some.
pub fn every_nesting() -> List<Twins> {
  looping = Timing { shape: :looping, speed: 2 }
  row = Timing { shape: :two_stages, speed: 1 }
  leaves = [
    Leaf { timing: row, failure: 0 },
    Leaf { timing: row, failure: 2 },
    Leaf { timing: looping, failure: 1 },
  ]

  Way.all.flat_map(
    inner => Way.all.map(
      outer => TaskRecipe {
        leaves,
        layers: [
          Layer { way: inner, other: 1, other_is_first: false, timing: row },
          Layer { way: outer, other: 2, other_is_first: false, timing: looping },
        ],
      }.build()
    )
  )
}

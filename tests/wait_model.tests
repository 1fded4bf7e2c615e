// A slow and plain version of a wait, for networks of four stages that tests draw. It shares only
// its fractions with the package.
import waiting { Branch, Fraction, Stage, Wait, network }

pub type Weight = Int where 0 <= it <= 2
type Speed = Int where 1 <= it <= 5

// A stage goes to each of the four stages, and to the finish, in proportion to a weight.
pub data DrawnStage { rate: (Speed, Speed), weights: [Weight; 4], finish: Weight }
pub data Drawn { stages: [DrawnStage; 4], second_start: Weight }

pub fn Drawn.start(self) -> List<Branch> {
  [
    Branch { to: "0", chance: Fraction(3 - @second_start, 3) },
    Branch { to: "1", chance: Fraction(@second_start, 3) },
  ]
}

pub fn Drawn.described(self) -> List<Stage> {
  List.filled_by(4, i => Stage {
    name: "{i}",
    rate: Fraction(@stages[i].rate.0, @stages[i].rate.1),
    next: List.filled_by(4, j => Branch { to: "{j}", chance: @chance(i, j) }),
  })
}

// The network, with a way to finish from each stage that would be trapped.
pub fn Drawn.wait(self) -> Wait {
  var mended = self
  for stage in 0..4 {
    if mended.is_trapped(stage) { mended.stages[stage].finish = 1 }
  }

  network(mended.start(), mended.described())
}

// A stage with no weights at all just finishes.
fn Drawn.chance(self, from: Int, to: Int) -> Fraction {
  stage = @stages[from]
  Fraction(stage.weights[to], max(stage.weights.sum(weight => Int(weight)) + stage.finish, 1))
}

fn Drawn.leads(self, from: Int, to: Int, steps: Int = 4) -> Bool {
  from == to
    or steps > 0 and [0, 1, 2, 3].any(next => {
      @stages[from].weights[next] > 0 and @leads(next, to, steps - 1)
    })
}

pub fn Drawn.is_entered(self, stage: Int) -> Bool {
  @leads(0, stage) or @second_start > 0 and @leads(1, stage)
}

pub fn Drawn.is_trapped(self, stage: Int) -> Bool {
  @is_entered(stage) and not [0, 1, 2, 3].any(last => {
    @leads(stage, last) and (@stages[last].finish > 0 or @stages[last].weights.all(w => w == 0))
  })
}

// Whether it's in a trap itself, and not just on the way to one.
pub fn Drawn.is_in_trap(self, stage: Int) -> Bool {
  @is_trapped(stage) and [0, 1, 2, 3].all(later => not @leads(stage, later) or @leads(later, stage))
}

// Solves m = order * previous / rate + chances * m for each order, by Gauss-Jordan elimination.
pub fn Drawn.moments(self, count: Int) -> List<Fraction> {
  var previous = List.filled(4, Fraction(1)), found = List<Fraction>()
  for order in 1..=count {
    var rows = List.filled_by(4, i => List.filled_by(5, j => Fraction(Int(i == j))))
    for i, stage in @stages {
      if not @is_entered(i) { continue }
      for j in 0..4 { rows[i][j] = rows[i][j].sub(@chance(i, j)) }
      rows[i][4] = previous[i].mul(Fraction(order * stage.rate.1, stage.rate.0))
    }

    for pivot in 0..4 {
      scaled = rows[pivot].map(item => item.div(rows[pivot][pivot]))
      rows = rows.map(row => List.filled_by(5, j => row[j].sub(row[pivot].mul(scaled[j]))))
      rows[pivot] = scaled
    }

    previous = rows.map(row => row[4])
    start = @start()
    found.push(start[0].chance.mul(previous[0]).add(start[1].chance.mul(previous[1])))
  }

  found
}

// A slow and plain version of tasks, written from their description. It shares only its fractions
// with the package.
import waiting { Fraction, Outcome }

import ./helpers { float }

// `rates[i][j]` is the rate from stage i to stage j. Two more columns are for success and failure.
pub data PlainTask { start: List<Fraction>, rates: List<List<Fraction>> }

pub fn PlainTask.size(self) -> Size { @start.size }

fn PlainTask.column(self, outcome: Outcome) -> Size { @size() + Int(outcome is :failure) }

fn blank(size: Size) -> PlainTask {
  PlainTask {
    start: List.filled(size, Fraction(0)),
    rates: List.filled(size, List.filled(size + 2, Fraction(0))),
  }
}

fn PlainTask.add(edit self, from: Size, to: Size, rate: Fraction) {
  @rates[from][to] = @rates[from][to].add(rate)
}

// A wait is a task that never fails, and this gives one a failure chance.
pub fn PlainTask.failing(self, chance: Fraction) -> PlainTask {
  var made = self
  for edit row in made.rates {
    row[@size() + 1] = row[@size()].mul(chance)
    row[@size()] = row[@size()].mul(Fraction(1).sub(chance))
  }

  made
}

pub fn PlainTask.with_timeout(self, timer: PlainTask) -> PlainTask {
  var made = blank(@size() * timer.size())
  for j in 0..timer.size() {
    for i in 0..@size() {
      here = j * @size() + i
      made.start[here] = @start[i].mul(timer.start[j])
      for to in 0..@size() { made.add(here, j * @size() + to, @rates[i][to]) }
      for to in 0..timer.size() { made.add(here, to * @size() + i, timer.rates[j][to]) }
      for outcome in Outcome.all {
        made.add(here, made.column(outcome), @rates[i][@column(outcome)])
      }

      made.add(here, made.column(:failure), timer.rates[j][timer.size()])
    }
  }

  made
}

// Runs `next` after the runs that have this outcome.
pub fn PlainTask.then(self, outcome: Outcome, next: PlainTask) -> PlainTask {
  var made = blank(@size() + next.size())
  for i, row in @rates {
    made.start[i] = @start[i]
    for to in 0..@size() { made.add(i, to, row[to]) }
    for to, chance in next.start { made.add(i, @size() + to, row[@column(outcome)].mul(chance)) }
    for other in Outcome.all {
      if other != outcome { made.add(i, made.column(other), row[@column(other)]) }
    }
  }

  for i, row in next.rates {
    for to, rate in row { made.add(@size() + i, @size() + to, rate) }
  }

  made
}

pub fn PlainTask.repeat(self, pause: PlainTask?) -> PlainTask {
  // One round is an attempt, and the pause if that fails. A round that fails starts another.
  var made = if pause is some(wait) { @then(:failure, wait.failing(Fraction(1))) } else { self }
  failed = made.column(:failure)
  for i in 0..made.size() {
    rate = replace(edit made.rates[i][failed], Fraction(0))
    for to, chance in @start { made.add(i, to, rate.mul(chance)) }
  }

  made
}

pub fn PlainTask.repeat_up_to(self, attempts: Int, pause: PlainTask?) -> PlainTask {
  if attempts == 1 { return self }
  rest = @repeat_up_to(attempts - 1, pause)
  @then(:failure, if pause is some(first) { first.then(:success, rest) } else { rest })
}

// Returns the means of the time to the powers 0, 1 and 2, where a run with the other outcome counts
// as 0. So the first is the chance of this outcome.
pub fn PlainTask.partial_moments(self, outcome: Outcome) -> List<Fraction> {
  var gains = @rates.map(row => row[@column(outcome)]), found = List<Fraction>()
  for order in 1..=3 {
    values = @solve(gains)
    found.push(sum(List.filled_by(@size(), i => @start[i].mul(values[i]))))
    gains = values.map(value => value.mul(Fraction(order)))
  }

  found
}

// Returns the chance of having this outcome by the time. It takes steps that are short beside every
// stage, each by its Taylor series. A path through 18 stages only shows up in the 18th term, so
// it takes 20 more.
pub fn PlainTask.chance_by(self, outcome: Outcome, time: F64) -> F64 {
  rates = @rates.map(row => row.map(float))
  steps = 1 + (4.0 * time * (rates.map(row => row.sum()).max() else 0.0)).to_int_clamped(0, 1 << 30)

  var state = @start.map(float) + [0.0, 0.0]
  for _ in 0..steps {
    var term = state
    for order in 1..=38 {
      var change = List.filled(state.size, 0.0)
      for from, row in rates {
        for to, rate in row {
          flow = term[from] * rate * time / F64(steps * order)
          change[from] -= flow
          change[to] += flow
        }
      }

      for i, amount in change { state[i] += amount }
      term = change
    }
  }

  state[@column(outcome)]
}

// Solves speed * x = gain + rates * x, by Gauss-Jordan elimination.
fn PlainTask.solve(self, gains: [Fraction]) -> List<Fraction> {
  size = @size()
  var rows = @rates.map(row => row[..size].map(rate => Fraction(0).sub(rate)))
  for i, gain in gains {
    rows[i][i] = rows[i][i].add(sum(@rates[i]))
    rows[i].push(gain)
  }

  for pivot in 0..size {
    scaled = rows[pivot].map(item => item.div(rows[pivot][pivot]))
    for edit row in rows {
      if row[pivot].is_zero() { continue }
      row = List.filled_by(size + 1, j => row[j].sub(row[pivot].mul(scaled[j])))
    }

    rows[pivot] = scaled
  }

  rows.map(row => row[size])
}

fn sum(numbers: [Fraction]) -> Fraction {
  var total = Fraction(0)
  for number in numbers { total = total.add(number) }
  total
}

// Works out how long a wait spends in each stage, on average. Every moment, and the chance of
// winning a race, is a sum of such times.
//
// This is sparse Gaussian elimination in the form of Grassmann, Taksar and Heyman, which never
// subtracts. It's only needed within a group of stages that lead back to one another, so a network
// without loops takes one pass over its moves.

import graph

import ./arithmetic { Arithmetic, total }
import ./rates { Rates, Term }

// A stage after the higher stages of its group have been bypassed.
data Row<T: Arithmetic> {
  stage: Size,
  rate: T,                  // How fast it's left, for a lower stage or for good.
  escape: T,                // The chance that the group is then left for good.
  lower: List<Term<T>>,     // The chance of going to each lower stage of the group.
  bypassed: List<Term<T>>,  // The rate at which it passes through each higher stage.
  exits: List<Term<T>>,     // The stage's own moves out of the group.
}

// No group has a move to an earlier one, and each has its highest stage first.
pub type Solver<T: Arithmetic> { groups: List<List<Row<T>>> }

pub fn Solver.new(rates: Rates<T>) -> Solver<T> {
  finish = rates.moves.size
  components = graph.Graph
    .of(rates.moves, (edit edges, moves) => {
      for move in moves {
        if move.stage != finish { edges.add(move.stage) }
      }
    })
    .strongly_connected_components()

  var groups = List<List<Row<T>>>()
  for members in reverse components.to_lists() {
    groups.push(eliminate(rates, members.sorted().reversed()))
  }

  Solver { groups }
}

// Returns the mean time spent in each stage, if `start` has the chance of beginning in each.
pub fn Solver.time_in_stages(self, start: [T]) -> List<T> {
  // A stage's item is first the flow into it, and is then replaced by its time.
  var amounts = copy start
  for group in @groups {
    for row in group { spread(edit amounts, row.stage, row.lower) }
    for row in reverse group {
      amounts[row.stage] = amounts[row.stage].over(row.rate)
      spread(edit amounts, row.stage, row.bypassed)
      spread(edit amounts, row.stage, row.exits)
    }
  }

  amounts
}

// Returns the means of the time, of its square, and so on up to the power `count`.
pub fn moments<T: Arithmetic>(rates: Rates<T>, count: Size) -> List<T> {
  claim result.size == count

  solver = Solver<T>.new(rates)
  var weights = copy rates.start, found = List<T>()
  for order in 1..count + 1 {
    factor = T.whole(order)
    weights = solver.time_in_stages(weights.map(weight => weight.times(factor)))
    found.push(total(weights))
  }

  found
}

fn spread<T: Arithmetic>(edit amounts: [T], from: Size, shares: [Term<T>]) {
  for share in shares {
    amounts[share.stage] = amounts[share.stage].plus(amounts[from].times(share.value))
  }
}

// Returns the rows of one group, whose members are given from the highest down. In that order, a
// retry only adds a term for each stage that an attempt can begin in.
fn eliminate<T: Arithmetic>(rates: Rates<T>, members: [Int]) -> List<Row<T>> {
  places = Map.of_pairs(List.filled_by(members.size, place => (members[place], place)))
  var rows = List<Row<T>>(), pending = Pending<T>.new(members.size)

  // Each row's `lower` by place in the group, which spares the inner loop a lookup.
  var lower_places = List<List<Size>>()
  for place, stage in members {
    var escape = T.whole(0), exits = List<Term<T>>()
    for move in rates.moves[stage] {
      if places.get(move.stage) is some(target) {
        pending.add(target, move.value)
      } else {
        escape = escape.plus(move.value)
        if move.stage != rates.moves.size { exits.push(move) }
      }
    }

    var bypassed = List<Term<T>>(), lower = List<Term<T>>(), targets = List<Size>()
    while pending.pop() is some((target, rate)) {
      // A way back to this stage is dropped, since taking it changes nothing.
      if target < place {
        higher = rows[target]
        escape = escape.plus(rate.times(higher.escape))
        for i, next in lower_places[target] { pending.add(next, rate.times(higher.lower[i].value)) }
        bypassed.push(Term { stage: higher.stage, value: rate })
      } else if target > place {
        lower.push(Term { stage: members[target], value: rate })
        targets.push(target)
      }
    }

    rate = escape.plus(total(lower.map(term => term.value)))
    for edit term in lower { term.value = term.value.over(rate) }
    rows.push(Row { stage, rate, escape: escape.over(rate), lower, bypassed, exits })
    lower_places.push(targets)
  }

  rows
}

// Rates that are added up by their place in a group, and then taken out from the first place on.
type Pending<T: Arithmetic> { sums: List<T?>, places: Heap<Size> }

fn Pending.new(size: Size) -> Pending<T> {
  Pending { sums: List<T?>.filled(size, none), places: Heap() }
}

inline fn Pending.add(edit self, place: Size, take rate: T) {
  if edit @sums[place] is some(sum) {
    sum = sum.plus(rate)
  } else {
    @sums[place] = rate
    @places.push(place, (a, b) => a < b)
  }
}

fn Pending.pop(edit self) -> (Size, T)? {
  place = try @places.pop((a, b) => a < b)
  (place, @sums[place].take() else panic("each place in the heap has a sum"))
}

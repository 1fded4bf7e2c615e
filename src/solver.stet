// Works out how long a wait spends in each stage, on average. Every moment, and the chance of
// winning a race, is a sum of such times.
//
// This is sparse Gaussian elimination in the form of Grassmann, Taksar and Heyman, which never
// subtracts. It's only needed within a group of stages that lead back to one another, so a network
// without loops takes one pass over its moves.

import graph

import ./arithmetic { Arithmetic, total }
import ./rates { Rates, Term }

// A stage at the time when it was bypassed. The stages that were left then have later rows.
data Row<T: Arithmetic> {
  stage: Size,
  rate: T,                 // How fast it's left, for a later row or for good.
  onward: List<Term<T>>,   // The chance of going to each later row.
  inflows: List<Term<T>>,  // The rate at which each later row comes to it.
  exits: List<Term<T>>,    // The stage's own moves out of the group.
}

// No group has a move to an earlier one.
pub type Solver<T: Arithmetic> { groups: List<List<Row<T>>> }

pub fn Solver.new(rates: Rates<T>) -> Solver<T> {
  components = graph.Graph
    .of(rates.moves, (edit edges, moves) => {
      for move in moves {
        if not rates.is_end(move.stage) { edges.add(move.stage) }
      }
    })
    .strongly_connected_components()

  // The highest stage wins a tie, which keeps the fractions of a retry short.
  var groups = List<List<Row<T>>>()
  for members in reverse components.to_lists() {
    groups.push(eliminate(rates, members.sorted().reversed()))
  }

  Solver { groups }
}

// Returns the mean time spent in each stage, if `start` has the chance of beginning in each.
pub fn Solver.time_in_stages(self, start: [T]) -> List<T> {
  // A stage's item is first the flow into it, and is then replaced by its time.
  var amounts = copy start
  for group in @groups {
    for row in group { spread(edit amounts, row.stage, row.onward) }
    for row in reverse group {
      returning = gather(amounts, row.inflows)
      amounts[row.stage] = amounts[row.stage].plus(returning).over(row.rate)
      spread(edit amounts, row.stage, row.exits)
    }
  }

  amounts
}

// Returns the mean total that's gained from each stage on, if each stage gains at its own steady
// rate. This takes the steps of `time_in_stages` backward.
pub fn Solver.gains_from_stages(self, gain_rates: [T]) -> List<T> {
  // A stage's item is first its rate of gain, and is then replaced by its total.
  var amounts = copy gain_rates
  for group in reverse @groups {
    for row in group {
      amounts[row.stage] = amounts[row.stage].plus(gather(amounts, row.exits)).over(row.rate)
      spread(edit amounts, row.stage, row.inflows)
    }

    for row in reverse group {
      amounts[row.stage] = amounts[row.stage].plus(gather(amounts, row.onward))
    }
  }

  amounts
}

// Returns the means of the time, of its square, and so on up to the power `count`.
pub fn moments<T: Arithmetic>(rates: Rates<T>, count: Size) -> List<T> {
  claim result.size == count

  solver = Solver<T>.new(rates)
  var weights = copy rates.start, found = List<T>()
  for order in 1..count + 1 {
    factor = T.whole(order)
    weights = solver.time_in_stages(weights.map(weight => weight.times(factor)))
    found.push(total(weights))
  }

  found
}

fn spread<T: Arithmetic>(edit amounts: [T], from: Size, shares: [Term<T>]) {
  for share in shares {
    amounts[share.stage] = amounts[share.stage].plus(amounts[from].times(share.value))
  }
}

fn gather<T: Arithmetic>(amounts: [T], shares: [Term<T>]) -> T {
  total(shares.map(share => amounts[share.stage].times(share.value)))
}

// Returns the rows of one group. Bypassing a stage links each of its sources to each of its
// targets, so the next to go is always the one with the fewest such pairs (Markowitz). In any fixed
// order, a hub could come first and link every stage to every other.
fn eliminate<T: Arithmetic>(rates: Rates<T>, members: [Int]) -> List<Row<T>> {
  var nodes = nodes_of(rates, members), rows = List<Row<T>>()
  var queue =
    Heap.of(List.filled_by(nodes.size, place => (nodes[place].pairs(), place)), (a, b) => a < b)

  while queue.pop((a, b) => a < b) is some((pairs, place)) {
    // A stage is queued again whenever its links change, which leaves its older items out of date.
    if nodes[place].is_bypassed or nodes[place].pairs() != pairs { continue }

    neighbors = nodes[place].sources.keys() + nodes[place].targets.keys()
    rows.push(bypass(edit nodes, place))
    for other in neighbors { queue.push((nodes[other].pairs(), other), (a, b) => a < b) }
  }

  rows
}

// A stage's links to the others of its group that haven't been bypassed, by their places in it. A
// way back to the stage itself is dropped, since taking it changes nothing.
data Node<T: Arithmetic> {
  stage: Size,
  escape: T,                      // The rate at which it leaves the group for good.
  targets: Map<Size, T> = Map(),  // The rate at which it goes to each of the others.
  sources: Set<Size> = Set(),
  exits: List<Term<T>> = [],
  is_bypassed: Bool = false,
}

fn Node.pairs(self) -> Int { @sources.size * @targets.size }

fn nodes_of<T: Arithmetic>(rates: Rates<T>, members: [Int]) -> List<Node<T>> {
  places = Map.of_pairs(List.filled_by(members.size, place => (members[place], place)))
  var nodes = members.map(stage => Node<T> { stage, escape: T.whole(0) })
  for place, stage in members {
    for move in rates.moves[stage] {
      if places.get(move.stage) is some(target) {
        link(edit nodes, place, target, move.value)
      } else {
        nodes[place].escape = nodes[place].escape.plus(move.value)
        if not rates.is_end(move.stage) { nodes[place].exits.push(move) }
      }
    }
  }

  nodes
}

inline fn link<T: Arithmetic>(edit nodes: [Node<T>], from: Size, to: Size, take rate: T) {
  if from == to { return }
  if edit nodes[from].targets.get(to) is some(sum) {
    sum = sum.plus(rate)
  } else {
    nodes[from].targets[to] = rate
    nodes[to].sources.add(from)
  }
}

// Takes a stage out, and sends whatever came to it straight on to where it would have gone next.
fn bypass<T: Arithmetic>(edit nodes: [Node<T>], place: Size) -> Row<T> {
  stage = nodes[place].stage
  node = replace(edit nodes[place], Node<T> { stage, escape: T.whole(0), is_bypassed: true })
  rate = node.escape.plus(total(node.targets.values()))
  escape = node.escape.over(rate)
  chances = node.targets.map((target, share) => (target, share.over(rate)))
  for (target, _) in chances { nodes[target].sources.swap_remove(place) }

  var inflows = List<Term<T>>()
  for source in node.sources {
    inflow = nodes[source].targets.swap_remove(place) else panic("a source has it as a target")
    nodes[source].escape = nodes[source].escape.plus(inflow.times(escape))
    for (target, chance) in chances { link(edit nodes, source, target, inflow.times(chance)) }
    inflows.push(Term { stage: nodes[source].stage, value: inflow })
  }

  onward = chances.map(((target, chance)) => Term { stage: nodes[target].stage, value: chance })
  Row { stage, rate, onward, inflows, exits: node.exits }
}

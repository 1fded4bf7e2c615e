// Which stage a refusal names. These networks have few links, so many of them have a trap, and a
// way there that's several stages long.
import random
import waiting { Branch, Fraction, Stage, Trapped, network, retry }

// The stages are named by their places. Each has a branch whose chance is 0, as does the start.
data Sketch { start: List<Branch>, stages: List<Stage> }

fn Sketch.draw(edit rng: random.Rng) -> Sketch {
  size = 1 + rng.below(8)
  var stages = List<Stage>()
  for i in 0..size {
    // If there are more shares than ways, the last share finishes.
    ways = 1 + rng.below(2)
    shares = ways + Int(rng.below(4) == 0)
    rate = Fraction(Int(rng.below(12) > 0))
    stages.push(Stage { name: "{i}", rate, next: branches(edit rng, size, ways, shares) })
  }

  starts = 1 + rng.below(2)
  Sketch { start: branches(edit rng, size, starts, starts), stages }
}

fn branches(edit rng: random.Rng, size: Int, ways: Int, shares: Int) -> List<Branch> {
  List.filled_by(ways + 1, i => Branch {
    to: "{rng.below(size)}",
    chance: Fraction(min(i, 1), shares),
  })
}

fn taken(branches: [Branch]) -> List<Text> {
  branches.filter(branch => not branch.chance.is_zero()).map(branch => branch.to)
}

fn Sketch.stage(self, name: Str) -> Stage {
  @stages.first_where(stage => stage.name == name) else panic("it has a stage of that name")
}

// These stages, and all that they lead to.
fn Sketch.reached(self, from: [Text]) -> List<Text> {
  var found = List<Text>(), done = 0
  for name in from { found.push_unique(name) }
  while done < found.size {
    stage = @stage(found[done])
    if not stage.rate.is_zero() {
      for name in taken(stage.next) { found.push_unique(name) }
    }

    done += 1
  }

  found
}

fn Sketch.can_finish(self, from: Text) -> Bool {
  @reached([from]).map(name => @stage(name)).any(stage => {
    var going_on = Fraction(0)
    for branch in stage.next { going_on = going_on.add(branch.chance) }
    not stage.rate.is_zero() and going_on != Fraction(1)
  })
}

// Returns whether the network was refused.
fn expect_right_name(sketch: Sketch) -> Bool {
  entered = sketch.reached(taken(sketch.start))
  wait = network(sketch.start, sketch.stages) catch Trapped(trap) {
    expect entered.has(trap.stage) and not sketch.can_finish(trap.stage)

    // It's in the trap itself, so wherever it leads can lead back to it.
    expect sketch.reached([trap.stage]).all(later => sketch.reached([later]).has(trap.stage))
    return true
  }

  expect entered.all(name => sketch.can_finish(name)) and wait.stage_count() == entered.size

  named = "{retry(wait, Fraction(1)).stage_count()} stages" catch Trapped(trap) { trap.stage }
  expect taken(sketch.start).has(named)
  false
}

test "a network is refused just if it can enter a trap, and a stage in the trap is named" {
  var rng = random.new(1), refused = 0
  for _ in 0..3000 { refused += Int(expect_right_name(Sketch.draw(edit rng))) }

  // Both answers have to be common, or this would show little.
  expect 750 < refused < 2250
}

test "a network from any seed is refused just if it can enter a trap, and names a stage in it" (
  seed: u64,
) {
  var rng = random.new(seed)
  _ = expect_right_name(Sketch.draw(edit rng))
}

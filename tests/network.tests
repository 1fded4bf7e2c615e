import waiting { Branch, Fraction, Invalid, Stage, Trapped, network }

import ./wait_model { Drawn, DrawnStage, Weight }

fn stage(name: Str, next: [Str]) -> Stage {
  branches = next.map(to => Branch { to, chance: Fraction(1, next.size) })
  Stage { name, rate: Fraction(1), next: branches }
}

fn from(name: Str) -> List<Branch> { [Branch { to: name }] }

test "a review that sends a quarter of the drafts back" {
  wait = network(from("draft"), [
    Stage {
      name: "review",
      rate: Fraction(1),
      next: [Branch { to: "draft", chance: Fraction(1, 4) }],
    },
    Stage { name: "draft", rate: Fraction(1, 2), next: [Branch { to: "review" }] },
  ])

  // There are 4/3 rounds on average, with a variance of 4/9. Each has mean 3 and variance 5.
  expect wait.mean() == Fraction(4)
  expect wait.variance() == Fraction(32, 3)
}

// A network is refused just if it has a trap, and otherwise has the model's moments.
fn expect_like_model(drawn: Drawn) {
  wait = network(drawn.start(), drawn.described()) catch Trapped(trap) {
    expect drawn.is_in_trap(trap.stage.to_int() else panic("the names are numbers"))
    return
  }

  expect not [0, 1, 2, 3].any(stage => drawn.is_trapped(stage))
  expect wait.stage_count() == [0, 1, 2, 3].count(stage => drawn.is_entered(stage))
  expect wait.moments(3) == drawn.moments(3)
}

test "a random network agrees with the model" (drawn: Drawn) { expect_like_model(drawn) }

// Each stage has four bits of `links`: one for each of the first three stages, and one to finish.
fn linked(links: Int, stage: Int) -> DrawnStage {
  bits = links >> (4 * stage)
  weights: [Weight; 4] = [bits & 1, (bits >> 1) & 1, (bits >> 2) & 1, 0]
  DrawnStage { rate: (stage + 1, 2), weights, finish: (bits >> 3) & 1 }
}

// Few random networks have a trap, so this tries every way to link three stages.
test "every network of three stages agrees with the model" {
  set_time_limit(120s)
  for links in 0..1 << 12 {
    stages = [linked(links, 0), linked(links, 1), linked(links, 2), linked(links, 3)]
    expect_like_model(Drawn { stages, second_start: 0 })
  }
}

test "the stage that's named is in the trap, and not just on the way to it" {
  stages = [
    stage("choose", ["fine", "doomed"]),
    stage("fine", []),
    stage("doomed", ["ping"]),
    stage("ping", ["pong"]),
    stage("pong", ["ping"]),
  ]

  expect network(from("choose"), stages) fails Trapped { stage: "ping" }
  expect network(from("fine"), stages).stage_count() == 1
}

test "a stage that never ends, or only leads to itself, is trapped" {
  expect network(from("a"), [Stage { name: "a", rate: Fraction(0) }]) fails Trapped { stage: "a" }
  expect network(from("a"), [stage("a", ["a"])]) fails Trapped { stage: "a" }
}

test "branches to the same stage add up" {
  half = Branch { to: "a", chance: Fraction(1, 2) }
  expect network([half, half], [stage("a", ["b", "b"]), stage("b", [])]).mean() == Fraction(2)
}

test "a description that means nothing is refused" {
  a = stage("a", [])
  expect network(from("a"), [a, a]) fails Invalid.duplicate_stage("a")
  expect network(from("b"), [a]) fails Invalid.unknown_stage("b")
  expect network(from("a"), [stage("a", ["c"])]) fails Invalid.unknown_stage("c")
  expect network(from("a"), [Stage { ..a, rate: Fraction(-1) }]) fails Invalid.negative_rate("a")
  expect network([], []) fails Invalid.start_is_not_one(_)
  expect network(from("a") + from("a"), [a]) fails Invalid.start_is_not_one(_)

  twice = Stage { ..a, next: from("a") + from("a") }
  expect network(from("a"), [twice]) fails Invalid.branches_exceed_one("a")

  odd = Branch { to: "a", chance: each(Fraction(-1, 2), Fraction(3, 2)) }
  expect network(from("a"), [Stage { ..a, next: [odd] }]) fails Invalid.not_a_chance(_)
}

test "a start that falls short of 1 is refused, and so is an unknown stage that's never taken" {
  (a, half) = (stage("a", []), Fraction(1, 2))
  expect network([Branch { to: "a", chance: half }], [a]) fails Invalid.start_is_not_one(half)

  typo = Branch { to: "b", chance: Fraction(0) }
  expect network(from("a"), [Stage { ..a, next: [typo] }]) fails Invalid.unknown_stage("b")
}

test "exact thirds make a trap, and rounded ones leave a way out" {
  names: List<Str> = ["a", "b", "c"]
  expect network(from("a"), names.map(name => stage(name, names))) fails Trapped { .. }

  third = Fraction.from_float(1.0 / 3.0) else panic("it's finite")
  next = names.map(to => Branch { to, chance: third })
  wait = network(from("a"), names.map(name => Stage { name, rate: Fraction(1), next }))
  expect third == Fraction(3_333_333_333_333_333, 10_000_000_000_000_000)
  expect wait.mean() == Fraction(10_000_000_000_000_000)
}

import ./fraction { Fraction }

fn moves_to(targets: [Size]) -> List<Move> { targets.map(to => Move { to, rate: Fraction(1) }) }

test "the last check turns down a trap, a stray move and a stray or repeated start" {
  start = [Entry { stage: 0, chance: Fraction(1) }]
  expect is_chain(start, [moves_to([1]), moves_to([0, 2])])
  expect not is_chain(start, [moves_to([1]), moves_to([0, 1])])
  expect not is_chain(start, [moves_to([2])])
  expect not is_chain(start, []) and not is_chain([], [moves_to([1])])
  expect not is_chain(start[..] + start, [moves_to([1])])
}

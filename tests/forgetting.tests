// A player may not forget, even in a game with no secrets. README.md says how to write one.

import hidden_strategies { Action, BadDecision, Decision, Game, Player, Refusal, Turn, solve }

// The players take turns to take one or two stones from a pile of 7, and the last stone wins.
fn nim(taken: List<Int>, view: fn(Int) -> Text) -> Turn<List<Int>> {
  pile = 7 - taken.sum()
  player = Player.all[taken.size % 2]
  if pile == 0 {
    return :payoff(if player is :first { -1.0 } else { 1.0 })
  }

  actions = List.filled_by(min(pile, 2), index => Action {
    name: "take {index + 1}",
    next: taken + [index + 1],
  })

  :decision(Decision { player, view: view(pile), actions })
}

test "Nim is refused if a view is just the pile" {
  expect Game.new(List<Int>(), taken => nim(taken, pile => "{pile}")) fails Refusal {
    problem: :bad_decision(BadDecision { conflict: :forgotten_move, .. }),
    ..,
  }
}

test "Nim is solved if a view has the moves so far" {
  report = solve(Game.new(List<Int>(), taken => nim(taken, pile => "{pile} after {taken}")), 1000)
  expect report.value.is_near(1.0, 1e-3) and report.gap.is_near(0.0, 1e-3)
}

// max_positions is there to stop a game before it fills memory.

import hidden_strategies { Action, Decision, Game, Player, Refusal, Turn }

const prices = 100

// The players take turns to name a price, and never agree.
fn haggle(round: Int) -> Turn<Int> {
  actions = List.filled_by(prices, price => Action { name: "offer {price}", next: round + 1 })
  :decision(Decision { player: Player.all[round % 2], view: "round {round}", actions })
}

test "a wide, endless game is stopped once it has offered max_positions positions" {
  var offered = 0
  expect Game.new(0, max_positions: 1000, rules: round => {
    offered += prices
    haggle(round)
  }) fails Refusal { problem: :too_many_positions, .. }

  expect offered == 1000
}

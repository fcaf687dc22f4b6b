// max_positions and max_depth are there to stop a game before it fills memory.

import hidden_strategies { Action, Decision, Game, Player, Refusal, Turn, solve }
import ./helpers/random_games { random_game }
import ./helpers/trees { Tree, turn }

const prices = 100

// The players take turns to name a price, and never agree.
fn haggle(round: Int) -> Turn<Int> {
  actions = List.filled_by(prices, price => Action { name: "offer {price}", next: round + 1 })
  :decision(Decision { player: Player.all[round % 2], view: "round {round}", actions })
}

test "a wide, endless game is stopped once it has offered max_positions positions" {
  var offered = 0
  expect Game.new(0, max_positions: 1000, rules: round => {
    offered += prices
    haggle(round)
  }) fails Refusal { problem: :too_many_positions, .. }

  expect offered == 1000
}

fn successors(tree: Tree) -> List<Tree> {
  match tree {
    :pay(_) => []
    :draw(branches) => branches.filter(branch => branch.0 > 0.0).map(branch => branch.1)
    :ask(_, _, branches) => branches.map(branch => branch.1)
  }
}

fn positions(tree: Tree) -> Int { 1 + successors(tree).sum(next => positions(next)) }

test "the rules aren't asked again once they have named more than max_positions" (
  seed: u32,
  limit: u8,
) {
  var named = 1
  _ = Game.new(random_game(seed), max_positions: limit, rules: tree => {
    expect named <= limit
    named += successors(tree).size
    turn(tree)
  }) catch refusal {
    expect refusal.problem == :too_many_positions and named > limit
  }
}

test "a game fits a limit of just its own size" (seed: u32) {
  tree = random_game(seed)
  size = positions(tree)
  expect Game.new(tree, turn, max_positions: size) succeeds
  expect Game.new(tree, turn, max_positions: size - 1) fails Refusal {
    problem: :too_many_positions,
    ..,
  }
}

fn longest_play(tree: Tree) -> Int {
  successors(tree).map(next => 1 + longest_play(next)).max() else 0
}

test "a game fits a max_depth of just its longest play, and any that fits gives one result" (
  seed: u32,
) {
  tree = random_game(seed)
  longest = longest_play(tree)
  expected = solve(tree.game(), 3)
  for max_depth in [longest, Int.max_value()] {
    expect solve(Game.new(tree, turn, max_depth: max_depth), 3) == expected
  }

  for max_depth in 0..longest {
    expect Game.new(tree, turn, max_depth: max_depth) fails Refusal { problem: :too_deep, path }
      and path.size == max_depth + 1
  }
}

import ../tests/helpers/games { pennies }
import ../tests/helpers/trees { Tree, coin, idle, turn }

fn complaint(tree: Tree) -> Text {
  _ = tree.game() catch refusal { return "{refusal}" }
  "accepted"
}

test "positions that look alike are one situation" {
  game = pennies(1.0).game()
  expect game.views(:first) == ["hide"] and game.views(:second) == ["guess"]
}

test "the two players' views are kept apart" {
  game = coin(idle(:first, "x", ["a"]), idle(:second, "x", ["b"])).game()
  expect game.views(:first) == ["x"] and game.views(:second) == ["x"]
}

test "plays with the same last moves are merged, weighted by chance" {
  game = Tree.draw([(1.0, :pay(8.0)), (3.0, coin(:pay(-8.0), :pay(16.0)))]).game()
  expect game.endings.value == [Ending { moves: [no_move; 2], payoff: 5.0 }]
}

test "a view is arrived at by chance and the opponent's play, even if nothing is paid after it" {
  later = Tree.ask(:second, "y", [("on", coin(idle(:second, "z", ["a"]), :pay(0.0)))])
  asked = Tree.ask(:second, "x", [("on", coin(later, :pay(0.0))), ("stop", :pay(0.0))])
  opening = Tree.ask(:first, "start", [("on", asked), ("stop", :pay(0.0))])
  game = Tree.draw([(1.0, opening), (1.0, asked), (2.0, :pay(0.0))]).game()
  expect game.views(:second) == ["x", "y", "z"]
  expect game.arrivals(:second, [1.0, 0.5, 0.5]) == [0.375, 0.1875, 0.09375]
  expect game.arrivals(:first, [1.0, 0.5, 0.5, 0.5, 0.5]) == [0.25]
}

test "different actions in look-alike situations are refused, with the path to them" {
  later = Tree.ask(:first, "go", [("on", idle(:second, "x", ["a", "c"]))])
  expect complaint(coin(coin(:pay(0.0), idle(:second, "x", ["a", "b"])), later))
    == "after outcome 1, 'on': the second player, who sees 'x', is offered other actions in a "
      + "look-alike situation: 'a', 'b'"
}

test "a player who forgets their own action or an earlier view is refused" {
  later = idle(:first, "later", ["a", "b"])
  tree = each(
    Tree.ask(:first, "start", [("left", later), ("right", later)]),
    Tree.ask(:first, "later", [("a", later), ("b", :pay(0.0))]),
    coin(:ask(:first, "heads", [("on", later)]), :ask(:first, "tails", [("on", later)])),
  )
  expect complaint(tree).contains("the first player, who sees 'later', has forgotten something")
}

test "a decision needs actions, with different names" {
  expect complaint(idle(:first, "x", []))
    == "at the start: the first player, who sees 'x', has no actions"
  expect complaint(idle(:first, "x", ["a", "a"]))
    == "at the start: the first player, who sees 'x', is offered 'a' twice"
}

test "a payoff that could overflow, or isn't a number, is refused" {
  expect Tree.pay(each(1e271, -F64.infinity(), 0.0 / 0.0)).game() fails Refusal {
    problem: :bad_payoff(_),
    ..,
  }

  expect complaint(:pay(-max_payoff)) == "accepted"
}

test "chance needs weights that make probabilities" {
  weights: List<F64> = each([], [0.0], [2.0, -1.0], [F64.infinity()], [1.0, 0.0 / 0.0])
  expect Tree.draw(weights.map(weight => (weight, Tree.pay(0.0)))).game() fails Refusal {
    problem: :bad_weights,
    ..,
  }
}

test "an outcome that can't happen isn't explored" {
  game = Tree.draw([(0.0, idle(:first, "x", [])), (1.0, :pay(1.0))]).game()
  expect game.views(:first).is_empty()
}

test "a bad payoff, bad weights and too many positions each have their own message" {
  expect complaint(coin(:pay(0.0), :pay(-2e270)))
    == "after outcome 1: the payoff -2e+270 isn't within 1e+270 of 0"
  expect complaint(:draw([]))
    == "at the start: chance needs finite weights, none below 0 and one above 0"
  expect Game.new(pennies(1.0), turn, max_positions: 6) fails refusal
    and "{refusal}" == "the game has more positions than max_positions allows"
}

data Broken {}

fn broken_rules(_state: Int) -> Turn<Int> { fail Broken {} }

expect Game.new(0, broken_rules) fails Broken {}

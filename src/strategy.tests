import ../tests/helpers/games { pennies }
import ../tests/helpers/strategies { even }
import ../tests/helpers/trees { Tree, coin }

fn hider(heads: F64, tails: F64) -> Strategy {
  Strategy.new(pennies(1.0).game(), :first, (_, action) => if action == "heads" {
    heads
  } else {
    tails
  })
}

test "weights become probabilities" {
  strategy = hider(3.0, 1.0)
  expect strategy.views() == ["hide"]
  expect strategy.mix("hide") == Map<Text, F64>.of_pairs([("heads", 0.75), ("tails", 0.25)])
  expect strategy.probability("hide", "tails") == 0.25
}

test "an illegal action has no probability, and an unknown view has no answer" {
  strategy = hider(3.0, 1.0)
  expect strategy.probability("hide", "edge") == 0.0
  expect strategy.probability("guess", "heads") is none and strategy.mix("guess") is none
}

expect hider(each(0.0, -1.0, 0.0 / 0.0), 0.0) fails BadWeights { view: "hide" }

test "a best response exploits a habit, but can't see the hidden coin" {
  response = hider(1.0, 3.0).best_response()
  expect response.strategy.player == :second and response.value == 0.5
  expect response.strategy.probability("guess", "tails") == 1.0
  expect response.strategy.probability("guess", "heads") == 0.0
}

test "a best response takes the first of the actions that tie" {
  response = hider(1.0, 1.0).best_response()
  expect response.value == 0.0 and response.strategy.probability("guess", "heads") == 1.0
}

test "a best response looks past its next move, and may still lose" {
  later = Tree.ask(:first, "later", [("blunder", :pay(-9.0)), ("escape", :pay(-1.0))])
  game = Tree.ask(:first, "start", [("stop", :pay(-2.0)), ("on", later)]).game()
  response = even(game, :second).best_response()
  expect response.value == -1.0
  expect response.strategy.probability("start", "on") == 1.0
  expect response.strategy.probability("later", "escape") == 1.0
}

test "an action keeps its payoff when a look-alike situation lists it elsewhere" {
  one = Tree.ask(:first, "x", [("good", :pay(4.0)), ("bad", :pay(0.0))])
  other = Tree.ask(:first, "x", [("bad", :pay(0.0)), ("good", :pay(2.0))])
  game = coin(one, other).game()
  expect even(game, :second).best_response().value == 3.0
}

// Building a strategy from weights, and the probabilities that any strategy has.

import hidden_strategies { BadWeights, Player, Strategy, solve }
import ./helpers/games { bluffing, two_views }
import ./helpers/plain { legal_actions }
import ./helpers/random_games { random_game }

// It differs from one view or action to the next, and is 0 for some actions but never for all.
fn weight_of(view: Str, action: Str) -> F64 {
  mixed = (view + action).bytes.sum() % 5
  F64(if action == "action 0" { mixed + 1 } else { mixed })
}

test "each action is played in proportion to its own weight" (seed: u32, player: Player) {
  tree = random_game(seed)
  scale = each(1.0, 5e-324, 3e307)
  strategy = Strategy.new(tree.game(), player, (view, action) => scale * weight_of(view, action))
  for view, row in legal_actions(tree, player) {
    total = row.keys().sum(action => weight_of(view, action))
    for action, _ in row {
      expect strategy.probability(view, action) is some(share)
        and share.is_near(weight_of(view, action) / total, 1e-15)
    }
  }
}

test "bad weights are reported with their own view" {
  expect Strategy.new(two_views().game(), :first, (view, _) => if view == "next" {
    0.0
  } else {
    1.0
  }) fails BadWeights { view: "next" }
}

test "an infinite weight fails, with a message that names its view" {
  expect Strategy.new(bluffing().game(), :first, (view, action) => {
    if view == "low" and action == "bet" { F64.infinity() } else { 1.0 }
  }) fails bad
    and "{bad}" == "at 'low': a strategy needs finite weights, none below 0 and one above 0"
}

test "of two views with bad weights, the first is named, even if its weights add up to 1" {
  expect Strategy.new(bluffing().game(), :first, (view, action) => {
    if view == "low" { 0.0 } else if action == "bet" { 1.5 } else { -0.5 }
  }) fails BadWeights { view: "high" }
}

test "every strategy shares a probability of 1 among just the legal actions" (
  seed: u32,
  iterations: u8,
) {
  tree = random_game(seed)
  report = solve(tree.game(), iterations % 32)
  for strategy in [
    report.first,
    report.second,
    report.against_first.strategy,
    report.against_second.strategy,
  ] {
    legal = legal_actions(tree, strategy.player)
    expect strategy.views().sorted() == legal.keys().sorted()

    for view, mix in strategy.mixes() {
      expect mix.keys().sorted() == legal[view].keys().sorted()
      expect mix.all((_, share) => share >= 0.0) and mix.values().sum().is_near(1.0, 1e-12)
      for index in 0..4 {
        expect strategy.probability(view, "action {index}") == (mix.get("action {index}") else 0.0)
      }
    }
  }
}

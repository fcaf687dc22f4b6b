import hidden_strategies { BadWeights, Player, Strategy }
import ./helpers/plain { legal_actions }
import ./helpers/random_games { random_game }
import ./helpers/trees { Tree }

// It differs from one view or action to the next, and is 0 for some actions but never for all.
fn weight_of(view: Str, action: Str) -> F64 {
  mixed = (view + action).bytes.sum() % 5
  F64(if action == "action 0" { mixed + 1 } else { mixed })
}

test "each action is played in proportion to its own weight" (seed: u32, player: Player) {
  tree = random_game(seed)
  scale = each(1.0, 5e-324, 3e307)
  strategy = Strategy.new(tree.game(), player, (view, action) => scale * weight_of(view, action))
  for view, row in legal_actions(tree, player) {
    total = row.keys().sum(action => weight_of(view, action))
    for action, _ in row {
      expect strategy.probability(view, action) is some(share)
        and share.is_near(weight_of(view, action) / total, 1e-15)
    }
  }
}

fn two_views() -> Tree {
  later = Tree.ask(:second, "later", [("worse", :pay(2.0)), ("better", :pay(1.0))])
  :ask(:first, "start", [("stop", :pay(0.0)), ("on", :ask(:first, "next", [("on", later)]))])
}

test "bad weights are reported with their own view" {
  expect Strategy.new(two_views().game(), :first, (view, _) => if view == "next" {
    0.0
  } else {
    1.0
  }) fails BadWeights { view: "next" }
}

test "a best response takes the first action at a view that the strategy never leads to" {
  (opening, action) = each(("stop", "worse"), ("on", "better"))
  strategy = Strategy.new(
    two_views().game(),
    :first,
    (view, name) => if view == "next" or name == opening { 1.0 } else { 0.0 },
  )
  expect strategy.best_response().strategy.probability("later", action) == 1.0
}

// A branch counts however unlikely it is, since its payoff may be just as large.

import hidden_strategies { Refusal, Step, Strategy, solve }
import ./helpers/trees { Tree, coin, rarely }

// The tree comes after this many events, none of which is rare by itself.
fn after_coins(coins: Int, tree: Tree) -> Tree {
  var outer = copy tree
  for _ in 0..coins { outer = coin(:pay(0.0), outer) }
  outer
}

fn tiny() -> F64 { each(1e-14, 1e-40, 1e-269) }

test "a rare outcome's large payoff counts in full" {
  weight = tiny()
  expect solve(rarely(weight, :pay(3.0 / weight)).game(), 0).value.is_near(3.0, 1e-12)
}

test "a large payoff after many ordinary events counts in full" {
  coins = each(50, 200)
  expect solve(after_coins(coins, :pay(3.0 * 2.0.powi(coins))).game(), 0).value == 3.0
}

test "a rare decision is exploited, and then learned" {
  weight = tiny()
  choice = Tree.ask(:second, "rare", [("pay", :pay(2.0 / weight)), ("keep", :pay(0.0))])
  game = rarely(weight, choice).game()
  expect solve(game, 0).against_second.value.is_near(1.0, 1e-12)

  // Only the first iteration pays, half of the time, and it counts once in 55.
  report = solve(game, 10)
  expect report.second.probability("rare", "pay") is some(share)
    and share.is_near(0.5 / 55.0, 1e-12)
  expect report.gap.is_near(1.0 / 55.0, 1e-12)
}

test "a best response waits for a rare mistake that's worth it" {
  weight = tiny()
  risk = Tree.ask(:second, "risk", [("safe", :pay(0.0)), ("slip", :pay(3.0 / weight))])
  game = Tree.ask(:first, "start", [("stop", :pay(1.0)), ("wait", risk)]).game()
  strategy = Strategy.new(game, :second, (_, action) => if action == "slip" { weight } else { 1.0 })
  response = strategy.best_response()
  expect response.strategy.probability("start", "wait") == 1.0
  expect response.value.is_near(3.0, 1e-12)
}

test "a refusal is due even where the chance of getting there rounds to 0" {
  fault = each(Tree.pay(1e271), :draw([]), :ask(:first, "x", [("other", :pay(0.0))]))
  (tree, steps) = each(
    (rarely(tiny(), fault), 1),
    (after_coins(60, fault), 60),
    (rarely(1e-200, rarely(1e-200, fault)), 2),
    (Tree.draw([(1e300, :pay(0.0)), (5e-324, fault)]), 1),
  )
  usual = Tree.ask(:first, "x", [("usual", :pay(0.0))])
  expect coin(usual, tree).game() fails Refusal { path, .. }
    and path == List.filled(steps + 1, Step.outcome(1))
}

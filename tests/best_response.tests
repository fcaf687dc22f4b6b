// Best responses and gaps, against trying every plan.

import hidden_strategies { Player, Strategy, solve }
import ./helpers/games { two_views }
import ./helpers/plain { most_winnings, winnings }
import ./helpers/random_games { random_game }

test "a report's values are those that trying every plan finds" (seed: u32, iterations: u8) {
  tree = random_game(seed, max_views: 6)
  report = solve(tree.game(), iterations % 8)
  first = report.first.mixes()
  second = report.second.mixes()
  from_first = most_winnings(tree, :second, first)
  from_second = most_winnings(tree, :first, second)

  expect report.value.is_near(winnings(tree, :first, first, second), 1e-12)
  expect report.against_first.value.is_near(from_first, 1e-12)
  expect report.against_second.value.is_near(from_second, 1e-12)
  expect report.gap.is_near(from_first + from_second, 1e-12) and report.gap >= -1e-12
}

test "a best response wins what it says" (seed: u32, player: Player, weights: [u8; 3]) {
  tree = random_game(seed)
  strategy = Strategy.new(tree.game(), player, (view, action) => {
    if action == "action 0" { 1.0 } else { F64(weights[view.size % 3]) }
  })

  response = strategy.best_response()
  won = winnings(tree, player.opponent(), response.strategy.mixes(), strategy.mixes())
  expect won.is_near(response.value, 1e-12)
}

test "a best response takes the first action at a view that the strategy never leads to" {
  (opening, action) = each(("stop", "worse"), ("on", "better"))
  strategy = Strategy.new(
    two_views().game(),
    :first,
    (view, name) => if view == "next" or name == opening { 1.0 } else { 0.0 },
  )
  expect strategy.best_response().strategy.probability("later", action) == 1.0
}

import hidden_strategies { Player, Strategy, solve }
import ./helpers/plain { legal_actions, most_winnings, winnings }
import ./helpers/random_games { random_game }

test "a report's values are those that trying every plan finds" (seed: u32, iterations: u8) {
  tree = random_game(seed, max_views: 6)
  report = solve(tree.game(), iterations % 8)
  first = report.first.mixes()
  second = report.second.mixes()
  from_first = most_winnings(tree, :second, first)
  from_second = most_winnings(tree, :first, second)

  expect report.value.is_near(winnings(tree, :first, first, second), 1e-12)
  expect report.against_first.value.is_near(from_first, 1e-12)
  expect report.against_second.value.is_near(from_second, 1e-12)
  expect report.gap.is_near(from_first + from_second, 1e-12) and report.gap >= -1e-12
}

test "a best response wins what it says" (seed: u32, player: Player, weights: [u8; 3]) {
  tree = random_game(seed)
  strategy = Strategy.new(tree.game(), player, (view, action) => {
    if action == "action 0" { 1.0 } else { F64(weights[view.size % 3]) }
  })

  response = strategy.best_response()
  won = winnings(tree, player.opponent(), response.strategy.mixes(), strategy.mixes())
  expect won.is_near(response.value, 1e-12)
}

test "every strategy shares a probability of 1 among just the legal actions" (
  seed: u32,
  iterations: u8,
) {
  tree = random_game(seed)
  report = solve(tree.game(), iterations % 32)
  for strategy in [
    report.first,
    report.second,
    report.against_first.strategy,
    report.against_second.strategy,
  ] {
    legal = legal_actions(tree, strategy.player)
    expect strategy.views().sorted() == legal.keys().sorted()

    for view, mix in strategy.mixes() {
      expect mix.keys().sorted() == legal[view].keys().sorted()
      expect mix.all((_, share) => share >= 0.0) and mix.values().sum().is_near(1.0, 1e-12)
      for index in 0..4 {
        expect strategy.probability(view, "action {index}") == (mix.get("action {index}") else 0.0)
      }
    }
  }
}

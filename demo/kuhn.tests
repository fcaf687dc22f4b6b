// The expected numbers are from Kuhn's own solution of the game (1950).

import hidden_strategies { Matchup, Solver, Strategy, solve }

fn plays(strategy: Strategy, view: Str, action: Str, expected: F64) -> Bool {
  strategy.probability(view, action) is some(found) and found.is_near(expected, 2e-3)
}

test "the first player loses 1/18 a hand" {
  report = solve(game(), 3000)
  expect report.value.is_near(-1.0 / 18.0, 1e-5) and 0.0 <= report.gap < 2e-4
}

test "the first player bets a king three times as often as they bluff with a jack" {
  first = solve(game(), 3000).first
  bluff = first.probability("jack", "bet") else panic("a jack can be dealt")
  expect plays(first, "king", "bet", 3.0 * bluff) and plays(first, "queen", "bet", 0.0)
  expect plays(first, "queen check bet", "call", bluff + 1.0 / 3.0)
}

test "the second player finds their only balanced strategy" {
  second = solve(game(), 3000).second
  expect plays(second, "jack check", "bet", 1.0 / 3.0) and plays(second, "jack bet", "call", 0.0)
  expect plays(second, "queen check", "bet", 0.0) and plays(second, "queen bet", "call", 1.0 / 3.0)
  expect plays(second, "king check", "bet", 1.0) and plays(second, "king bet", "call", 1.0)
}

test "a caller can measure a strategy of their own" {
  timid =
    Strategy.new(game(), :first, (_, action) => if action is "check" | "fold" { 1.0 } else { 0.0 })
  expect timid.best_response().value.is_near(1.0, 1e-15)
}

test "batches with reports between them end in the same report as one run" {
  var solver = Solver.new(game())
  for batch in [1, 0, 7, 42] {
    solver.run(batch)
    _ = solver.report()
  }

  expect solver.report() == solve(game(), 50)
}

test "even play leaks most by folding a king" {
  even = Player.all.map(player => Strategy.new(game(), player, (_, _) => 1.0))
  matchup = Matchup.new(even[0], even[1])
  expect matchup.value.is_near(1.0 / 8.0, 1e-12)

  king = matchup.at(:first, "king") else panic("a king can be dealt")
  expect king.worths["check"].is_near(0.75, 1e-12) and king.worths["bet"].is_near(1.5, 1e-12)
  expect king.best_worths.all((_, worth) => worth.is_near(1.5, 1e-12))
  expect king.leak.is_near(0.0, 1e-12)

  (player, total, view, largest) = each(
    (Player.first, 3.0 / 8.0, "king check bet", 1.0 / 8.0),
    (Player.second, 13.0 / 24.0, "king bet", 1.0 / 4.0),
  )
  ranking = matchup.ranking(player)
  expect ranking.sum(found => found.leak).is_near(total, 1e-12)
  expect ranking[0].view == view and ranking[0].leak.is_near(largest, 1e-12)
}

test "the second player loses nothing by playing with 3 faces, and the solver isn't affected" {
  var solver = Solver.new(game())
  solver.run(10_000)
  rounded = solver.average(:second).rounded(3)
  for (card, bets, calls) in [("jack", 1.0, 0.0), ("queen", 0.0, 1.0), ("king", 3.0, 3.0)] {
    expect rounded.probability("{card} check", "bet") == bets / 3.0
    expect rounded.probability("{card} bet", "call") == calls / 3.0
  }

  expect rounded.best_response().value.is_near(-1.0 / 18.0, 1e-12)

  solver.run(1000)
  expect solver.report() == solve(game(), 11_000)
}

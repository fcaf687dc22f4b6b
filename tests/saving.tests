// A strategy that's saved, and built again with its probabilities as the weights.

import hidden_strategies { Matchup, Player, Strategy, solve }
import random
import ./helpers/games { picking }
import ./helpers/leduc { leduc_game }
import ./helpers/random_games { random_game }
import ./helpers/strategies { average_of, picker, reloaded, shares }

test "weights that are already probabilities stay as they are" {
  given = each([0.3, 0.3, 0.4], [0.0, 0.1, 0.9])
  expect shares(picker(given), "pick") == given
}

test "weights that only nearly add up to 1 are played in proportion" {
  expect shares(picker([0.333; 3]), "pick").all(share => share.is_near(1.0 / 3.0, 1e-15))
  expect shares(picker([each(0.5 - 1e-14, 0.5 + 1e-14); 2]), "pick") == [0.5, 0.5]
}

test "every way to share 10 faces among three actions comes back exactly" {
  for a in 0..=10 {
    for b in 0..=10 - a {
      rounded = picker([F64(a), F64(b), F64(10 - a - b)]).rounded(10)
      expect reloaded(picking(3), rounded).mixes() == rounded.mixes()
    }
  }
}

test "saving a strategy doesn't change how it's rounded" {
  twenty = picker([0.0, 13.0, 7.0]).rounded(20)
  expect shares(each(twenty, reloaded(picking(3), twenty)).rounded(10), "pick") == [0.0, 0.7, 0.3]
}

fn bits(strategy: Strategy) -> List<u64> {
  strategy.mixes().values().flat_map(mix => mix.values().map(share => share.bits()))
}

test "every kind of strategy comes back bit for bit" (seed: u32, iterations: u8, player: Player) {
  var rng = random.new(seed)
  game = random_game(seed).game()
  report = solve(game, iterations % 16)
  average = average_of(report, player)
  scales = [-0.0, 5e-324, 1e-310, 1e-17, 1.0, 1.0, 1e300]
  own = Strategy.new(game, player, (_, action) => {
    if action == "action 0" { 1.0 } else { rng.float() * scales[rng.below(scales.size)] }
  })

  for strategy in [average, average.best_response().strategy, own] {
    rounded = strategy.rounded(1 + rng.below(1_000_000))
    expect bits(reloaded(game, strategy)) == bits(strategy)
    expect bits(reloaded(game, rounded)) == bits(rounded)
  }
}

test "a wide view comes back bit for bit, though its total is further from 1" {
  game = picking(each(7, 1000, 30_000))
  even = solve(game, 0).first
  expect bits(reloaded(game, even)) == bits(even)
}

test "saved averages come back exactly, and are measured the same" {
  game = leduc_game()
  report = solve(game, 1000)
  first = reloaded(game, report.first)
  second = reloaded(game, report.second)
  expect first.mixes() == report.first.mixes() and second.mixes() == report.second.mixes()
  expect first.best_response().value == report.against_first.value
  expect second.best_response().value == report.against_second.value
  expect Matchup.new(first, second).value == report.value
}

// Matchups of random games, against the plain versions and the rules that must always hold.

import hidden_strategies { Game, Matchup, Player, Solver, Strategy, solve }
import random
import ./helpers/leduc { leduc_game }
import ./helpers/plain { after_action, most_winnings, spots, winnings }
import ./helpers/random_games { random_game }
import ./helpers/strategies { appraisal }
import ./helpers/trees { Tree }

// Every action but the first is often never played, so each player avoids some views.
fn drawn(game: Game, player: Player, seed: u32, weights: [F64] = [0.0, 0.3, 1.0, 2.0]) -> Strategy {
  var rng = random.new(seed)
  Strategy.new(game, player, (_, action) => {
    if action == "action 0" { 1.0 } else { weights[rng.below(weights.size)] }
  })
}

test "every number is the one that walking the tree and trying every plan finds" (
  seed: u32,
  player: Player,
) {
  tree = random_game(seed, max_views: 6)
  ours = drawn(tree.game(), player, seed)
  theirs = drawn(tree.game(), player.opponent(), ~seed)
  matchup = Matchup.new(ours, theirs)
  own = ours.mixes()
  other = theirs.mixes()
  all = spots(tree, player, own, other)

  for view, mix in own {
    found = appraisal(matchup, player, view)
    possible = all.filter(spot => spot.view == view and spot.luck > 0.0)
    frequency = possible.sum(spot => spot.luck * spot.own_share)
    expect found.view == view and found.frequency.is_near(frequency, 1e-12)
    if possible.is_empty() {
      expect found.worths.is_empty() and found.best_worths.is_empty() and found.loss is none
      expect found.frequency == 0.0 and found.leak == 0.0
      continue
    }

    expect found.worths.keys() == mix.keys() and found.best_worths.keys() == mix.keys()
    var largest = -F64.infinity(), average = 0.0
    for action, share in mix {
      rest = after_action(possible, action)
      best = most_winnings(rest, player, other)
      expect found.worths[action].is_near(winnings(rest, player, own, other), 1e-12)
      expect found.best_worths[action].is_near(best, 1e-12)
      largest = max(largest, best)
      average += share * best
    }

    expect found.loss is some(loss) and loss.is_near(largest - average, 1e-12)
    expect found.leak.is_near(frequency * (largest - average), 1e-12)
  }
}

fn total_leak(matchup: Matchup, player: Player) -> F64 {
  matchup.ranking(player).sum(found => found.leak)
}

test "a player's leaks add up to what the best response would gain" (seed: u32, player: Player) {
  tree = random_game(seed)
  ours = drawn(tree.game(), player, seed)
  theirs = drawn(tree.game(), player.opponent(), ~seed)
  gain = theirs.best_response().value - winnings(tree, player, ours.mixes(), theirs.mixes())
  expect total_leak(Matchup.new(ours, theirs), player).is_near(gain, 1e-12)
}

test "a report's leaks add up to its gap" (seed: u32, iterations: u8) {
  report = solve(random_game(seed).game(), iterations % 32)
  matchup = Matchup.new(report.first, report.second)
  expect (total_leak(matchup, :first) + total_leak(matchup, :second)).is_near(report.gap, 1e-12)
}

test "the best response picks an action with the largest best worth" (seed: u32, player: Player) {
  game = random_game(seed).game()
  theirs = drawn(game, player.opponent(), seed)
  response = theirs.best_response().strategy
  for found in Matchup.new(drawn(game, player, ~seed), theirs).ranking(player) {
    for action, worth in found.best_worths {
      if response.probability(found.view, action) == 1.0 {
        expect worth == found.best_worths.values().max()
      }
    }
  }

  expect Matchup.new(response, theirs).ranking(player).all(found => found.leak == 0.0)
}

const extremes: List<F64> = [5e-324, 2e-323, 1e-310, 1e-162, 1e-20, 0.3, 1.0, 1e300]

fn made_extreme(tree: Tree, edit rng: random.Rng) -> Tree {
  match tree {
    :pay(payoff) => :pay(payoff.sign() * [0.0, 5e-324, 1.0, 1e270, 1e270][rng.below(5)])
    :draw(branches) => :draw(branches.map(((_, next)) => {
      (extremes[rng.below(extremes.size)], made_extreme(next, edit rng))
    }))
    :ask(player, view, branches) =>
      :ask(player, view, branches.map(((name, next)) => (name, made_extreme(next, edit rng))))
  }
}

test "no number is NaN or infinite, and no loss is below 0, at the edges of F64" (seed: u32) {
  var rng = random.new(seed)
  game = made_extreme(random_game(seed), edit rng).game()
  matchup = Matchup.new(drawn(game, :first, seed, extremes), drawn(game, :second, ~seed, extremes))
  expect matchup.value.is_finite()
  for found in matchup.ranking(:first) + matchup.ranking(:second) {
    expect 0.0 <= found.frequency <= 1.0 and 0.0 <= found.leak < F64.infinity()
    expect (found.worths.values() + found.best_worths.values()).all(worth => worth.is_finite())
    if found.loss is some(loss) { expect 0.0 <= loss < F64.infinity() }
  }
}

test "in Leduc, a report's leaks add up to its gap, and a matchup doesn't affect later iterations" {
  game = leduc_game()
  var solver = Solver.new(game)
  solver.run(1000)
  report = solver.report()
  matchup = Matchup.new(report.first, report.second)
  all = matchup.ranking(:first) + matchup.ranking(:second)
  expect matchup.value == report.value
  expect all.sum(found => found.leak).is_near(report.gap, 1e-12)

  perfect = Matchup.new(report.first, report.against_first.strategy).ranking(:second)
  expect perfect.size == 144 and perfect.all(found => found.leak == 0.0)

  solver.run(1000)
  expect solver.report() == solve(game, 2000)
}

// Strategies that are rounded to the faces of a die.

import hidden_strategies { BadDie, Matchup, Player, Strategy, solve }
import ./helpers/games { bluffing }
import ./helpers/leduc { leduc_game }
import ./helpers/plain { winnings }
import ./helpers/random_games { random_game }
import ./helpers/strategies { average_of, even, picker, shares }
import ./helpers/trees { Tree }

test "the first game costs nothing to play with 6 faces" {
  report = solve(bluffing().game(), 10_000)
  first = report.first.rounded(6)
  second = report.second.rounded(6)
  expect shares(first, "high") == [1.0, 0.0] and first.mixes()["high"].keys() == ["bet", "fold"]
  expect first.probability("low", "bet") == 2.0 / 6.0
  expect second.probability("facing a bet", "call") == 4.0 / 6.0
  expect Matchup.new(first, second).value.is_near(1.0 / 3.0, 1e-12)
  expect first.best_response().value.is_near(-1.0 / 3.0, 1e-12)
  expect second.best_response().value.is_near(1.0 / 3.0, 1e-12)
}

test "the first game leaks a little with 10 faces" {
  report = solve(bluffing().game(), 10_000)
  first = report.first.rounded(10)
  second = report.second.rounded(10)
  expect shares(first, "low") == [0.3, 0.7] and second.probability("facing a bet", "call") == 0.7
  expect first.best_response().value.is_near(-0.3, 1e-12)
  expect second.best_response().value.is_near(0.35, 1e-12)

  matchup = Matchup.new(first, second)
  expect matchup.value.is_near(0.335, 1e-12)
  expect matchup.at(:first, "low") is some(low) and low.leak.is_near(0.015, 1e-12)
  expect matchup.at(:second, "facing a bet") is some(facing) and facing.leak.is_near(0.035, 1e-12)
}

test "with 1 face, nobody bluffs or folds to a bet" {
  report = solve(bluffing().game(), 10_000)
  expect shares(report.first.rounded(1), "high") == [1.0, 0.0]
  expect shares(report.first.rounded(1), "low") == [0.0, 1.0]
  expect shares(report.second.rounded(1), "facing a bet") == [1.0, 0.0]
}

// The second player doesn't see the first's pick. A win pays 1, but rock wins 2 from scissors.
fn rock_paper_scissors() -> Tree {
  :ask(:first, "pick", [
    ("rock", reply(0.0, -1.0, 2.0)),
    ("paper", reply(1.0, 0.0, -1.0)),
    ("scissors", reply(-2.0, 1.0, 0.0)),
  ])
}

fn reply(if_rock: F64, if_paper: F64, if_scissors: F64) -> Tree {
  :ask(:second, "pick", [
    ("rock", :pay(if_rock)),
    ("paper", :pay(if_paper)),
    ("scissors", :pay(if_scissors)),
  ])
}

test "rounding costs less than nothing when it lands on the balance" {
  average = average_of(solve(rock_paper_scissors().game(), 10_000), each(Player.all))
  for at, share in [0.25, 0.5, 0.25] { expect shares(average, "pick")[at].is_near(share, 0.001) }
  expect average.best_response().value > 0.0

  rounded = average.rounded(4)
  expect shares(rounded, "pick") == [0.25, 0.5, 0.25] and rounded.best_response().value == 0.0
}

test "dust gets no face, and the original keeps it" {
  original = picker([62.0, 27.0, 11.0, 1e-7, 0.0])
  rounded = original.rounded(10)
  expect shares(rounded, "pick") == [0.6, 0.3, 0.1, 0.0, 0.0]
  expect shares(rounded.rounded(each(10, 20)), "pick") == [0.6, 0.3, 0.1, 0.0, 0.0]
  expect shares(original, "pick")[3] > 0.0
}

test "a view that the strategy never leads to is rounded too" {
  later = Tree.ask(:first, "later", [("a", :pay(0.0)), ("b", :pay(0.0)), ("c", :pay(0.0))])
  game = Tree.ask(:first, "start", [("stop", :pay(0.0)), ("go", later)]).game()
  rounded = Strategy
    .new(game, :first, (_, action) => match action {
      "go" => 0.0
      "a" => 2.0
      else => 1.0
    })
    .rounded(5)
  expect shares(rounded, "start") == [1.0, 0.0] and shares(rounded, "later") == [0.6, 0.2, 0.2]
}

test "where even actions can't share the die evenly, no play is lost or counted twice" {
  expect shares(picker([1.0, 1.0, 1.0]).rounded(10), "pick") == [0.4, 0.3, 0.3]
  expect shares(picker([1.0, 1.0]).rounded(5), "pick") == [0.6, 0.4]

  even = picker(List.filled(each(1..=8), 1.0))
  expect even.rounded(each(1..=12)).best_response().value.is_near(-1.0, 1e-12)
}

fn without_views() -> Strategy { even(Tree.pay(1.0).game(), :second) }

expect without_views().rounded(each(1, 7, 1_000_000)).views().is_empty()

test "a die has from 1 to 1,000,000 faces" {
  faces = each(0, -6, 1_000_001, Int.min_value(), Int.max_value())
  expect each(picker([1.0, 2.0]), without_views()).rounded(faces) fails bad
    and bad == BadDie { faces }
    and "{bad}" == "a die has from 1 to 1,000,000 faces, not {faces}"
}

type Faces = Int where 1 <= it <= 1_000_000

test "a rounded average has the same views and actions, on whole faces that fill the die" (
  seed: u32,
  iterations: u8,
  player: Player,
  faces: Faces,
) {
  tree = random_game(seed)
  report = solve(tree.game(), iterations % 8)
  original = average_of(report, player)
  rounded = original.rounded(faces)
  expect rounded.player == player and rounded.views() == original.views()
  expect rounded.rounded(faces).mixes() == rounded.mixes()

  before = original.mixes()
  for view, mix in rounded.mixes() {
    expect mix.keys() == before[view].keys()
    var used = 0.0
    for action, share in mix {
      count = (share * F64(faces)).round()
      expect share == count / F64(faces) and (count - before[view][action] * F64(faces)).abs() < 1.0
      used += count
    }

    expect used == F64(faces)
  }

  response = rounded.best_response()
  won = winnings(tree, player.opponent(), response.strategy.mixes(), rounded.mixes())
  expect response.value.is_near(won, 1e-12)
}

test "rounding leaves a best response as it is" {
  report = solve(leduc_game(), 100)
  for response in [report.against_first.strategy, report.against_second.strategy] {
    for faces in [1, 7, 1_000_000] { expect response.rounded(faces).mixes() == response.mixes() }
  }
}

test "every roll has one action at every view of a rounded average" {
  report = solve(leduc_game(), 1000)
  for faces in [1, 2, 6, 10, 20, 100, 1_000_000] {
    for average in [report.first, report.second] {
      expect average.rounded(faces).mixes().all((_, mix) => mix.values().sum().is_near(1.0, 1e-15))
    }
  }
}

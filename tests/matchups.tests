// Small matchups, worked out by hand.

import hidden_strategies { Game, Matchup, Player, Strategy, solve }
import ./helpers/games { bluffing }
import ./helpers/random_games { random_game }
import ./helpers/strategies { appraisal, are_near, costs, even, even_matchup }
import ./helpers/trees { Tree, idle, turn }

// Always bets at "high", and half of the time at "low".
fn bluffer() -> Strategy {
  Strategy.new(bluffing().game(), :first, (view, action) => {
    if view == "high" and action == "fold" { 0.0 } else { 1.0 }
  })
}

// Calls a quarter of the time.
fn caller() -> Strategy {
  Strategy.new(bluffing().game(), :second, (_, action) => if action == "call" { 1.0 } else { 3.0 })
}

test "the value is the first player's, whichever strategy is given first" {
  matchup = each(Matchup.new(bluffer(), caller()), Matchup.new(caller(), bluffer()))
  expect matchup.value.is_near(7.0 / 16.0, 1e-12)
}

test "a report's strategies have exactly the report's value" (seed: u32, iterations: u8) {
  report = solve(random_game(seed).game(), iterations % 8)
  expect Matchup.new(report.first, report.second).value == report.value
  expect Matchup.new(report.second, report.first).value == report.value
}

test "two strategies of one player fail as that, even if their games differ" {
  player = each(Player.all)
  other = bluffing(each(2.0, 3.0)).game()
  expect Matchup.new(even(bluffing().game(), player), even(other, player)) fails mismatch
    and mismatch == :same_player(player)
    and "{mismatch}" == "both strategies are the {player.name} player's"
}

test "other payoffs, weights or orders of actions make a different game" {
  other = each(bluffing(3.0), bluffing(high_weight: 2.0), bluffing(is_fold_first: true)).game()
  expect Matchup.new(bluffer(), even(other, :second)) fails mismatch
    and mismatch == :different_games
    and "{mismatch}" == "the strategies are from different games"
}

test "games that pay nothing still differ in their views, actions and chances" {
  player = each(Player.all)
  x = idle(player, "x", ["a", "b"])
  y = idle(player, "y", ["a", "b"])
  other = each(
    Tree.draw([(1.0, x), (2.0, y)]),
    :draw([(1.0, y), (1.0, x)]),
    :draw([(1.0, x), (1.0, idle(player, "z", ["a", "b"]))]),
    :draw([(1.0, x), (1.0, idle(player, "y", ["b", "a"]))]),
    :draw([(1.0, x), (1.0, idle(player, "y", ["a", "c"]))]),
    :draw([(1.0, x), (1.0, idle(player, "y", ["a"]))]),
    :draw([(1.0, x), (1.0, idle(player.opponent(), "y", ["a", "b"]))]),
    x,
  )
  one = even(Tree.draw([(1.0, x), (1.0, y)]).game(), :first)
  expect Matchup.new(one, even(other.game(), :second)) fails :different_games
  expect Matchup.new(even(other.game(), :second), one) fails :different_games
}

test "a game that's built again is the same game, whatever its limits" {
  again = Game.new(bluffing(), turn, max_positions: each(none, 100), max_depth: 50)
  expect Matchup.new(bluffer(), even(again, :second)).value.is_near(3.0 / 8.0, 1e-12)
}

test "weights in the same proportion make the same game" {
  sevens = bluffing(high_weight: 7.0, low_weight: 7.0).game()
  expect Matchup.new(even(bluffing().game(), :first), even(sevens, :second)).value == -0.25
}

test "each view has a frequency, worths, a loss and a leak, for the player who decides there" {
  matchup = each(Matchup.new(bluffer(), caller()), Matchup.new(caller(), bluffer()))
  high = appraisal(matchup, :first, "high")
  low = appraisal(matchup, :first, "low")
  facing = appraisal(matchup, :second, "facing a bet")

  expect are_near(high.worths, [("bet", 5.0 / 4.0), ("fold", -1.0)])
  expect are_near(low.worths, [("bet", 1.0 / 4.0), ("fold", -1.0)])
  expect are_near(facing.worths, [("call", -2.0 / 3.0), ("fold", -1.0)])
  expect [high, low, facing].all(found => found.best_worths == found.worths)
  expect costs(high, 1.0 / 2.0, 0.0, 0.0)
  expect costs(low, 1.0 / 2.0, 5.0 / 8.0, 5.0 / 16.0)
  expect costs(facing, 3.0 / 4.0, 1.0 / 4.0, 3.0 / 16.0)
}

test "an illegal action has no worth, and a view that the player never has gives nothing" {
  matchup = Matchup.new(bluffer(), caller())
  low = appraisal(matchup, :first, "low")
  expect low.worths.get("call") is none and low.best_worths.get("call") is none
  expect matchup.at(:first, "facing a bet") is none
}

fn folder() -> Strategy {
  Strategy.new(bluffing().game(), :first, (_, action) => if action == "fold" { 1.0 } else { 0.0 })
}

test "a view that the opponent never leads to has no worths and no loss" {
  matchup = Matchup.new(folder(), caller())
  expect matchup.value.is_near(-1.0, 1e-12)
  expect appraisal(matchup, :first, "high").leak.is_near(9.0 / 8.0, 1e-12)
  expect appraisal(matchup, :first, "low").leak.is_near(5.0 / 8.0, 1e-12)

  facing = appraisal(matchup, :second, "facing a bet")
  expect facing.frequency == 0.0 and facing.leak == 0.0 and facing.loss is none
  expect facing.worths.is_empty() and facing.best_worths.is_empty()
}

fn guess(if_heads: F64) -> Tree {
  :ask(:first, "guess", [("heads", :pay(if_heads)), ("tails", :pay(-if_heads))])
}

// The first player always stops, and never gets to guess a hidden coin.
fn stopping() -> Matchup {
  coin = Tree.draw([(3.0, guess(4.0)), (1.0, guess(-4.0))])
  game = Tree.ask(:first, "start", [("stop", :pay(1.0)), ("go", coin)]).game()
  first = Strategy.new(game, :first, (_, action) => if action == "go" { 0.0 } else { 1.0 })
  Matchup.new(first, even(game, :second))
}

test "a best worth goes on perfectly, but can't see a secret" {
  matchup = stopping()
  start = appraisal(matchup, :first, "start")
  expect matchup.value.is_near(1.0, 1e-12)
  expect are_near(start.worths, [("stop", 1.0), ("go", 0.0)])
  expect are_near(start.best_worths, [("stop", 1.0), ("go", 2.0)])
  expect costs(start, 1.0, 1.0, 1.0)
}

test "a view that only the player's own play avoids still has its worths and its loss" {
  avoided = appraisal(stopping(), :first, "guess")
  expect avoided.frequency == 0.0 and avoided.leak == 0.0 and costs(avoided, 0.0, 2.0, 0.0)
  expect are_near(avoided.worths, [("heads", 2.0), ("tails", -2.0)])
}

test "rounding takes no frequency above 1, and no loss below 0" {
  width = each(2..30)
  choice = Tree.ask(:first, "x", List.filled_by(width, index => ("{index}", Tree.pay(0.7))))
  game = Tree.draw(List.filled(width, (1.0, choice))).game()
  found = appraisal(even_matchup(game), :first, "x")
  expect 1.0 - 1e-12 <= found.frequency <= 1.0 and found.loss == 0.0
}

fn ranked_views(matchup: Matchup, player: Player) -> List<Text> {
  matchup.ranking(player).map(found => found.view)
}

test "a ranking has all of a player's views, with the largest leak first" {
  expect ranked_views(Matchup.new(bluffer(), caller()), :first) == ["low", "high"]
  expect ranked_views(Matchup.new(folder(), caller()), :second) == ["facing a bet"]
  expect ranked_views(stopping(), :first) == ["start", "guess"]
  expect stopping().ranking(:second).is_empty()
}

test "equal leaks keep the order of their views" {
  // The names count down, and the leaks take three sizes in turn.
  branches = List.filled_by(90, index => {
    actions: List<(Text, Tree)> = [("keep", :pay(0.0)), ("win", :pay(F64(index % 3)))]
    (1.0, Tree.ask(:first, "{99 - index}", actions))
  })

  game = Tree.draw(branches).game()
  expect ranked_views(even_matchup(game), :first)
    == List.filled_by(90, at => "{99 - (at % 30 * 3 + 2 - at / 30)}")
}

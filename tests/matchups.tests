// Small matchups, worked out by hand.

import hidden_strategies { Game, Matchup, Player, Strategy, solve }
import ../src/trees { Tree, turn }
import ./random_games { random_game }

// README.md's first game.
fn bluffing(stake: F64 = 2.0, high_weight: F64 = 1.0, is_fold_first: Bool = false) -> Tree {
  :draw([
    (high_weight, dealt("high", stake, is_fold_first)),
    (1.0, dealt("low", -stake, is_fold_first)),
  ])
}

fn dealt(card: Str, showdown: F64, is_fold_first: Bool) -> Tree {
  var replies: List<(Text, Tree)> = [("call", :pay(showdown)), ("fold", :pay(1.0))]
  if is_fold_first { replies.reverse() }
  :ask(:first, card, [("bet", :ask(:second, "facing a bet", replies)), ("fold", :pay(-1.0))])
}

fn even(game: Game, player: Player) -> Strategy { Strategy.new(game, player, (_, _) => 1.0) }

// Always bets at "high", and half of the time at "low".
fn bluffer() -> Strategy {
  Strategy.new(bluffing().game(), :first, (view, action) => {
    if view == "high" and action == "fold" { 0.0 } else { 1.0 }
  })
}

// Calls a quarter of the time.
fn caller() -> Strategy {
  Strategy.new(bluffing().game(), :second, (_, action) => if action == "call" { 1.0 } else { 3.0 })
}

test "the value is the first player's, whichever strategy is given first" {
  matchup = each(Matchup.new(bluffer(), caller()), Matchup.new(caller(), bluffer()))
  expect matchup.value.is_near(7.0 / 16.0, 1e-12)
}

test "a report's strategies have exactly the report's value" (seed: u32, iterations: u8) {
  report = solve(random_game(seed).game(), iterations % 8)
  expect Matchup.new(report.first, report.second).value == report.value
  expect Matchup.new(report.second, report.first).value == report.value
}

test "two strategies of one player fail as that, even if their games differ" {
  player = each(Player.all)
  other = bluffing(each(2.0, 3.0)).game()
  expect Matchup.new(even(bluffing().game(), player), even(other, player)) fails mismatch
    and mismatch == :same_player(player)
    and "{mismatch}" == "both strategies are the {player.name} player's"
}

test "other payoffs, weights or orders of actions make a different game" {
  other = each(bluffing(3.0), bluffing(high_weight: 2.0), bluffing(is_fold_first: true)).game()
  expect Matchup.new(bluffer(), even(other, :second)) fails mismatch
    and mismatch == :different_games
    and "{mismatch}" == "the strategies are from different games"
}

fn idle(player: Player, view: Str, names: [Str]) -> Tree {
  :ask(player, view, names.map(name => (Text(name), Tree.pay(0.0))))
}

test "games that pay nothing still differ in their views, actions and chances" {
  player = each(Player.all)
  x = idle(player, "x", ["a", "b"])
  y = idle(player, "y", ["a", "b"])
  other = each(
    Tree.draw([(1.0, x), (2.0, y)]),
    :draw([(1.0, y), (1.0, x)]),
    :draw([(1.0, x), (1.0, idle(player, "z", ["a", "b"]))]),
    :draw([(1.0, x), (1.0, idle(player, "y", ["b", "a"]))]),
    :draw([(1.0, x), (1.0, idle(player, "y", ["a", "c"]))]),
    :draw([(1.0, x), (1.0, idle(player, "y", ["a"]))]),
    :draw([(1.0, x), (1.0, idle(player.opponent(), "y", ["a", "b"]))]),
    x,
  )
  one = even(Tree.draw([(1.0, x), (1.0, y)]).game(), :first)
  expect Matchup.new(one, even(other.game(), :second)) fails :different_games
  expect Matchup.new(even(other.game(), :second), one) fails :different_games
}

test "a game that's built again is the same game, whatever its limits" {
  again = Game.new(bluffing(), turn, max_positions: each(none, 100), max_depth: 50)
  expect Matchup.new(bluffer(), even(again, :second)).value.is_near(3.0 / 8.0, 1e-12)
}

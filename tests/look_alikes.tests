// Views and names are compared whole and exactly, however long they are or alike they seem.

import hidden_strategies { BadDecision, Player, Refusal, solve }
import ./helpers/strategies { average_of }
import ./helpers/trees { Tree, coin }

// Returns two texts that a shortened or tidied copy would confuse.
fn near_twins() -> (Text, Text) {
  long = "seen ".repeat(each(50, 20_000))
  each(
    ("{long}a", "{long}b"),
    ("a{long}", "b{long}"),
    ("{long}a{long}", "{long}b{long}"),
    ("ace", "Ace"),
    ("ace", "ace "),
    ("ace", "\nace"),
    ("ace", "ace\0"),
    ("", " "),
    ("1", "01"),
    ("ab", "ba"),
    ("\u{e9}", "e\u{301}"),
  )
}

// The player wins 1 by the right action, and loses 1 by the wrong one.
fn quiz(player: Player, view: Str, right: Str, wrong: Str) -> Tree {
  prize = if player is :first { 1.0 } else { -1.0 }
  :ask(player, view, [(right, :pay(prize)), (wrong, :pay(-prize))])
}

test "views that differ at all get strategies of their own" {
  (one, other) = near_twins()
  player = each(Player.all)
  game = coin(quiz(player, one, "a", "b"), quiz(player, other, "b", "a")).game()
  report = solve(game, 10)
  strategy = average_of(report, player)
  expect game.views(player) == [one, other]
  expect strategy.probability(one, "a") is some(share) and share > 0.9
  expect strategy.probability(other, "b") is some(share) and share > 0.9
}

test "views that differ at all may offer different actions" {
  (one, other) = near_twins()
  game = coin(quiz(:first, one, "a", "b"), quiz(:first, other, "c", "d")).game()
  strategy = solve(game, 0).first
  expect strategy.probability(one, "a") == 0.5 and strategy.probability(one, "c") == 0.0
  expect strategy.probability(other, "a") == 0.0 and strategy.probability(other, "c") == 0.5
}

test "a strategy doesn't answer for a view or an action that's only close to its own" {
  (one, other) = near_twins()
  strategy = solve(quiz(:first, one, one, "pass").game(), 0).first
  expect strategy.mix(other) is none and strategy.probability(other, one) is none
  expect strategy.probability(one, one) == 0.5 and strategy.probability(one, other) == 0.0
}

test "names that differ at all are different actions" {
  (one, other) = near_twins()
  mix = solve(quiz(:first, "x", one, other).game(), 1).first.mix("x")
  expect mix == Map<Text, F64>.of_pairs([(one, 1.0), (other, 0.0)])
}

test "look-alikes whose names differ at all are refused, and the refusal quotes them whole" {
  (one, other) = near_twins()
  tree = coin(quiz(:second, one, one, "pass"), quiz(:second, one, other, "pass"))
  bad = BadDecision { player: :second, view: one, conflict: :different_actions([one, "pass"]) }
  expected = Refusal { problem: :bad_decision(bad), path: [:outcome(1)] }
  expect tree.game() fails refusal and refusal == expected
}

// The small games that several files of tests play.

import hidden_strategies { Action, Decision, Game, Turn }
import ./trees { Tree }

// README.md's first game.
pub fn bluffing(
  stake: F64 = 2.0,
  high_weight: F64 = 1.0,
  low_weight: F64 = 1.0,
  is_fold_first: Bool = false,
) -> Tree {
  :draw([
    (high_weight, dealt("high", stake, is_fold_first)),
    (low_weight, dealt("low", -stake, is_fold_first)),
  ])
}

fn dealt(card: Str, showdown: F64, is_fold_first: Bool) -> Tree {
  var replies: List<(Text, Tree)> = [("call", :pay(showdown)), ("fold", :pay(1.0))]
  if is_fold_first { replies.reverse() }
  :ask(:first, card, [("bet", :ask(:second, "facing a bet", replies)), ("fold", :pay(-1.0))])
}

// The first player hides a coin, and the second guesses it. A right guess wins `heads` or 1, and a
// wrong one loses 1.
pub fn pennies(heads: F64) -> Tree {
  :ask(:first, "hide", [("heads", guess(-heads, 1.0)), ("tails", guess(1.0, -1.0))])
}

fn guess(if_heads: F64, if_tails: F64) -> Tree {
  :ask(:second, "guess", [("heads", :pay(if_heads)), ("tails", :pay(if_tails))])
}

// The first player has one view, "pick", where every action wins 1.
pub fn picking(actions: Size) -> Game {
  Tree.ask(:first, "pick", List.filled_by(actions, at => ("{at}", Tree.pay(1.0)))).game()
}

// The first player can only pass, and wins 1 when no passes are left.
pub fn passing(left: Int) -> Turn<Int> {
  if left == 0 { return :payoff(1.0) }

  actions: List<Action<Int>> = [Action { name: "pass", next: left - 1 }]
  :decision(Decision { player: :first, view: "{left}", actions })
}

// The second player only decides if the first goes on, at both of their views.
pub fn two_views() -> Tree {
  later = Tree.ask(:second, "later", [("worse", :pay(2.0)), ("better", :pay(1.0))])
  :ask(:first, "start", [("stop", :pay(0.0)), ("on", :ask(:first, "next", [("on", later)]))])
}

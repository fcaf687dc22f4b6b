// Lets a test write a game out as a tree.

import ../../src/game { Game }
import ../../src/rules { Action, Decision, Outcome, Player, Turn }

pub type Tree = pay(F64) | draw(List<(F64, Tree)>) | ask(Player, Text, List<(Text, Tree)>)

pub fn turn(tree: Tree) -> Turn<Tree> {
  match tree {
    :pay(payoff) => :payoff(payoff)
    :draw(branches) => :chance(branches.map(((weight, next)) => Outcome { next, weight }))
    :ask(player, view, branches) => {
      actions = branches.map(((name, next)) => Action { name, next })
      :decision(Decision { player, view, actions })
    }
  }
}

pub fn Tree.game(self) -> Game { Game.new(self, turn) }

// The first player hides a coin, and the second guesses it. A right guess wins `heads` or 1, and a
// wrong one loses 1.
pub fn pennies(heads: F64) -> Tree {
  :ask(:first, "hide", [("heads", guess(-heads, 1.0)), ("tails", guess(1.0, -1.0))])
}

fn guess(if_heads: F64, if_tails: F64) -> Tree {
  :ask(:second, "guess", [("heads", :pay(if_heads)), ("tails", :pay(if_tails))])
}

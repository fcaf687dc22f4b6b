// Lets a test write a game out as a tree.

import hidden_strategies { Action, Decision, Game, Outcome, Player, Turn }

pub type Tree = pay(F64) | draw(List<(F64, Tree)>) | ask(Player, Text, List<(Text, Tree)>)

pub fn turn(tree: Tree) -> Turn<Tree> {
  match tree {
    :pay(payoff) => :payoff(payoff)
    :draw(branches) => :chance(branches.map(((weight, next)) => Outcome { next, weight }))
    :ask(player, view, branches) => {
      actions = branches.map(((name, next)) => Action { name, next })
      :decision(Decision { player, view, actions })
    }
  }
}

pub fn Tree.game(self) -> Game { Game.new(self, turn) }

pub fn coin(heads: Tree, tails: Tree) -> Tree { :draw([(1.0, heads), (1.0, tails)]) }

// Chance leads to the tree with this weight, against a weight of 1 for ending with no payoff.
pub fn rarely(weight: F64, tree: Tree) -> Tree { :draw([(1.0, :pay(0.0)), (weight, tree)]) }

// A decision whose actions all end the game with no payoff.
pub fn idle(player: Player, view: Str, names: [Str]) -> Tree {
  :ask(player, view, names.map(name => (Text(name), Tree.pay(0.0))))
}

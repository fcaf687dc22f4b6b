// Slow, textbook versions that walk the game's tree. They share no code with the package.

import hidden_strategies { Player }
import ../src/trees { Tree }

// A number for each of a player's views and each of its actions.
pub type Table = Map<Text, Map<Text, F64>>

// Returns a table of zeros, with each action that the player can be offered.
pub fn legal_actions(tree: Tree, player: Player) -> Table {
  var found = Table()
  collect(tree, player, edit found)
  found
}

fn collect(tree: Tree, player: Player, edit found: Table) {
  match tree {
    :pay(_) => {}
    :draw(branches) => for (weight, next) in branches {
      if weight > 0.0 { collect(next, player, edit found) }
    }
    :ask(who, view, branches) => for (name, next) in branches {
      if who == player { found.get_or_insert(view, Map())[name] = 0.0 }
      collect(next, player, edit found)
    }
  }
}

// Returns what the player wins on average by playing `own` against `other`.
pub fn winnings(tree: Tree, player: Player, own: Table, other: Table) -> F64 {
  match tree {
    :pay(payoff) => if player is :first { payoff } else { -payoff }
    :draw(branches) => {
      var total = 0.0
      for (weight, next) in branches {
        if weight > 0.0 { total += weight * winnings(next, player, own, other) }
      }

      total / branches.sum(branch => branch.0)
    }
    :ask(who, view, branches) => branches.sum(((name, next)) => {
      probability = if who == player { own[view][name] } else { other[view][name] }
      if probability == 0.0 { 0.0 } else { probability * winnings(next, player, own, other) }
    })
  }
}

// Tries every way to pick one action for each view, and returns the most that any of them wins.
pub fn most_winnings(tree: Tree, player: Player, other: Table) -> F64 {
  zeros = legal_actions(tree, player)
  var plans = 1, most = -F64.infinity()
  for _, row in zeros { plans *= row.size }

  for plan in 0..plans {
    var own = copy zeros, digits = plan
    for view, row in zeros {
      own[view][row.key_at(digits % row.size)] = 1.0
      digits /= row.size
    }

    most = max(most, winnings(tree, player, own, other))
  }

  most
}

// Slow, textbook versions that walk the game's tree. They share no code with the package.

import hidden_strategies { Player, Step }
import ./trees { Tree }

// A number for each of a player's views and each of its actions.
pub type Table = Map<Text, Map<Text, F64>>

// Returns a table of zeros, with each action that the player can be offered.
pub fn legal_actions(tree: Tree, player: Player) -> Table {
  var found = Table()
  collect(tree, player, edit found)
  found
}

fn collect(tree: Tree, player: Player, edit found: Table) {
  match tree {
    :pay(_) => {}
    :draw(branches) => for (weight, next) in branches {
      if weight > 0.0 { collect(next, player, edit found) }
    }
    :ask(who, view, branches) => for (name, next) in branches {
      if who == player { found.get_or_insert(view, Map())[name] = 0.0 }
      collect(next, player, edit found)
    }
  }
}

// Returns what the player wins on average by playing `own` against `other`.
pub fn winnings(tree: Tree, player: Player, own: Table, other: Table) -> F64 {
  match tree {
    :pay(payoff) => if player is :first { payoff } else { -payoff }
    :draw(branches) => {
      var total = 0.0
      for (weight, next) in branches {
        if weight > 0.0 { total += weight * winnings(next, player, own, other) }
      }

      total / branches.sum(branch => branch.0)
    }
    :ask(who, view, branches) => branches.sum(((name, next)) => {
      probability = if who == player { own[view][name] } else { other[view][name] }
      if probability == 0.0 { 0.0 } else { probability * winnings(next, player, own, other) }
    })
  }
}

// Tries every way to pick one action for each view, and returns the most that any of them wins.
pub fn most_winnings(tree: Tree, player: Player, other: Table) -> F64 {
  zeros = legal_actions(tree, player)
  var plans = 1, most = -F64.infinity()
  for _, row in zeros { plans *= row.size }

  for plan in 0..plans {
    var own = copy zeros, digits = plan
    for view, row in zeros {
      own[view][row.key_at(digits % row.size)] = 1.0
      digits /= row.size
    }

    most = max(most, winnings(tree, player, own, other))
  }

  most
}

// CFR+ on the tree itself. Each array has a table for each player.
type Trainer { regrets: [Table; 2], usage: [Table; 2], current: [Table; 2] }

// Returns each player's average strategy.
pub fn train(tree: Tree, iterations: Int) -> [Table; 2] {
  zeros = [legal_actions(tree, :first), legal_actions(tree, :second)]
  var trainer = Trainer { regrets: zeros, usage: zeros, current: in_proportion(zeros) }
  for iteration in 1..=iterations {
    for player in Player.all {
      _ = trainer.walk(tree, player, 1.0, 1.0, F64(iteration))
      for view, row in zeros[Int(player)] {
        for name, _ in row {
          edit regret = trainer.regrets[Int(player)][view][name]
          regret = max(regret, 0.0)
        }
      }

      trainer.current = in_proportion(trainer.regrets)
    }
  }

  in_proportion(trainer.usage)
}

// Returns the tree's value to the learner. `luck` and `reach` are how likely chance and the
// opponent are to come here.
fn Trainer.walk(edit self, tree: Tree, learner: Player, luck: F64, reach: F64, weight: F64) -> F64 {
  var value = 0.0
  match tree {
    :pay(payoff) => value = if learner is :first { payoff } else { -payoff }
    :draw(branches) => for (odds, next) in branches {
      share = odds / branches.sum(branch => branch.0)
      if share > 0.0 {
        value += share * @walk(next, learner, luck * share, reach, weight)
      }
    }
    :ask(who, view, branches) if who == learner => {
      values = branches.map(((_, next)) => @walk(next, learner, luck, reach, weight))
      for at, (name, _) in branches { value += @current[Int(who)][view][name] * values[at] }
      for at, (name, _) in branches {
        @regrets[Int(who)][view][name] += luck * reach * (values[at] - value)
      }
    }
    :ask(who, view, branches) => for (name, next) in branches {
      share = @current[Int(who)][view][name]
      @usage[Int(who)][view][name] += weight * reach * share
      value += share * @walk(next, learner, luck, reach * share, weight)
    }
  }

  value
}

fn in_proportion(tables: [Table; 2]) -> [Table; 2] {
  var shares = tables
  for who, rows in tables {
    for view, row in rows {
      total = row.values().sum()
      for name, amount in row {
        shares[who][view][name] = if total > 0.0 { amount / total } else { 1.0 / F64(row.size) }
      }
    }
  }

  shares
}

// A position where a player decides. `luck` is how likely chance and the opponent are to lead to
// it, and `own_share` how likely the player is to.
pub data Spot { view: Text, branches: List<(Text, Tree)>, luck: F64, own_share: F64 }

pub fn spots(
  tree: Tree,
  player: Player,
  own: Table,
  other: Table,
  luck: F64 = 1.0,
  own_share: F64 = 1.0,
) -> List<Spot> {
  var found = List<Spot>()
  match tree {
    :pay(_) => {}
    :draw(branches) => for (weight, next) in branches {
      share = weight / branches.sum(branch => branch.0)
      if share > 0.0 {
        found.append(spots(next, player, own, other, luck * share, own_share))
      }
    }
    :ask(who, view, branches) if who == player => {
      found.push(Spot { view, branches, luck, own_share })
      for (name, next) in branches {
        found.append(spots(next, player, own, other, luck, own_share * own[view][name]))
      }
    }
    :ask(_, view, branches) => for (name, next) in branches {
      found.append(spots(next, player, own, other, luck * other[view][name], own_share))
    }
  }

  found
}

// The rest of the game, once the player has taken this action at one of these look-alikes.
pub fn after_action(look_alikes: [Spot], action: Str) -> Tree {
  :draw(look_alikes.map(spot => {
    branch = spot.branches.first_where(other => other.0 == action) else panic("it's legal")
    (spot.luck, branch.1)
  }))
}

// A position, with every view that each player had and every action that they took on the way.
pub data Stop { tree: Tree, path: List<Step> = [], pasts: [List<(Text, Text)>; 2] = [[], []] }

pub fn depth_first(stop: Stop) -> List<Stop> {
  var found: List<Stop> = [stop]
  match stop.tree {
    :pay(_) => {}
    :draw(branches) => for index, (weight, tree) in branches {
      if weight > 0.0 {
        found.append(depth_first(Stop { ..stop, tree, path: stop.path + [Step.outcome(index)] }))
      }
    }
    :ask(player, view, branches) => for (name, tree) in branches {
      var next = Stop { ..stop, tree, path: stop.path + [Step.action(name)] }
      next.pasts[Int(player)].push((view, name))
      found.append(depth_first(next))
    }
  }

  found
}

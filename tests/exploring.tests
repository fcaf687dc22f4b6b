// Compares Game.new with a plain recursive walk, which has its own idea of each refusal.

import hidden_strategies { BadDecision, Conflict, Game, Player, Problem, Refusal, Step, solve }
import random
import ./helpers/random_games { random_game }
import ./helpers/strategies { average_of }
import ./helpers/trees { Tree, turn }

// A position, with every view that each player had and every action that they took on the way.
data Stop { tree: Tree, path: List<Step> = [], pasts: [List<(Text, Text)>; 2] = [[], []] }

fn depth_first(stop: Stop) -> List<Stop> {
  var found: List<Stop> = [stop]
  match stop.tree {
    :pay(_) => {}
    :draw(branches) => for index, (weight, tree) in branches {
      if weight > 0.0 {
        found.append(depth_first(Stop { ..stop, tree, path: stop.path + [Step.outcome(index)] }))
      }
    }
    :ask(player, view, branches) => for (name, tree) in branches {
      var next = Stop { ..stop, tree, path: stop.path + [Step.action(name)] }
      next.pasts[Int(player)].push((view, name))
      found.append(depth_first(next))
    }
  }

  found
}

fn problem_at(stop: Stop, earlier: [Stop]) -> Problem? {
  match stop.tree {
    :pay(payoff) => if -1e270 <= payoff <= 1e270 { none } else { :bad_payoff(payoff) }
    :draw(branches) => {
      is_fair = branches.all(branch => 0.0 <= branch.0 < F64.infinity())
      if is_fair and branches.any(branch => branch.0 > 0.0) { none } else { :bad_weights }
    }
    :ask(player, view, branches) => {
      conflict = try conflict_at(stop, player, view, branches.map(branch => branch.0), earlier)
      :bad_decision(BadDecision { player, view, conflict })
    }
  }
}

fn conflict_at(stop: Stop, player: Player, view: Str, names: [Text], earlier: [Stop]) -> Conflict? {
  if names.is_empty() { return :no_actions }
  for at, name in names {
    if names[..at].has(name) { return :repeated_action(name) }
  }

  for other in earlier {
    if other.tree is :ask(who, seen, branches) and who == player and seen == view {
      offered = branches.map(branch => branch.0)
      if offered.sorted() != names.sorted() { return :different_actions(offered) }
      if other.pasts[Int(player)] != stop.pasts[Int(player)] { return :forgotten_move }
    }
  }

  none
}

fn first_refusal(tree: Tree, max_positions: Size, max_depth: Size) -> Refusal? {
  stops = depth_first(Stop { tree })
  for at, stop in stops {
    // The walk knows of each earlier position, and of those that branch off the way to this one.
    known = at + stops[at..].count(later => {
      parent = later.path.first_items(max(later.path.size - 1, 0))
      later.path.is_empty() or (parent.size < stop.path.size and stop.path[..parent.size] == parent)
    })

    problem = if known > max_positions {
      :too_many_positions
    } else if stop.path.size > max_depth {
      :too_deep
    } else {
      problem_at(stop, stops[..at])
    }

    if problem is some(found) { return Refusal { problem: found, path: stop.path } }
  }

  none
}

// Most of these trees have a fault, of any kind, and often behind impossible or rare outcomes.
fn faulty_tree(edit rng: random.Rng, depth: Int) -> Tree {
  if depth == 0 or rng.chance(0.1) {
    return :pay(if rng.chance(0.02) { -2e270 } else { 1e270 })
  }

  if rng.chance(0.5) {
    var weights = List.filled_by(1 + rng.below(3), _ => [0.0, 1e-200, 1.0, 1e200][rng.below(4)])
    weights.insert(rng.below(weights.size + 1), if rng.chance(0.03) { -1e-200 } else { 1.0 })
    return :draw(weights.map(weight => (weight, faulty_tree(edit rng, depth - 1))))
  }

  names = if rng.chance(0.1) {
    List.filled_by(rng.below(4), _ => ["a", "A", "b"][rng.below(3)])
  } else {
    rng.sample(["a", "A"], 2)
  }

  branches = names.map(name => (Text(name), faulty_tree(edit rng, depth - 1)))
  :ask(Player.all[rng.below(2)], "view {rng.below(6)}", branches)
}

test "a refusal has the first problem that a depth-first walk meets, and its path" (seed: u32) {
  var rng = random.new(seed)
  for _ in 0..20 {
    tree = faulty_tree(edit rng, 3)
    limit = rng.below(100)
    for max_depth in 0..=3 {
      if first_refusal(tree, limit, max_depth) is some(expected) {
        expect Game.new(tree, turn, limit, max_depth) fails refusal and refusal == expected
      } else {
        expect Game.new(tree, turn, limit, max_depth) succeeds
      }
    }
  }
}

test "an outcome keeps its index in a path, after outcomes of weight 0" {
  fine = Tree.pay(0.0)
  tree = Tree.draw([(0.0, fine), (1.0, fine), (0.0, fine), (1.0, :draw([])), (0.0, fine)])
  expect tree.game() fails refusal
    and refusal == Refusal { problem: :bad_weights, path: [:outcome(3)] }
}

test "the rules are asked about each position once, in depth-first order" (seed: u32) {
  tree = random_game(seed)
  var asked = List<Tree>()
  _ = Game.new(tree, state => {
    asked.push(state)
    turn(state)
  })

  expect asked == depth_first(Stop { tree }).map(stop => stop.tree)
}

test "views and actions are listed in the order that a depth-first walk finds them" (
  seed: u32,
  player: Player,
) {
  tree = random_game(seed)
  var views = List<Text>(), menus = List<List<Text>>()
  for stop in depth_first(Stop { tree }) {
    if stop.tree is :ask(who, view, branches) and who == player and not views.has(view) {
      views.push(view)
      menus.push(branches.map(branch => branch.0))
    }
  }

  game = tree.game()
  report = solve(game, 3)
  strategy = each(
    average_of(report, player),
    if player is :first { report.against_second.strategy } else { report.against_first.strategy },
  )
  expect game.views(player) == views and strategy.views() == views
  expect strategy.mixes().keys() == views
  expect strategy.mixes().values().map(mix => mix.keys()) == menus
}

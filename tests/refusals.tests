// Which games are refused, and why. Cases by hand come first, and then a plain recursive walk that
// has its own idea of each refusal.

import hidden_strategies { BadDecision, Conflict, Game, Player, Problem, Refusal, Turn }
import random
import ./helpers/games { pennies }
import ./helpers/plain { Stop, depth_first }
import ./helpers/trees { Tree, coin, idle, turn }

fn complaint(tree: Tree) -> Text {
  _ = tree.game() catch refusal { return "{refusal}" }
  "accepted"
}

test "different actions in look-alike situations are refused, with the path to them" {
  later = Tree.ask(:first, "go", [("on", idle(:second, "x", ["a", "c"]))])
  expect complaint(coin(coin(:pay(0.0), idle(:second, "x", ["a", "b"])), later))
    == "after outcome 1, 'on': the second player, who sees 'x', is offered other actions in a "
      + "look-alike situation: 'a', 'b'"
}

test "a player who forgets their own action or an earlier view is refused" {
  later = idle(:first, "later", ["a", "b"])
  tree = each(
    Tree.ask(:first, "start", [("left", later), ("right", later)]),
    Tree.ask(:first, "later", [("a", later), ("b", :pay(0.0))]),
    coin(:ask(:first, "heads", [("on", later)]), :ask(:first, "tails", [("on", later)])),
  )
  expect complaint(tree).contains("the first player, who sees 'later', has forgotten something")
}

test "a decision needs actions, with different names" {
  expect complaint(idle(:first, "x", []))
    == "at the start: the first player, who sees 'x', has no actions"
  expect complaint(idle(:first, "x", ["a", "a"]))
    == "at the start: the first player, who sees 'x', is offered 'a' twice"
}

test "a payoff that could overflow, or isn't a number, is refused" {
  expect Tree.pay(each(1e271, -F64.infinity(), 0.0 / 0.0)).game() fails Refusal {
    problem: :bad_payoff(_),
    ..,
  }

  expect complaint(:pay(-1e270)) == "accepted"
}

test "chance needs weights that make probabilities" {
  weights: List<F64> = each([], [0.0], [2.0, -1.0], [F64.infinity()], [1.0, 0.0 / 0.0])
  expect Tree.draw(weights.map(weight => (weight, Tree.pay(0.0)))).game() fails Refusal {
    problem: :bad_weights,
    ..,
  }
}

test "a bad payoff, bad weights and too many positions each have their own message" {
  expect complaint(coin(:pay(0.0), :pay(-2e270)))
    == "after outcome 1: the payoff -2e+270 isn't within 1e+270 of 0"
  expect complaint(:draw([]))
    == "at the start: chance needs finite weights, none below 0 and one above 0"
  expect Game.new(pennies(1.0), turn, max_positions: 6) fails refusal
    and "{refusal}" == "the game has more positions than max_positions allows"
}

data Broken {}

fn broken_rules(_state: Int) -> Turn<Int> { fail Broken {} }

expect Game.new(0, broken_rules) fails Broken {}

test "an outcome keeps its index in a path, after outcomes of weight 0" {
  fine = Tree.pay(0.0)
  tree = Tree.draw([(0.0, fine), (1.0, fine), (0.0, fine), (1.0, :draw([])), (0.0, fine)])
  expect tree.game() fails refusal
    and refusal == Refusal { problem: :bad_weights, path: [:outcome(3)] }
}

fn problem_at(stop: Stop, earlier: [Stop]) -> Problem? {
  match stop.tree {
    :pay(payoff) => if -1e270 <= payoff <= 1e270 { none } else { :bad_payoff(payoff) }
    :draw(branches) => {
      is_fair = branches.all(branch => 0.0 <= branch.0 < F64.infinity())
      if is_fair and branches.any(branch => branch.0 > 0.0) { none } else { :bad_weights }
    }
    :ask(player, view, branches) => {
      conflict = try conflict_at(stop, player, view, branches.map(branch => branch.0), earlier)
      :bad_decision(BadDecision { player, view, conflict })
    }
  }
}

fn conflict_at(stop: Stop, player: Player, view: Str, names: [Text], earlier: [Stop]) -> Conflict? {
  if names.is_empty() { return :no_actions }
  for at, name in names {
    if names[..at].has(name) { return :repeated_action(name) }
  }

  for other in earlier {
    if other.tree is :ask(who, seen, branches) and who == player and seen == view {
      offered = branches.map(branch => branch.0)
      if offered.sorted() != names.sorted() { return :different_actions(offered) }
      if other.pasts[Int(player)] != stop.pasts[Int(player)] { return :forgotten_move }
    }
  }

  none
}

fn first_refusal(tree: Tree, max_positions: Size, max_depth: Size) -> Refusal? {
  stops = depth_first(Stop { tree })
  for at, stop in stops {
    // The walk knows of each earlier position, and of those that branch off the way to this one.
    known = at + stops[at..].count(later => {
      parent = later.path.first_items(max(later.path.size - 1, 0))
      later.path.is_empty() or (parent.size < stop.path.size and stop.path[..parent.size] == parent)
    })

    problem = if known > max_positions {
      :too_many_positions
    } else if stop.path.size > max_depth {
      :too_deep
    } else {
      problem_at(stop, stops[..at])
    }

    if problem is some(found) { return Refusal { problem: found, path: stop.path } }
  }

  none
}

// Most of these trees have a fault, of any kind, and often behind impossible or rare outcomes.
fn faulty_tree(edit rng: random.Rng, depth: Int) -> Tree {
  if depth == 0 or rng.chance(0.1) {
    return :pay(if rng.chance(0.02) { -2e270 } else { 1e270 })
  }

  if rng.chance(0.5) {
    var weights = List.filled_by(1 + rng.below(3), _ => [0.0, 1e-200, 1.0, 1e200][rng.below(4)])
    weights.insert(rng.below(weights.size + 1), if rng.chance(0.03) { -1e-200 } else { 1.0 })
    return :draw(weights.map(weight => (weight, faulty_tree(edit rng, depth - 1))))
  }

  names = if rng.chance(0.1) {
    List.filled_by(rng.below(4), _ => ["a", "A", "b"][rng.below(3)])
  } else {
    rng.sample(["a", "A"], 2)
  }

  branches = names.map(name => (Text(name), faulty_tree(edit rng, depth - 1)))
  :ask(Player.all[rng.below(2)], "view {rng.below(6)}", branches)
}

test "a refusal has the first problem that a depth-first walk meets, and its path" (seed: u32) {
  var rng = random.new(seed)
  for _ in 0..20 {
    tree = faulty_tree(edit rng, 3)
    limit = rng.below(100)
    for max_depth in 0..=3 {
      if first_refusal(tree, limit, max_depth) is some(expected) {
        expect Game.new(tree, turn, limit, max_depth) fails refusal and refusal == expected
      } else {
        expect Game.new(tree, turn, limit, max_depth) succeeds
      }
    }
  }
}

// Makes a small tree whose views and actions are picked from so few that they often clash.
fn careless_tree(edit rng: random.Rng, depth: Int) -> Tree {
  if depth == 0 or rng.chance(0.3) { return :pay(1.0) }
  if rng.chance(0.4) {
    return :draw(List.filled_by(2, _ => (1.0, careless_tree(edit rng, depth - 1))))
  }

  names = rng.sample(["a", "b", "c"][..2 + rng.below(2)], 2 + Int(rng.chance(0.1)))
  branches = names.map(name => (Text(name), careless_tree(edit rng, depth - 1)))
  :ask(Player.all[rng.below(2)], "view {rng.below(3)}", branches)
}

test "a game is refused exactly when look-alikes differ in their actions or their past" (
  seed: u32,
) {
  var rng = random.new(seed)
  tree = careless_tree(edit rng, 3)
  if first_refusal(tree, max_positions: 1000, max_depth: 1000) is some(expected) {
    expect expected.problem is :bad_decision(_)
    expect tree.game() fails refusal and refusal == expected
  } else {
    expect tree.game() succeeds
  }
}

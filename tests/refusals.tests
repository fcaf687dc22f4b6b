import hidden_strategies { Player }
import random
import ./helpers/trees { Tree }

// Makes a small tree whose views and actions are picked from so few that they often clash.
fn careless_tree(edit rng: random.Rng, depth: Int) -> Tree {
  if depth == 0 or rng.chance(0.3) { return :pay(1.0) }
  if rng.chance(0.4) {
    return :draw(List.filled_by(2, _ => (1.0, careless_tree(edit rng, depth - 1))))
  }

  names = rng.sample(["a", "b", "c"][..2 + rng.below(2)], 2 + Int(rng.chance(0.1)))
  branches = names.map(name => (Text(name), careless_tree(edit rng, depth - 1)))
  :ask(Player.all[rng.below(2)], "view {rng.below(3)}", branches)
}

// A decision, with every view that its player had and every action that they took on the way.
data Visit { player: Player, view: Text, names: List<Text>, past: Text }

fn visits(tree: Tree, pasts: [Text; 2]) -> List<Visit> {
  match tree {
    :pay(_) => []
    :draw(branches) => branches.flat_map(((_, next)) => visits(next, pasts))
    :ask(player, view, branches) => {
      names = branches.map(branch => branch.0).sorted()
      var found: List<Visit> = [Visit { player, view, names, past: pasts[Int(player)] }]
      for (name, next) in branches {
        var after = pasts
        after[Int(player)].add("{view}: {name}. ")
        found.append(visits(next, after))
      }

      found
    }
  }
}

fn any_look_alikes(all: [Visit], differ: fn(Visit, Visit) -> Bool) -> Bool {
  all.any(a => all.any(b => a.player == b.player and a.view == b.view and differ(a, b)))
}

test "a game is refused exactly when look-alikes differ in their actions or their past" (
  seed: u32,
) {
  var rng = random.new(seed)
  tree = careless_tree(edit rng, 3)
  all = visits(tree, ["", ""])
  actions_differ = any_look_alikes(all, (a, b) => a.names != b.names)
  pasts_differ = any_look_alikes(all, (a, b) => a.past != b.past)

  _ = tree.game() catch refusal {
    :bad_decision(bad) = refusal.problem else panic("only the decisions are careless")
    expect if bad.conflict is :different_actions(_) { actions_differ } else { pasts_differ }
    return
  }

  expect not actions_differ and not pasts_differ
}

// Makes games in which each event is seen by either player, both or neither, and nobody forgets.

import hidden_strategies { Player }
import random
import ./trees { Tree }

type Maker {
  rng: random.Rng,
  max_views: Size,
  // For each player, the number of actions that goes with each view.
  widths: [Map<Text, Int>; 2],
}

pub fn random_game(seed: u32, max_views: Size = 1000) -> Tree {
  var maker = Maker { rng: random.new(seed), max_views, widths: [Map(), Map()] }
  maker.tree(["", ""], 5)
}

fn Maker.tree(edit self, memories: [Text; 2], depth: Int) -> Tree {
  if depth == 0 or @rng.chance(0.05) { return @payoff() }

  match @rng.below(5) {
    0 => @chance(memories, depth)
    1 | 2 => @decision(:first, memories, depth)
    else => @decision(:second, memories, depth)
  }
}

fn Maker.payoff(edit self) -> Tree { :pay(2.0 * @rng.float() - 1.0) }

fn Maker.chance(edit self, memories: [Text; 2], depth: Int) -> Tree {
  sees = [@rng.chance(0.4), @rng.chance(0.4)]
  var branches = List<(F64, Tree)>()
  for index in 0..2 + @rng.below(2) {
    weight = if index > 0 and @rng.chance(0.1) { 0.0 } else { 0.1 + @rng.float() }
    branches.push((weight, @tree(told(memories, sees, "saw {index}"), depth - 1)))
  }

  :draw(branches)
}

fn Maker.decision(edit self, player: Player, memories: [Text; 2], depth: Int) -> Tree {
  view = memories[Int(player)]
  edit widths = @widths[Int(player)]
  if widths.size == @max_views and not widths.has(view) { return @payoff() }
  width = widths.get_or_insert(view, [1, 2, 2, 2, 3, 3][@rng.below(6)])

  is_public = @rng.chance(0.3)
  sees = [is_public or player is :first, is_public or player is :second]
  var branches = List<(Text, Tree)>()
  for index in 0..width {
    next = @tree(told(memories, sees, "{player.name} did {index}"), depth - 1)
    branches.push(("action {index}", next))
  }

  @rng.shuffle(edit branches)
  :ask(player, view, branches)
}

fn told(memories: [Text; 2], sees: [Bool; 2], news: Str) -> [Text; 2] {
  var after = memories
  for who in 0..2 {
    if sees[who] { after[who].add("{news}. ") }
  }

  after
}

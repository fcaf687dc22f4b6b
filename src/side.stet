// One player's side of a game: the situations that they can tell apart, and their moves.

import ./weights

// A move is one action in one situation. A player's moves are numbered from 1, so that whatever is
// known about them fits in a flat list.
pub type Move = Size

// Stands for a player's latest move before they have made one.
pub const no_move: Move = 0

// All the positions that look the same to a player, which game theory calls an information set.
pub data Situation {
  // The player's own latest move, which is the same in each of those positions.
  previous: Move,
  // The actions' moves are numbered in order from here.
  first: Move,
  actions: Set<Text>,
}

pub fn Situation.end(self) -> Int { @first + @actions.size }

pub fn Situation.move_of(self, action: Str) -> Move? { @first + try @actions.position(action) }

// The situations are keyed by what the player sees. Each comes after the one that holds its
// previous move, so one pass forward or backward walks the player's whole tree.
pub type Side {
  pub readonly situations: Map<Text, Situation>,
  // This counts no_move too.
  pub readonly move_count: Size,
}
  // Every move but no_move belongs to just one situation, so no two of them share a probability.
  claim are_consecutive(@situations, @move_count)
  claim every j in 0..@situations.size {
    every i in 0..j {
      @situations.value_at(i).end() <= @situations.value_at(j).first
    }
  }
  claim every _, situation in @situations {
    situation.previous < situation.first < situation.end() <= @move_count
  }

spec fn are_consecutive(situations: Map<Text, Situation>, move_count: Int) -> Bool {
  move_count == first_move(situations, situations.size)
    and every i in 0..situations.size { situations.value_at(i).first == first_move(situations, i) }
}

// The move that follows those of the first `count` situations.
pub spec fn first_move(situations: Map<Text, Situation>, count: Int) -> Int {
  if 0 < count <= situations.size { situations.value_at(count - 1).end() } else { 1 }
}

// Why a decision can't be part of a game.
pub type Conflict =
  | no_actions
  | repeated_action(Text)
  // A look-alike situation offers these actions instead.
  | different_actions(List<Text>)
  // A look-alike situation follows a different move of the same player.
  | forgotten_move

pub fn Side.new() -> Side { Side { situations: Map(), move_count: 1 } }

// Records that the player can face these actions with this view, and returns each one's move.
pub fn Side.meet(edit self, view: Str, actions: [Text], previous: Move) -> List<Move>
    fails Conflict {
  require previous < @move_count

  // A view that's known is accepted exactly when its actions and the player's last move agree.
  claim if (old @situations).get(view) is some(known) {
    succeeds == (is_menu(actions) and known.offers_just(actions) and known.previous == previous)
  } else {
    succeeds == is_menu(actions)
  }

  // An action's move depends only on the view and its name, and no later call changes it.
  claim if succeeds {
    @situations.get(view) is some(stored)
      and stored.offers_just(actions)
      and stored.previous == previous
      and result.size == actions.size
      and every at, action in actions { stored.move_of(action) == result[at] }
  }

  claim every other: Text {
    if (old @situations).has(other) {
      identical(@situations.get(other), (old @situations).get(other))
    }
  }

  // A new view goes last, with its actions in the order given. Nothing else changes the side.
  claim if succeeds and not (old @situations).has(view) {
    @situations.keys() == (old @situations).keys() + [view]
      and @situations.get(view) is some(stored)
      and stored.actions.keys() == actions
  } else {
    identical(self, old self)
  }

  offered = distinct(actions)
  if @situations.get(view) is some(known) {
    if known.actions != offered { fail :different_actions(known.actions.keys()) }
    if known.previous != previous { fail :forgotten_move }
  } else {
    @situations[view] = Situation { previous, first: @move_count, actions: offered }
    @move_count += actions.size
  }

  situation = @situations[view]
  actions.map(action => situation.move_of(action) else panic("the actions were just compared"))
}

fn distinct(actions: [Text]) -> Set<Text> fails Conflict {
  claim succeeds == is_menu(actions)
  claim if succeeds { result.keys() == actions }
  claim if succeeds {
    every name: Text { result.has(name) == actions.has(name) }
  }

  if actions.is_empty() { fail :no_actions }

  var seen = Set<Text>()
  for at, action in actions {
    invariant seen.keys() == actions[..at]

    if not seen.add(action) { fail :repeated_action(action) }
  }

  seen
}

// Unlike `==`, this minds the order of actions, which says what each move is.
pub fn Side.is_same_as(self, other: Side) -> Bool {
  claim result == @has_same_moves(other)

  if @situations.size != other.situations.size { return false }

  for index in 0..@situations.size {
    ours = @situations.value_at(index)
    theirs = other.situations.value_at(index)
    if @situations.key_at(index) != other.situations.key_at(index)
        or ours.previous != theirs.previous
        or ours.actions.keys() != theirs.actions.keys() {
      return false
    }
  }

  true
}

// The views and their actions are the same and in the same order, and follow the same moves.
pub spec fn Side.has_same_moves(self, other: Side) -> Bool {
  @situations.size == other.situations.size and every i in 0..@situations.size {
    @situations.key_at(i) == other.situations.key_at(i)
      and @situations.value_at(i).previous == other.situations.value_at(i).previous
      and @situations.value_at(i).actions.keys() == other.situations.value_at(i).actions.keys()
  }
}

// Takes each move's probability in its own situation. Returns the probability that the player makes
// that move and all of theirs before it, if chance and the opponent allow.
pub fn Side.reach(self, probabilities: [F64]) -> List<F64> {
  claim @is_reach(result, probabilities)
  claim if weights.are_probabilities(probabilities) { weights.are_probabilities(result) }
  claim if @is_strategy(probabilities) { weights.are_probabilities(result) }

  var reach = List.filled(@move_count, 1.0)
  for index in 0..@situations.size {
    invariant reach[no_move] == 1.0
    invariant if @is_strategy(probabilities) { weights.are_probabilities(reach) }
    invariant every i in 0..index { @situations.value_at(i).multiplies(reach, probabilities) }

    situation = @situations.value_at(index)
    before = reach[situation.previous]
    for move in situation.first..situation.end() { reach[move] = before * probabilities[move] }
  }

  reach
}

// A move is reached as often as the move before it, times its own probability.
pub spec fn Side.is_reach(self, reach: [F64], probabilities: [F64]) -> Bool {
  reach.size == @move_count
    and reach[no_move] == 1.0
    and every i in 0..@situations.size { @situations.value_at(i).multiplies(reach, probabilities) }
}

spec fn Situation.multiplies(self, reach: [F64], probabilities: [F64]) -> Bool {
  @previous < @end() <= min(reach.size, probabilities.size) and every move in @first..@end() {
    identical(reach[move], reach[@previous] * probabilities[move])
  }
}

// Takes what each move gains by itself, and adds what the player goes on to gain after it, if they
// make their later moves with these probabilities.
pub fn Side.expected_values(self, take final_gains: List<F64>, probabilities: [F64]) -> List<F64> {
  require final_gains.size == @move_count, probabilities.size == @move_count
  claim identical(result, @with_averages(old final_gains, probabilities, 0))

  var values = take final_gains
  for index in reverse 0..@situations.size {
    situation = @situations.value_at(index)
    expected = situation.expected_value(values, probabilities)
    values[situation.previous] += expected
  }

  values
}

// Takes a value and a probability for each of the player's moves, and averages this situation's.
pub fn Situation.expected_value(self, values: [F64], probabilities: [F64]) -> F64 {
  var expected = 0.0
  for move in @first..@end() {
    invariant if @end() <= min(values.size, probabilities.size) {
      identical(expected, weighted_sum(values, probabilities, @first, move))
    }

    expected += probabilities[move] * values[move]
  }

  expected
}

// Each situation from this index on has added its average to the move that leads to it.
pub spec fn Side.with_averages(self, gains: [F64], probabilities: [F64], index: Int) -> [F64] {
  require gains.size == @move_count, probabilities.size == @move_count, index >= 0
  claim result.size == gains.size
  decreases @situations.size - index

  if index >= @situations.size { return gains }
  situation = @situations.value_at(index)
  values = @with_averages(gains, probabilities, index + 1)
  average = weighted_sum(values, probabilities, situation.first, situation.end())
  values.with_item_at(situation.previous, values[situation.previous] + average)
}

spec fn weighted_sum(values: [F64], shares: [F64], start: Int, end: Int) -> F64 {
  require 0 <= start, end <= values.size, end <= shares.size
  decreases end - start

  if end <= start { return 0.0 }
  weighted_sum(values, shares, start, end - 1) + shares[end - 1] * values[end - 1]
}

// Returns the strategy that an iteration plays: each move's share of the regret in its situation.
pub fn Side.iteration_probabilities(self, regrets: [F64]) -> List<F64> {
  require regrets.size == @move_count
  claim result.size == @move_count
  claim if weights.none_below_zero(regrets) {
    weights.are_probabilities(result) and weights.are_weights(regrets[1..])
  }

  var shares = copy regrets
  shares[no_move] = 1.0
  for index in 0..@situations.size {
    spec done = first_move(@situations, index)

    invariant if weights.none_below_zero(regrets) {
      (every move in 0..done { 0.0 <= shares[move] <= 1.0 })
        and every move in 1..done { regrets[move].is_finite() }
    }

    invariant every move in done..@move_count { identical(shares[move], regrets[move]) }

    situation = @situations.value_at(index)
    weights.normalize_for_iteration(edit shares[situation.first..situation.end()])
  }

  shares
}

// Returns the average strategy: each move's share of the usage in its situation. A caller will read
// this one, so it's proved to add up to 1.
pub fn Side.average_probabilities(self, usage: [F64]) -> List<F64> {
  require usage.size == @move_count
  claim @is_strategy(result)
  claim every i in 0..@situations.size { @situations.value_at(i).follows(result, usage) }

  var shares = copy usage
  shares[no_move] = 1.0
  for index in 0..@situations.size {
    invariant every move in first_move(@situations, index)..@move_count {
      identical(shares[move], usage[move])
    }

    invariant every i in 0..index { @situations.value_at(i).follows(shares, usage) }
    invariant every i in 0..index {
      weights.is_distribution(@situations.value_at(i).part_of(shares))
    }

    situation = @situations.value_at(index)
    spec before = shares

    // allow(slow-guard): it's one more pass over the weights, and no iteration comes here.
    weights.normalize_for_average(edit shares[situation.first..situation.end()])
    prove every i in 0..index {
      identical(@situations.value_at(i).part_of(shares), @situations.value_at(i).part_of(before))
    }
  }

  shares
}

// There's a probability for each move, and those of each situation add up to 1.
pub spec fn Side.is_strategy(self, probabilities: [F64]) -> Bool {
  probabilities.size == @move_count and every i in 0..@situations.size {
    weights.is_distribution(@situations.value_at(i).part_of(probabilities))
  }
}

// Each of this situation's probabilities is its move's share of the situation's weights.
pub spec fn Situation.follows(self, probabilities: [F64], move_weights: [F64]) -> Bool {
  weights.are_shares(@part_of(probabilities), weights.scaled(@part_of(move_weights)))
}

// Takes a number for each of the player's moves, and returns those of this situation.
pub spec fn Situation.part_of(self, numbers: [F64]) -> [F64] {
  if @end() <= numbers.size { numbers[@first..@end()] } else { [] }
}

// There's at least one action, and no two have the same name.
pub spec fn is_menu(actions: [Text]) -> Bool {
  actions.size > 0 and every i in 0..actions.size {
    every j in 0..i { actions[i] != actions[j] }
  }
}

pub spec fn Situation.offers_just(self, actions: [Text]) -> Bool {
  every name: Text { @actions.has(name) == actions.has(name) }
}

// A move by its names, which mean the same however moves are numbered.
pub spec data Choice { view: Text, action: Text }

// This is the choice's move, or no_move if there's no choice.
pub spec fn Side.numbers(self, choice: Choice?, move: Int) -> Bool {
  made = choice else return move == no_move
  @situations.get(made.view) is some(situation)
    and situation.actions.position(made.action) is some(at)
    and move == situation.first + at
}

// The view has just these actions, and follows this choice.
pub spec fn Side.records(self, view: Str, actions: [Text], after: Choice?) -> Bool {
  is_menu(actions)
    and @situations.get(view) is some(situation)
    and situation.offers_just(actions)
    and @numbers(after, situation.previous)
}

pub spec fn Side.keeps(self, earlier: Side) -> Bool {
  every view: Text {
    if earlier.situations.has(view) {
      identical(@situations.get(view), earlier.situations.get(view))
    }
  }
}

pub spec fn Side.knows(self, choice: Choice?) -> Bool {
  made = choice else return true
  @situations.get(made.view) is some(situation) and situation.actions.has(made.action)
}

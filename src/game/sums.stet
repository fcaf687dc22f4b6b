// The sums over a game's endings that solving and matchups need.

part of game

// Returns what each of the player's moves gains in the plays where it's their last, weighted by how
// likely chance and the opponent are to go along.
internal fn Game.final_gains(self, player: Player, opponent_reach: [F64]) -> List<F64> {
  claim @are_final_totals(result, @payoffs_to(player), player, opponent_reach)

  sign = if player is :first { 1.0 } else { -1.0 }
  @final_totals(player, opponent_reach, (_, ending) => sign * ending.payoff)
}

// Like final_gains, for a game in which every play would pay the player 1.
fn Game.final_chances(self, player: Player, opponent_reach: [F64]) -> List<F64> {
  claim @are_final_totals(result, @chances.value, player, opponent_reach)

  @final_totals(player, opponent_reach, (at, _) => @chances.value[at])
}

// Returns a total for each of the player's moves. `amount` takes an ending's index and the ending.
fn Game.final_totals(
  self,
  player: Player,
  opponent_reach: [F64],
  amount: fn(Int, Ending) -> F64,
) -> List<F64> {
  own = Int(player)
  other = Int(player.opponent())

  var totals = List.filled(@side(player).move_count, 0.0)
  for at, ending in @endings.value {
    totals[ending.moves[own]] += amount(at, ending) * opponent_reach[ending.moves[other]]
  }

  totals
}

// Every ending's amount counts once, toward the player's last move in it.
spec fn Game.are_final_totals(
  self,
  totals: [F64],
  amounts: [F64],
  player: Player,
  opponent_reach: [F64],
) -> Bool {
  totals.size == @side(player).move_count and every move, total in totals {
    identical(total, final_total(@endings.value, amounts, player, move, opponent_reach))
  }
}

// Adds up the amounts of the endings that have this move as the player's last, each multiplied by
// the opponent's reach.
spec fn final_total(
  endings: [Ending],
  amounts: [F64],
  player: Player,
  move: Int,
  reach: [F64],
) -> F64 {
  ending = endings.last() else return 0.0
  last = endings.size - 1
  earlier = final_total(endings[..last], amounts, player, move, reach)
  (ours, theirs) = if player is :first { (0, 1) } else { (1, 0) }
  if ending.moves[ours] != move { return earlier }
  earlier + (amounts.get(last) else 0.0) * (reach.get(ending.moves[theirs]) else 0.0)
}

spec fn Game.payoffs_to(self, player: Player) -> [F64] {
  sign = if player is :first { 1.0 } else { -1.0 }
  @endings.value.map(ending => sign * ending.payoff)
}

// Returns how likely chance and the opponent are to lead to each of the player's situations.
//
// Whatever the player does there, the play ends somewhere. So that's the total chance of the
// endings that follow if they take their first action from then on. Counting where the plays end
// takes no longer than final_gains, while there may be far more positions on the way.
internal fn Game.arrivals(self, player: Player, opponent_reach: [F64]) -> List<F64> {
  claim result.size == @side(player).situations.size
  claim every index, arrival in result {
    totals = with_first_actions(@side(player), @final_chances(player, opponent_reach), 0)
    identical(arrival, totals[@side(player).situations.value_at(index).first])
  }

  side = @side(player)
  var chances = @final_chances(player, opponent_reach)
  spec last = chances
  for index in reverse 0..side.situations.size {
    invariant identical(chances, with_first_actions(side, last, index))

    situation = side.situations.value_at(index)
    chances[situation.previous] += chances[situation.first]
  }

  side.situations.map((_, situation) => chances[situation.first])
}

// Each situation from this index on has added its first action's number to the move that leads to
// it.
spec fn with_first_actions(side: Side, numbers: [F64], index: Int) -> [F64] {
  require numbers.size == side.move_count, index >= 0
  claim result.size == numbers.size
  decreases side.situations.size - index

  if index >= side.situations.size { return numbers }
  situation = side.situations.value_at(index)
  later = with_first_actions(side, numbers, index + 1)
  later.with_item_at(situation.previous, later[situation.previous] + later[situation.first])
}

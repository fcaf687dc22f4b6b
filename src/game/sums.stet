// The sums over a game's endings that solving and matchups need.

part of game

// Returns what each of the player's moves gains in the plays where it's their last, weighted by how
// likely chance and the opponent are to go along.
internal fn Game.final_gains(self, player: Player, opponent_reach: [F64]) -> List<F64> {
  claim result.size == @side(player).move_count

  // Every ending counts once, toward the player's last move in it.
  claim every move, gain in result {
    identical(gain, total_gain(@endings.value, player, move, opponent_reach))
  }

  own = Int(player)
  other = Int(player.opponent())
  sign = if player is :first { 1.0 } else { -1.0 }

  var gains = List.filled(@side(player).move_count, 0.0)
  for at, ending in @endings.value {
    invariant every move, gain in gains {
      identical(gain, total_gain(@endings.value[..at], player, move, opponent_reach))
    }

    gains[ending.moves[own]] += sign * ending.payoff * opponent_reach[ending.moves[other]]
  }

  gains
}

// Adds up what the player wins in each ending that has this move as their last.
spec fn total_gain(endings: [Ending], player: Player, move: Int, opponent_reach: [F64]) -> F64 {
  endings
    .filter(ending => ending.moves[Int(player)] == move)
    .sum(ending => ending.gain(player, opponent_reach))
}

spec fn Ending.gain(self, player: Player, opponent_reach: [F64]) -> F64 {
  (sign, theirs) = if player is :first { (1.0, @moves[1]) } else { (-1.0, @moves[0]) }
  sign * @payoff * (opponent_reach.get(theirs) else 0.0)
}

// Like final_gains, for a game in which every play would pay the player 1.
fn Game.final_chances(self, player: Player, opponent_reach: [F64]) -> List<F64> {
  claim result.size == @side(player).move_count

  // Every ending counts once, toward the player's last move in it.
  claim every move, chance in result {
    identical(chance, @chance_after(player, move, opponent_reach, @endings.value.size))
  }

  own = Int(player)
  other = Int(player.opponent())

  var chances = List.filled(@side(player).move_count, 0.0)
  for at, ending in @endings.value {
    chances[ending.moves[own]] += @chances.value[at] * opponent_reach[ending.moves[other]]
  }

  chances
}

// Of the first `count` endings, adds up the chances of those where this is the player's last move.
spec fn Game.chance_after(self, player: Player, move: Int, reach: [F64], count: Int) -> F64 {
  ending = @endings.value.get(count - 1) else return 0.0
  earlier = @chance_after(player, move, reach, count - 1)
  (ours, theirs) = if player is :first { (0, 1) } else { (1, 0) }
  if ending.moves[ours] != move { return earlier }
  earlier + (@chances.value.get(count - 1) else 0.0) * (reach.get(ending.moves[theirs]) else 0.0)
}

// Returns how likely chance and the opponent are to lead to each of the player's situations.
//
// Whatever the player does there, the play ends somewhere. So that's the total chance of the
// endings that follow if they take their first action from then on. Counting where the plays end
// takes no longer than final_gains, while there may be far more positions on the way.
internal fn Game.arrivals(self, player: Player, opponent_reach: [F64]) -> List<F64> {
  claim result.size == @side(player).situations.size
  claim every index, arrival in result {
    totals = with_first_actions(@side(player), @final_chances(player, opponent_reach), 0)
    identical(arrival, totals[@side(player).situations.value_at(index).first])
  }

  side = @side(player)
  var chances = @final_chances(player, opponent_reach)
  spec last = chances
  for index in reverse 0..side.situations.size {
    invariant identical(chances, with_first_actions(side, last, index))

    situation = side.situations.value_at(index)
    chances[situation.previous] += chances[situation.first]
  }

  side.situations.map((_, situation) => chances[situation.first])
}

// Each situation from this index on has added its first action's number to the move that leads to
// it.
spec fn with_first_actions(side: Side, numbers: [F64], index: Int) -> [F64] {
  require numbers.size == side.move_count, index >= 0
  claim result.size == numbers.size
  decreases side.situations.size - index

  if index >= side.situations.size { return numbers }
  situation = side.situations.value_at(index)
  later = with_first_actions(side, numbers, index + 1)
  later.with_item_at(situation.previous, later[situation.previous] + later[situation.first])
}

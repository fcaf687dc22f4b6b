// What a perfect opponent wins from a strategy, and what the strategy wins against a given one.

part of strategy

// A perfect opponent's strategy, and what it wins for that opponent in an average play.
pub data BestResponse { strategy: Strategy, value: F64 }

// The opponent knows this strategy, but sees no more of a play than the rules show. It picks one
// action in each situation, which is the first of those that tie.
pub fn Strategy.best_response(self) -> BestResponse {
  claim result.strategy.player != @player and result.strategy.is_for(@game)

  // It follows one plan and wins what that plan is worth, and no other plan is worth more.
  claim any plan: List<Size> {
    responder = @game.side(result.strategy.player)
    gains = @game.final_gains(result.strategy.player, @reach())
    plan.size == responder.situations.size
      and plans.plays(responder, result.strategy.probabilities, plan)
      and identical(result.value, plans.worth(responder, gains, plan)[no_move])
      and plans.is_best(responder, gains, plan)
  }

  opponent = @player.opponent()
  best = best_play(@game.side(opponent), @game.final_gains(opponent, @reach()))
  strategy = Strategy { game: @game, player: opponent, probabilities: best.probabilities }
  BestResponse { strategy, value: best.values[no_move] }
}

// Returns what this strategy wins in an average play against one of the opponent's in the same
// game.
internal fn Strategy.value_against(self, other: Strategy) -> F64 {
  require other.player != @player

  // No move is left out of the sum.
  claim any math.dot<F64>(gains, reach) returned total {
    identical(gains, @game.final_gains(@player, other.reach()))
      and identical(reach, @reach())
      and identical(total, result)
  }

  math.dot(@game.final_gains(@player, other.reach()), @reach())
}

internal fn Strategy.reach(self) -> List<F64> {
  claim @game.side(@player).is_reach(result, @probabilities)
  claim weights.are_probabilities(result)

  @game.side(@player).reach(@probabilities)
}

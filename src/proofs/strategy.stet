// Why a saved strategy's weights are kept as they are.

part of strategy

pub proof fn saved_weights_are_probabilities(strategy: Strategy, weight: fn(Str, Str) -> F64) {
  spec side = strategy.game.side(strategy.player)

  require strategy.is_saved_in(weight)

  claim every i in 0..side.situations.size {
    identical(
      weights_at(side, i, weight),
      side.situations.value_at(i).part_of(strategy.probabilities),
    )
  }
}

// One player's way to play a game, and how to build and read one.

import math
import ./best_play { best_play }
import ./die { BadDie, Faces }
import ./game { Game }
import ./plans
import ./rules { Player }
import ./side { Side, first_move, no_move }
import ./weights

part strategy/measuring, strategy/rounding, proofs/strategy

// It holds one probability for each of the player's moves. So it has nowhere to keep one for an
// illegal action, or a second one for a look-alike situation.
pub type Strategy {
  internal readonly game: Game,
  pub readonly player: Player,
  internal readonly probabilities: List<F64>,
}
  claim @game.side(@player).is_strategy(@probabilities)

// The weights that were given for this view don't make probabilities.
pub data BadWeights { view: Text }

BadWeights is Shown {
  fn text(self) -> Text {
    "at '{@view}': a strategy needs finite weights, none below 0 and one above 0"
  }
}

// Builds a strategy of the caller's own. `weight` is given a view and one of its legal actions, and
// each action is played in proportion to its weight.
pub fn Strategy.new(game: Game, player: Player, weight: fn(Str, Str) -> F64) -> Strategy
    fails BadWeights {
  spec side = game.side(player)
  claim if succeeds { result.player == player and result.is_for(game) }

  // A view's weights that are already probabilities are accepted, and kept bit for bit.
  claim if fails {
    any i in 0..side.situations.size { not weights.is_distribution(weights_at(side, i, weight)) }
  }

  claim if succeeds {
    every i in 0..side.situations.size { keeps_weights(side, i, weight, result.probabilities) }
  }

  var probabilities: List<F64> = [1.0]  // This one is for no_move.
  situations = game.side(player).situations
  for index in 0..situations.size {
    invariant probabilities.size == first_move(situations, index)

    // The situations so far add up to 1, and appending leaves them as they are.
    invariant every i in 0..index {
      weights.is_distribution(situations.value_at(i).part_of(probabilities))
    }

    invariant every i in 0..index { keeps_weights(side, i, weight, probabilities) }

    view = situations.key_at(index)
    given = situations.value_at(index).actions.map(action => weight(view, action))
    prove identical(given, weights_at(side, index, weight))
    spec before = probabilities
    shares = weights.own_probabilities(given) else fail BadWeights { view }
    spec added = shares
    probabilities.append(shares)
    prove identical(situations.value_at(index).part_of(probabilities), added)
    prove every i in 0..index {
      identical(
        situations.value_at(i).part_of(probabilities),
        situations.value_at(i).part_of(before),
      )
    }
  }

  Strategy { game, player, probabilities }
}

spec fn weights_at(side: Side, index: Int, weight: fn(Str, Str) -> F64) -> [F64] {
  require 0 <= index < side.situations.size

  view = side.situations.key_at(index)
  side.situations.value_at(index).actions.keys().map(action => weight(view, action))
}

spec fn keeps_weights(
  side: Side,
  index: Int,
  weight: fn(Str, Str) -> F64,
  probabilities: [F64],
) -> Bool {
  require 0 <= index < side.situations.size

  given = weights_at(side, index, weight)
  if weights.is_distribution(given) {
    identical(side.situations.value_at(index).part_of(probabilities), given)
  }
}

// Returns the view of each situation in which the player decides.
pub fn Strategy.views(self) -> List<Text> {
  claim result == @game.side(@player).situations.keys()

  @game.views(@player)
}

// Returns each legal action with its probability, or none if the player never has this view.
pub fn Strategy.mix(self, view: Str) -> Map<Text, F64>? {
  claim (result is not none) == @game.side(@player).situations.has(view)
  claim if result is some(mix) {
    every action: Text { mix.has(action) == @is_legal(view, action) }
  }

  // The actions are in their recorded order, and their probabilities add up to 1.
  claim if result is some(mix) and @game.side(@player).situations.get(view) is some(situation) {
    mix.keys() == situation.actions.keys()
      and identical(mix.values(), situation.part_of(@probabilities))
      and weights.is_distribution(mix.values())
  }

  situation = try @game.side(@player).situations.get(view)
  var mix = Map<Text, F64>()
  for index in 0..situation.actions.size {
    invariant mix.size == index
    invariant every i in 0..index {
      mix.key_at(i) == situation.actions.key_at(i)
        and identical(mix.value_at(i), @probabilities[situation.first + i])
    }

    mix[situation.actions.key_at(index)] = @probabilities[situation.first + index]
  }

  mix
}

// Returns every view's mix, as plain data to print, save or compare. A Strategy isn't declared
// Equal, since `==` ignores the order of a situation's actions, on which the probabilities depend.
pub fn Strategy.mixes(self) -> Map<Text, Map<Text, F64>> {
  claim result.keys() == @views()
  claim every view, mix in result { @mix(view) is some(found) and identical(found, mix) }

  Map.of(@views(), view => (view, @mix(view) else panic("the view is the strategy's own")))
}

// Returns 0 for an action that isn't legal there, and none if the player never has this view.
pub fn Strategy.probability(self, view: Str, action: Str) -> F64? {
  claim (result is not none) == @game.side(@player).situations.has(view)
  claim if result is some(share) and not @is_legal(view, action) { share == 0.0 }
  claim if result is some(share) { 0.0 <= share <= 1.0 }
  claim if @mix(view) is some(mix) { result == (mix.get(action) else 0.0) }

  situation = try @game.side(@player).situations.get(view)
  move = situation.move_of(action) else return 0.0
  @probabilities[move]
}

// The function gives this strategy's probability for each legal action, as a saved copy would.
pub spec fn Strategy.is_saved_in(self, weight: fn(Str, Str) -> F64) -> Bool {
  every view, situation in @game.side(@player).situations {
    every action in situation.actions {
      @probability(view, action) is some(share) and identical(weight(view, action), share)
    }
  }
}

pub spec fn Strategy.is_legal(self, view: Str, action: Str) -> Bool {
  @game.side(@player).situations.get(view) is some(situation) and situation.actions.has(action)
}

// Plays each move in proportion to its weight.
internal fn from_move_weights(game: Game, player: Player, move_weights: [F64]) -> Strategy {
  claim result.player == player and result.is_for(game) and result.is_in_proportion_to(move_weights)

  Strategy { game, player, probabilities: game.side(player).average_probabilities(move_weights) }
}

pub spec fn Strategy.is_for(self, game: Game) -> Bool { identical(@game, game) }

internal spec fn Strategy.is_in_proportion_to(self, move_weights: [F64]) -> Bool {
  side = @game.side(@player)
  every i in 0..side.situations.size {
    side.situations.value_at(i).follows(@probabilities, move_weights)
  }
}

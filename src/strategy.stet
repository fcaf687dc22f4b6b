// One player's way to play a game, and the best that an opponent can do against it.

import math
import ./appraisal { Appraisal, Moves, fit }
import ./die { Faces, max_faces }
import ./game { Game }
import ./plans
import ./rules { Player }
import ./side { Side, first_move, no_move }
import ./weights

part proofs/strategy

// It holds one probability for each of the player's moves. So it has nowhere to keep one for an
// illegal action, or a second one for a look-alike situation.
pub type Strategy {
  internal readonly game: Game,
  pub readonly player: Player,
  probabilities: List<F64>,
}
  claim @game.side(@player).is_strategy(@probabilities)

// The weights that were given for this view don't make probabilities.
pub data BadWeights { view: Text }

BadWeights is Shown {
  fn text(self) -> Text {
    "at '{@view}': a strategy needs finite weights, none below 0 and one above 0"
  }
}

// Builds a strategy of the caller's own. `weight` is given a view and one of its legal actions, and
// each action is played in proportion to its weight.
pub fn Strategy.new(game: Game, player: Player, weight: fn(Str, Str) -> F64) -> Strategy
    fails BadWeights {
  spec side = game.side(player)
  claim if succeeds { result.player == player and result.is_for(game) }

  // A view's weights that are already probabilities are accepted, and kept bit for bit.
  claim if fails {
    any i in 0..side.situations.size { not weights.is_distribution(weights_at(side, i, weight)) }
  }

  claim if succeeds {
    every i in 0..side.situations.size { keeps_weights(side, i, weight, result.probabilities) }
  }

  var probabilities: List<F64> = [1.0]  // This one is for no_move.
  situations = game.side(player).situations
  for index in 0..situations.size {
    invariant probabilities.size == first_move(situations, index)

    // The situations so far add up to 1, and appending leaves them as they are.
    invariant every i in 0..index {
      weights.is_distribution(situations.value_at(i).part_of(probabilities))
    }

    invariant every i in 0..index { keeps_weights(side, i, weight, probabilities) }

    view = situations.key_at(index)
    given = situations.value_at(index).actions.map(action => weight(view, action))
    prove identical(given, weights_at(side, index, weight))
    spec before = probabilities
    shares = weights.own_probabilities(given) else fail BadWeights { view }
    spec added = shares
    probabilities.append(shares)
    prove identical(situations.value_at(index).part_of(probabilities), added)
    prove every i in 0..index {
      identical(
        situations.value_at(i).part_of(probabilities),
        situations.value_at(i).part_of(before),
      )
    }
  }

  Strategy { game, player, probabilities }
}

spec fn weights_at(side: Side, index: Int, weight: fn(Str, Str) -> F64) -> [F64] {
  require 0 <= index < side.situations.size

  view = side.situations.key_at(index)
  side.situations.value_at(index).actions.keys().map(action => weight(view, action))
}

spec fn keeps_weights(
  side: Side,
  index: Int,
  weight: fn(Str, Str) -> F64,
  probabilities: [F64],
) -> Bool {
  require 0 <= index < side.situations.size

  given = weights_at(side, index, weight)
  if weights.is_distribution(given) {
    identical(side.situations.value_at(index).part_of(probabilities), given)
  }
}

// Returns the view of each situation in which the player decides.
pub fn Strategy.views(self) -> List<Text> {
  claim result == @game.side(@player).situations.keys()

  @game.views(@player)
}

// Returns each legal action with its probability, or none if the player never has this view.
pub fn Strategy.mix(self, view: Str) -> Map<Text, F64>? {
  claim (result is not none) == @game.side(@player).situations.has(view)
  claim if result is some(mix) {
    every action: Text { mix.has(action) == @is_legal(view, action) }
  }

  // The actions are in their recorded order, and their probabilities add up to 1.
  claim if result is some(mix) and @game.side(@player).situations.get(view) is some(situation) {
    mix.keys() == situation.actions.keys()
      and identical(mix.values(), situation.part_of(@probabilities))
      and weights.is_distribution(mix.values())
  }

  situation = try @game.side(@player).situations.get(view)
  var mix = Map<Text, F64>()
  for index in 0..situation.actions.size {
    invariant mix.size == index
    invariant every i in 0..index {
      mix.key_at(i) == situation.actions.key_at(i)
        and identical(mix.value_at(i), @probabilities[situation.first + i])
    }

    mix[situation.actions.key_at(index)] = @probabilities[situation.first + index]
  }

  mix
}

// Returns every view's mix, as plain data to print, save or compare. A Strategy isn't declared
// Equal, since `==` ignores the order of a situation's actions, on which the probabilities depend.
pub fn Strategy.mixes(self) -> Map<Text, Map<Text, F64>> {
  claim result.keys() == @views()
  claim every view, mix in result { @mix(view) is some(found) and identical(found, mix) }

  Map.of(@views(), view => (view, @mix(view) else panic("the view is the strategy's own")))
}

// Returns 0 for an action that isn't legal there, and none if the player never has this view.
pub fn Strategy.probability(self, view: Str, action: Str) -> F64? {
  claim (result is not none) == @game.side(@player).situations.has(view)
  claim if result is some(share) and not @is_legal(view, action) { share == 0.0 }
  claim if result is some(share) { 0.0 <= share <= 1.0 }
  claim if @mix(view) is some(mix) { result == (mix.get(action) else 0.0) }

  situation = try @game.side(@player).situations.get(view)
  move = situation.move_of(action) else return 0.0
  @probabilities[move]
}

// The function gives this strategy's probability for each legal action, as a saved copy would.
pub spec fn Strategy.is_saved_in(self, weight: fn(Str, Str) -> F64) -> Bool {
  every view, situation in @game.side(@player).situations {
    every action in situation.actions {
      @probability(view, action) is some(share) and identical(weight(view, action), share)
    }
  }
}

pub spec fn Strategy.is_legal(self, view: Str, action: Str) -> Bool {
  @game.side(@player).situations.get(view) is some(situation) and situation.actions.has(action)
}

// No die has this many faces.
pub data BadDie { faces: Int }

BadDie is Shown {
  fn text(self) -> Text {
    "a die has from 1 to {max_faces.with_commas()} faces, not {@faces}"
  }
}

// Returns a strategy that one roll of this die can play at each view. Each action gets its nearest
// number of faces, unless those don't add up to the die. Then the closest calls go the other way.
pub fn Strategy.rounded(self, faces: Int) -> Strategy fails BadDie {
  claim if 1 <= faces <= 1_000_000 {
    succeeds and result.is_rounding_of(self, faces)
  } else {
    fails BadDie { faces: given } and given == faces
  }

  size = Faces.of(faces) else fail BadDie { faces }
  var probabilities = copy @probabilities
  situations = @game.side(@player).situations
  for index in 0..situations.size {
    invariant every move in first_move(situations, index)..probabilities.size {
      identical(probabilities[move], @probabilities[move])
    }

    invariant every i in 0..index {
      done = situations.value_at(i)
      weights.is_distribution(done.part_of(probabilities))
        and die.is_rounding(done.part_of(probabilities), done.part_of(@probabilities), size)
    }

    situation = situations.value_at(index)
    spec before = probabilities
    prove identical(situation.part_of(probabilities), situation.part_of(@probabilities))
    die.round(edit probabilities[situation.first..situation.end()], size)
    prove every i in 0..index {
      identical(
        situations.value_at(i).part_of(probabilities),
        situations.value_at(i).part_of(before),
      )
    }
  }

  Strategy { game: @game, player: @player, probabilities }
}

// It's for the same player and game, and every view is rounded.
internal spec fn Strategy.is_rounding_of(self, original: Strategy, faces: Faces) -> Bool {
  situations = @game.side(@player).situations
  @player == original.player and @is_for(original.game) and every i in 0..situations.size {
    situation = situations.value_at(i)
    die.is_rounding(
      situation.part_of(@probabilities),
      situation.part_of(original.probabilities),
      faces,
    )
  }
}

// A perfect opponent's strategy, and what it wins for that opponent in an average play.
pub data BestResponse { strategy: Strategy, value: F64 }

// The opponent knows this strategy, but sees no more of a play than the rules show. It picks one
// action in each situation, which is the first of those that tie.
pub fn Strategy.best_response(self) -> BestResponse {
  claim result.strategy.player != @player and result.strategy.is_for(@game)

  // It follows one plan and wins what that plan is worth, and no other plan is worth more.
  claim any plan: List<Size> {
    responder = @game.side(result.strategy.player)
    gains = @game.final_gains(result.strategy.player, @reach())
    plan.size == responder.situations.size
      and plans.plays(responder, result.strategy.probabilities, plan)
      and identical(result.value, plans.worth(responder, gains, plan)[no_move])
      and plans.is_best(responder, gains, plan)
  }

  opponent = @player.opponent()
  best = best_play(@game.side(opponent), @game.final_gains(opponent, @reach()))
  strategy = Strategy { game: @game, player: opponent, probabilities: best.probabilities }
  BestResponse { strategy, value: best.values[no_move] }
}

// Each list has a number for each move. A move's value is what it gains by itself, and what the
// best moves after it gain.
internal data BestPlay { probabilities: List<F64>, values: List<F64> }

// Takes what each move gains in the plays where it's the player's last.
internal fn best_play(side: Side, take final_gains: List<F64>) -> BestPlay {
  require final_gains.size == side.move_count
  claim side.is_strategy(result.probabilities)
  claim any plan: List<Size> {
    plan.size == side.situations.size
      and plans.plays(side, result.probabilities, plan)
      and identical(result.values, plans.worth(side, old final_gains, plan))
      and plans.is_best(side, old final_gains, plan)
  }

  var values = take final_gains
  var probabilities = List.filled(side.move_count, 0.0)
  probabilities[no_move] = 1.0
  spec gains = values
  spec var plan = List<Size>()

  // Going backward, a move's value has all that follows it by the time that it's compared.
  for index in reverse 0..side.situations.size {
    invariant plan.size == side.situations.size - index and plans.plays(side, probabilities, plan)
    invariant identical(values, plans.worth(side, gains, plan)) and plans.is_best(side, gains, plan)
    invariant every move in 1..first_move(side.situations, index) { probabilities[move] == 0.0 }
    invariant every i in index..side.situations.size {
      weights.is_distribution(side.situations.value_at(i).part_of(probabilities))
    }

    situation = side.situations.value_at(index)
    best = situation.first + position_of_best(values[situation.first..situation.end()])
    probabilities[best] = 1.0
    proof weights.one_choice_adds_up(situation.part_of(probabilities), best - situation.first)

    proof plans.one_more_best_move(side, gains, plan, best)
    spec plan = [Size(best)] + plan
    values[situation.previous] += values[best]
  }

  BestPlay { probabilities, values }
}

fn position_of_best(values: [F64]) -> Size {
  claim result < values.size
  claim if every value in values { not value.is_nan() } {
    (every value in values { value <= values[result] })
      and every at in 0..result { values[at] < values[result] }
  }

  values.find_max_by(value => value) else panic("every situation has an action")
}

// Returns what this strategy wins in an average play against one of the opponent's in the same
// game.
internal fn Strategy.value_against(self, other: Strategy) -> F64 {
  require other.player != @player

  // No move is left out of the sum.
  claim any math.dot<F64>(gains, reach) returned total {
    identical(gains, @game.final_gains(@player, other.reach()))
      and identical(reach, @reach())
      and identical(total, result)
  }

  math.dot(@game.final_gains(@player, other.reach()), @reach())
}

// Appraises each of this strategy's views, in order, against one of the opponent's in the same
// game.
internal fn Strategy.appraise_against(self, other: Strategy) -> List<Appraisal> {
  require other.player != @player
  claim fit(result, @game.side(@player))

  // The worths follow this strategy's mixes, and the best worths the plan of the best response.
  claim every index, appraisal in result {
    own = @game.side(@player)
    final_gains = @game.final_gains(@player, other.reach())
    appraisal.is_from(
      Moves {
        probabilities: @probabilities,
        reach: @reach(),
        values: own.with_averages(final_gains, @probabilities, 0),
        best_values: best_play(own, final_gains).values,
      },
      own.situations.value_at(index),
      @game.arrivals(@player, other.reach())[index],
    )
  }

  side = @game.side(@player)
  opponent_reach = other.reach()
  gains = @game.final_gains(@player, opponent_reach)
  arrivals = @game.arrivals(@player, opponent_reach)
  reach = @reach()
  values = side.expected_values(gains, @probabilities)
  best = best_play(side, gains)
  moves = Moves { probabilities: @probabilities, reach, values, best_values: best.values }
  List.filled_by(side.situations.size, index => {
    moves.appraise(side.situations.key_at(index), side.situations.value_at(index), arrivals[index])
  })
}

fn Strategy.reach(self) -> List<F64> {
  claim @game.side(@player).is_reach(result, @probabilities)
  claim weights.are_probabilities(result)

  @game.side(@player).reach(@probabilities)
}

// Plays each move in proportion to its weight.
internal fn from_move_weights(game: Game, player: Player, move_weights: [F64]) -> Strategy {
  claim result.player == player and result.is_for(game) and result.is_in_proportion_to(move_weights)

  Strategy { game, player, probabilities: game.side(player).average_probabilities(move_weights) }
}

pub spec fn Strategy.is_for(self, game: Game) -> Bool { identical(@game, game) }

internal spec fn Strategy.is_in_proportion_to(self, move_weights: [F64]) -> Bool {
  side = @game.side(@player)
  every i in 0..side.situations.size {
    side.situations.value_at(i).follows(@probabilities, move_weights)
  }
}

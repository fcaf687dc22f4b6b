// What a player's actions are worth at one view, and what their mix costs them there.

import ./best_play { best_play }
import ./side { Side, Situation }
import ./strategy { Strategy }
import ./weights { are_probabilities }

// Winnings are counted for the player who decides at the view. If chance and the opponent lead to
// it with a probability under 1e-300, or never, both Maps are empty and there's no loss.
pub data Appraisal {
  view: Text,
  // The probability that a play comes to the view.
  frequency: F64,
  // What each legal action wins on average, if both players then follow their strategies.
  worths: Map<Text, F64>,
  // The same, if the player goes on perfectly against this opponent, seeing only their own views.
  best_worths: Map<Text, F64>,
  // What each visit costs: the largest best worth, less their average under the player's mix.
  loss: F64?,
  // The frequency times the loss.
  leak: F64,
}

// It has worths for just the situation's actions, or else nothing but zeros. It never says that a
// view costs less than nothing.
internal spec fn Appraisal.fits(self, view: Str, situation: Situation) -> Bool {
  @view == view
    and not @frequency > 1.0
    and not @leak < 0.0
    and if @loss is some(loss) {
      @worths.keys() == situation.actions.keys()
        and @best_worths.keys() == situation.actions.keys()
        and not loss < 0.0
        and identical(@leak, @frequency * loss)
    } else {
      @worths.is_empty() and @best_worths.is_empty() and @frequency == 0.0 and @leak == 0.0
    }
}

// There's one for each of the side's views, in order.
pub spec fn cover_every_view(appraisals: [Appraisal], side: Side) -> Bool {
  appraisals.size == side.situations.size and every index, appraisal in appraisals {
    appraisal.fits(side.situations.key_at(index), side.situations.value_at(index))
  }
}

// Appraises each of a strategy's views, in order, against one of the opponent's in the same game.
internal fn appraise_views(own: Strategy, other: Strategy) -> List<Appraisal> {
  require other.player != own.player
  claim cover_every_view(result, own.game.side(own.player))

  // The worths follow this strategy's mixes, and the best worths the plan of the best response.
  claim every index, appraisal in result {
    own_side = own.game.side(own.player)
    final_gains = own.game.final_gains(own.player, other.reach())
    appraisal.is_from(
      MoveNumbers {
        probabilities: own.probabilities,
        reach: own.reach(),
        values: own_side.with_averages(final_gains, own.probabilities, 0),
        best_values: best_play(own_side, final_gains).values,
      },
      own_side.situations.value_at(index),
      own.game.arrivals(own.player, other.reach())[index],
    )
  }

  side = own.game.side(own.player)
  opponent_reach = other.reach()
  gains = own.game.final_gains(own.player, opponent_reach)
  arrivals = own.game.arrivals(own.player, opponent_reach)
  reach = own.reach()
  values = side.expected_values(gains, own.probabilities)
  best = best_play(side, gains)
  numbers = MoveNumbers {
    probabilities: own.probabilities,
    reach,
    values,
    best_values: best.values,
  }

  List.filled_by(side.situations.size, index => {
    numbers.appraise(
      side.situations.key_at(index),
      side.situations.value_at(index),
      arrivals[index],
    )
  })
}

// Each list has a number for each of one player's moves.
data MoveNumbers {
  probabilities: [F64],
  reach: [F64],
  // What the move wins, if the player goes on with their strategy or with the best one. Each play
  // counts by how likely chance and the opponent are to go along, from the start of the game.
  values: [F64],
  best_values: [F64],
}

// There are worths unless the arrival is under 1e-300, and each is its own move's value for one
// visit.
spec fn Appraisal.is_from(self, numbers: MoveNumbers, situation: Situation, arrival: F64) -> Bool {
  loss = @loss else return arrival < 1e-300
  not arrival < 1e-300
    and are_per_visit(@worths.values(), situation.part_of(numbers.values), arrival)
    and are_per_visit(@best_worths.values(), situation.part_of(numbers.best_values), arrival)
    and is_loss(loss, situation.part_of(numbers.probabilities), @best_worths.values())
    and numbers.reach.get(situation.previous) is some(own)
    and identical(@frequency, min(own * arrival, 1.0))
}

spec fn are_per_visit(worths: [F64], values: [F64], arrival: F64) -> Bool {
  worths.size == values.size
    and every at, worth in worths { identical(worth, values[at] / arrival) }
}

spec fn is_loss(loss: F64, mix: [F64], best_worths: [F64]) -> Bool {
  best_worths.max() is some(largest) and identical(loss, shortfall(mix, best_worths, largest))
}

spec fn shortfall(mix: [F64], worths: [F64], largest: F64) -> F64 {
  worth = worths.last() else return 0.0
  last = worths.size - 1
  shortfall(mix, worths[..last], largest) + (mix.get(last) else 0.0) * (largest - worth)
}

// F64 starts to drop digits a little under this, so a rarer view's worths could be far off.
const min_arrival = 1e-300

// `arrival` is how likely chance and the opponent are to lead to the situation.
fn MoveNumbers.appraise(self, view: Str, situation: Situation, arrival: F64) -> Appraisal {
  claim result.is_from(self, situation, arrival)
  claim if are_probabilities(situation.part_of(@probabilities)) and are_probabilities(@reach) {
    result.fits(view, situation)
  }

  if arrival < min_arrival {
    return Appraisal {
      view,
      frequency: 0.0,
      worths: Map(),
      best_worths: Map(),
      loss: none,
      leak: 0.0,
    }
  }

  worths = per_visit(situation, @values, arrival)
  best_worths = per_visit(situation, @best_values, arrival)
  loss = loss_of(@probabilities[situation.first..situation.end()], best_worths.values())

  // Rounding can take a sum of probabilities just past 1.
  frequency = min(@reach[situation.previous] * arrival, 1.0)
  Appraisal { view, frequency, worths, best_worths, loss, leak: frequency * loss }
}

// Each value is divided, since 1 / arrival could overflow.
fn per_visit(situation: Situation, values: [F64], arrival: F64) -> Map<Text, F64> {
  claim result.keys() == situation.actions.keys()
  claim are_per_visit(result.values(), situation.part_of(values), arrival)

  var worths = Map<Text, F64>()
  for index in 0..situation.actions.size {
    invariant worths.size == index
    invariant every i in 0..index {
      worths.key_at(i) == situation.actions.key_at(i)
        and identical(worths.value_at(i), values[situation.first + i] / arrival)
    }

    worths[situation.actions.key_at(index)] = values[situation.first + index] / arrival
  }

  worths
}

// Averages how far each action falls short. Subtracting the average itself could give less than 0,
// since a mix only adds up to about 1.
fn loss_of(mix: [F64], best_worths: [F64]) -> F64 {
  claim is_loss(result, mix, best_worths)
  claim if are_probabilities(mix) { not result < 0.0 }

  largest = best_worths.max() else panic("every situation has an action")
  var loss = 0.0
  for at, worth in best_worths {
    invariant identical(loss, shortfall(mix, best_worths[..at], largest))
    invariant if are_probabilities(mix) { not loss < 0.0 }

    loss += mix[at] * (largest - worth)
  }

  loss
}

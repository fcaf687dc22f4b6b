// What a player's actions are worth at one view, and what their mix costs them there.

import ./side { Situation }

// Winnings are counted for the player who decides at the view. If the opponent never leads to it,
// both Maps are empty and there's no loss.
pub data Appraisal {
  view: Text,
  // The probability that a play comes to the view.
  frequency: F64,
  // What each legal action wins on average, if both players then follow their strategies.
  worths: Map<Text, F64>,
  // The same, if the player goes on perfectly against this opponent, seeing only their own views.
  best_worths: Map<Text, F64>,
  // What each visit costs: the largest best worth, less their average under the player's mix.
  loss: F64?,
  // The frequency times the loss.
  leak: F64,
}

// Each list has a number for each of one player's moves.
pub data Moves {
  probabilities: [F64],
  reach: [F64],
  // What the move wins, if the player goes on with their strategy or with the best one. Each play
  // counts by how likely chance and the opponent are to go along, from the start of the game.
  values: [F64],
  best_values: [F64],
}

// `arrival` is how likely chance and the opponent are to lead to the situation.
pub fn Moves.appraise(self, view: Str, situation: Situation, arrival: F64) -> Appraisal {
  if arrival == 0.0 {
    return Appraisal {
      view,
      frequency: 0.0,
      worths: Map(),
      best_worths: Map(),
      loss: none,
      leak: 0.0,
    }
  }

  worths = per_visit(situation, @values, arrival)
  best_worths = per_visit(situation, @best_values, arrival)
  loss = loss_of(@probabilities[situation.first..situation.end()], best_worths.values())

  // Rounding can take a sum of probabilities just past 1.
  frequency = min(@reach[situation.previous] * arrival, 1.0)
  Appraisal { view, frequency, worths, best_worths, loss, leak: frequency * loss }
}

// Each value is divided, since 1 / arrival could overflow.
fn per_visit(situation: Situation, values: [F64], arrival: F64) -> Map<Text, F64> {
  var worths = Map<Text, F64>()
  for index in 0..situation.actions.size {
    worths[situation.actions.key_at(index)] = values[situation.first + index] / arrival
  }

  worths
}

// Averages how far each action falls short. Subtracting the average itself could give less than 0,
// since a mix only adds up to about 1.
fn loss_of(mix: [F64], best_worths: [F64]) -> F64 {
  largest = best_worths.max() else panic("every situation has an action")
  var loss = 0.0
  for at, worth in best_worths { loss += mix[at] * (largest - worth) }
  loss
}

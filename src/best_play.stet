// Finds a player's best move in each situation, given what their last moves gain.

import ./plans
import ./side { Side, first_move, no_move }
import ./weights

// Each list has a number for each move. A move's value is what it gains by itself, and what the
// best moves after it gain.
internal data BestPlay { probabilities: List<F64>, values: List<F64> }

// Takes what each move gains in the plays where it's the player's last.
internal fn best_play(side: Side, take final_gains: List<F64>) -> BestPlay {
  require final_gains.size == side.move_count
  claim side.is_strategy(result.probabilities)
  claim any plan: List<Size> {
    plan.size == side.situations.size
      and plans.plays(side, result.probabilities, plan)
      and identical(result.values, plans.worth(side, old final_gains, plan))
      and plans.is_best(side, old final_gains, plan)
  }

  var values = take final_gains
  var probabilities = List.filled(side.move_count, 0.0)
  probabilities[no_move] = 1.0
  spec gains = values
  spec var plan = List<Size>()

  // Going backward, a move's value has all that follows it by the time that it's compared.
  for index in reverse 0..side.situations.size {
    invariant plan.size == side.situations.size - index and plans.plays(side, probabilities, plan)
    invariant identical(values, plans.worth(side, gains, plan)) and plans.is_best(side, gains, plan)
    invariant every move in 1..first_move(side.situations, index) { probabilities[move] == 0.0 }
    invariant every i in index..side.situations.size {
      weights.is_distribution(side.situations.value_at(i).part_of(probabilities))
    }

    situation = side.situations.value_at(index)
    best = situation.first + position_of_best(values[situation.first..situation.end()])
    probabilities[best] = 1.0
    proof weights.one_choice_adds_up(situation.part_of(probabilities), best - situation.first)

    proof plans.one_more_best_move(side, gains, plan, best)
    spec plan = [Size(best)] + plan
    values[situation.previous] += values[best]
  }

  BestPlay { probabilities, values }
}

fn position_of_best(values: [F64]) -> Size {
  claim result < values.size
  claim if every value in values { not value.is_nan() } {
    (every value in values { value <= values[result] })
      and every at in 0..result { values[at] < values[result] }
  }

  values.find_max_by(value => value) else panic("every situation has an action")
}

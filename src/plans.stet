// What it means for a response to be the best, for the claims on best_play and
// Strategy.best_response. None of this runs.

import ./side { Side }

// A plan has the move to make in each of a side's last situations, and usually in all of them.
pub spec fn is_plan(side: Side, plan: [Size]) -> Bool {
  skipped = side.situations.size - plan.size
  skipped >= 0 and every at, move in plan {
    side.situations.value_at(skipped + at).first
      <= move
      < side.situations.value_at(skipped + at).end()
  }
}

// Takes what each move gains by itself, and adds what the plan goes on to gain after it. For a
// whole plan, the number for no_move is what it wins in an average play.
pub spec fn worth(side: Side, gains: [F64], plan: [Size]) -> [F64] {
  require gains.size == side.move_count, is_plan(side, plan)
  claim result.size == gains.size

  move = plan.first() else return gains
  values = worth(side, gains, plan[1..])
  previous = side.situations.value_at(side.situations.size - plan.size).previous
  values.with_item_at(previous, values[previous] + values[move])
}

// The plan's moves are certain, and the others in their situations are never made.
pub spec fn plays(side: Side, probabilities: [F64], plan: [Size]) -> Bool {
  is_plan(side, plan) and probabilities.size == side.move_count and every at, chosen in plan {
    situation = side.situations.value_at(side.situations.size - plan.size + at)
    every move in situation.first..situation.end() {
      probabilities[move] == if move == chosen { 1.0 } else { 0.0 }
    }
  }
}

// No plan for the same situations is worth more after any move, unless a sum became NaN.
pub spec fn is_best(side: Side, gains: [F64], plan: [Size]) -> Bool {
  require gains.size == side.move_count, is_plan(side, plan)

  values = worth(side, gains, plan)
  values.any(value => value.is_nan()) or every other: List<Size> {
    if other.size == plan.size and is_plan(side, other) {
      every move, value in worth(side, gains, other) { not value > values[move] }
    }
  }
}

// Rounding can't spoil this, since a larger number never rounds to a smaller sum.
pub proof fn one_more_best_move(side: Side, gains: [F64], plan: [Size], best: Size) {
  spec situation = side.situations.value_at(side.situations.size - plan.size - 1)
  spec values = worth(side, gains, plan)

  require gains.size == side.move_count, is_plan(side, plan), plan.size < side.situations.size
  require is_best(side, gains, plan), situation.first <= best < situation.end()
  require values.any(value => value.is_nan())
    or every move in situation.first..situation.end() { values[move] <= values[best] }

  claim is_plan(side, [best] + plan) and is_best(side, gains, [best] + plan)
  claim identical(
    worth(side, gains, [best] + plan),
    values.with_item_at(situation.previous, values[situation.previous] + values[best]),
  )

  longer = [best] + plan
  prove longer[1..] == plan
  after = worth(side, gains, longer)
  if not after.any(value => value.is_nan()) {
    prove every move in 0..values.size { not after[move].is_nan() and not values[move].is_nan() }
    prove every other: List<Size> {
      if other.size == longer.size and is_plan(side, other) {
        every move, value in worth(side, gains, other) { not value > after[move] }
      }
    } by {
      if other.size == longer.size and is_plan(side, other) {
        theirs = worth(side, gains, other[1..])
        sum_is_no_larger(
          theirs[situation.previous],
          theirs[other[0]],
          values[situation.previous],
          values[best],
        )
      }
    }
  }
}

proof fn sum_is_no_larger(a: F64, b: F64, c: F64, d: F64) {
  require not a > c, not b > d
  claim not a + b > c + d

  // The prover follows one side of a sum at a time.
  prove not a + b > c + b

  // Then the other side.
  prove not c + b > c + d
}

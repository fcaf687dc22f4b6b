import sim
import tasks

expect chance_probabilities([1.0, 0.0, 3.0]) == [0.25, 0.0, 0.75]
expect chance_probabilities([F64.max_value(), F64.max_value()]) == [0.5, 0.5]
expect chance_probabilities([5e-324, 5e-324]) == [0.5, 0.5]
expect chance_probabilities([]) is none
expect chance_probabilities([0.0, 0.0]) is none
expect chance_probabilities([1.0, each(-0.5, F64.infinity(), 0.0 / 0.0)]) is none

test "shares add up to 1" (weights: List<F64>) {
  found = chance_probabilities(weights.map(weight => weight.abs())) else return
  expect found.all(share => 0.0 <= share <= 1.0) and found.sum().is_near(1.0, 1e-12)
}

test "weights that are all 0 become equal shares" {
  var weights = [0.0; 4]
  normalize_for_iteration(edit weights)
  expect weights == [0.25; 4]
}

test "weights whose total isn't finite panic, and don't become shares of 0 or NaN" {
  sim.allow_panics(1)
  second = each(F64.max_value(), F64.infinity(), F64.nan())
  expect tasks.isolated(() => {
    var weights = [F64.max_value(), second]
    normalize_for_iteration(edit weights)
  }) fails _
}

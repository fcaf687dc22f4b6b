import sim
import tasks

expect shares([1.0, 0.0, 3.0]) == [0.25, 0.0, 0.75]
expect shares([F64.max_value(), F64.max_value()]) == [0.5, 0.5]
expect shares([5e-324, 5e-324]) == [0.5, 0.5]
expect shares([]) is none
expect shares([0.0, 0.0]) is none
expect shares([1.0, each(-0.5, F64.infinity(), 0.0 / 0.0)]) is none

test "shares add up to 1" (weights: List<F64>) {
  found = shares(weights.map(weight => weight.abs())) else return
  expect found.all(share => 0.0 <= share <= 1.0) and found.sum().is_near(1.0, 1e-12)
}

test "weights that are all 0 become equal shares" {
  var weights = [0.0; 4]
  normalize(edit weights)
  expect weights == [0.25; 4]
}

test "weights whose total isn't finite panic, and don't become shares of 0 or NaN" {
  sim.allow_panics(1)
  second = each(F64.max_value(), F64.infinity(), F64.nan())
  expect tasks.isolated(() => {
    var weights = [F64.max_value(), second]
    normalize(edit weights)
  }) fails _
}

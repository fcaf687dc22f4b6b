// Turns the weights of one event or one view into probabilities. Those of chance and of a caller's
// own strategy come from outside, and are checked. The solver's, for an iteration or an average,
// are normalized in place.

part proofs/weights

// Returns each outcome's share of the total weight. Returns none unless every weight is finite and
// at least 0, and one is above 0.
pub fn chance_probabilities(weights: [F64]) -> List<F64>? {
  claim (result is not none) == can_share(weights)
  claim if result is some(found) {
    is_distribution(found) and are_shares(found, scaled(weights))
  }

  if not weights.all(weight => weight.is_finite() and weight >= 0.0) { return none }
  largest = try weights.max()
  if largest == 0.0 { return none }

  var found = copy weights
  normalize_for_average(edit found)
  found
}

// How far rounding may take a view's total from 1, for each of its actions. Every strategy is
// proved to be within this, so a saved one is always recognized.
const rounding_per_action = 2e-15

// For a view of a caller's own strategy. The weights are treated as chance's are, unless they're
// already probabilities. Those are kept, since dividing them again could change their last digits.
pub fn own_probabilities(take weights: List<F64>) -> List<F64>? {
  claim (result is not none) == can_share(old weights)
  claim if result is some(found) { is_distribution(found) and found.size == (old weights).size }
  claim if is_distribution(old weights) { result is some(found) and identical(found, old weights) }

  if weights.all(weight => 0.0 <= weight <= 1.0)
      and (weights.sum() - 1.0).abs() <= F64(weights.size) * rounding_per_action {
    proof total_of_probabilities(weights)
    return weights
  }

  chance_probabilities(weights)
}

// Replaces each weight by its share of the total, or by an equal share if they're all 0.
pub fn normalize_for_iteration(edit weights: [F64]) {
  spec given = old weights

  // A weight that's infinite or NaN panics.
  claim if none_below_zero(given) { are_weights(given) and are_probabilities(weights) }
  claim are_shares(weights, given)
  claim if given.size > 0 and are_weights(given) and is_moderate(given.sum()) {
    is_distribution(weights)
  }

  var total = 0.0
  for at, weight in weights {
    invariant identical(total, weights[..at].sum())
    invariant if none_below_zero(given) {
      not total < 0.0
        and if total.is_finite() {
          every i in 0..at { 0.0 <= weights[i] <= total }
        }
    }

    total += weight
  }

  if not total.is_finite() { panic("max_payoff keeps every total of regrets finite") }

  equal_share = 1.0 / F64(weights.size)
  for edit weight in weights {
    weight = if total > 0.0 { weight / total } else { equal_share }
  }

  prove are_shares(weights, given)
  proof if given.size > 0 and are_weights(given) and is_moderate(given.sum()) {
    shares_add_up(weights, given)
  }
}

// Like normalize_for_iteration, but slower, and proved to add up to 1 for weights of any size. It
// first scales the largest to 1, which keeps their total far from both 0 and infinity.
pub fn normalize_for_average(edit weights: [F64]) {
  require weights.size > 0, weights.all(weight => weight.is_finite() and weight >= 0.0)
  claim is_distribution(weights) and are_shares(weights, scaled(old weights))

  largest = weights.max() else panic("there's a weight")
  spec given = weights
  if largest > 0.0 {
    for edit weight in weights { weight /= largest }
    prove every at, weight in weights { identical(weight, given[at] / largest) }
    prove any weight in weights { weight == 1.0 }
  }

  prove identical(weights, scaled(given))
  prove are_probabilities(weights)
  proof total_of_probabilities(weights)
  normalize_for_iteration(edit weights)
}

pub spec fn none_below_zero(numbers: [F64]) -> Bool {
  every x in numbers { not x < 0.0 }
}

pub spec fn are_weights(numbers: [F64]) -> Bool {
  every x in numbers { x.is_finite() and x >= 0.0 }
}

pub spec fn can_share(numbers: [F64]) -> Bool {
  are_weights(numbers) and any x in numbers { x > 0.0 }
}

pub spec fn are_probabilities(numbers: [F64]) -> Bool {
  every x in numbers { 0.0 <= x <= 1.0 }
}

// They're probabilities, and add up to 1, give or take the rounding of each.
pub spec fn is_distribution(numbers: [F64]) -> Bool {
  are_probabilities(numbers) and (numbers.sum() - 1.0).abs() <= F64(numbers.size) * 2e-15
}

pub spec fn are_shares(found: [F64], weights: [F64]) -> Bool {
  found.size == weights.size
    and every at, share in found { identical(share, share_at(weights, at)) }
}

pub spec fn share_at(weights: [F64], at: Int) -> F64 {
  require 0 <= at < weights.size

  total = weights.sum()
  if total > 0.0 { weights[at] / total } else { 1.0 / F64(weights.size) }
}

pub spec fn scaled(weights: [F64]) -> [F64] {
  if weights.max() is some(largest) and largest > 0.0 {
    weights.map(weight => weight / largest)
  } else {
    weights
  }
}

// The prover only follows the rounding of numbers in this range.
spec fn is_moderate(total: F64) -> Bool { total == 0.0 or 1e-50 <= total <= 1e50 }

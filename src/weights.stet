// Turns weights into probabilities.

// Returns each weight's share of the total. Returns none unless every weight is finite and at
// least 0, and one is above 0.
pub fn shares(weights: [F64]) -> List<F64>? {
  if not weights.all(weight => weight.is_finite() and weight >= 0.0) { return none }
  largest = try weights.max()
  if largest == 0.0 { return none }

  // Scaling them first keeps the total of huge weights finite.
  var scaled = weights.map(weight => weight / largest)
  normalize(edit scaled)
  scaled
}

// Replaces each weight by its share of the total, or by an equal share if they're all 0.
pub fn normalize(edit weights: [F64]) {
  claim if every weight in old weights { weight.is_finite() and weight >= 0.0 } {
    every share in weights { 0.0 <= share <= 1.0 }
  }

  spec is_valid = every weight in weights { weight.is_finite() and weight >= 0.0 }
  var total = 0.0
  for at, weight in weights {
    invariant if is_valid {
      total >= 0.0 and every i in 0..at { weights[i] <= total }
    }

    total += weight
  }

  equal_share = 1.0 / F64(weights.size)
  for edit weight in weights {
    weight = if total > 0.0 { weight / total } else { equal_share }
  }
}

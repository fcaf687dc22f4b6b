// Why shares add up to 1 in spite of rounding.

part of weights

pub proof fn shares_add_up(found: [F64], weights: [F64]) {
  require 0 < weights.size <= 1 << 48, are_weights(weights), is_moderate(weights.sum())
  require are_shares(found, weights)
  claim (found.sum() - 1.0).abs() <= F64(found.size) * 2e-15

  if weights.sum() > 0.0 {
    partial_sum_of_shares(found, weights, found.size)
  } else {
    partial_sum_of_equal_shares(found, found.size)
  }
}

proof fn partial_sum_of_shares(found: [F64], weights: [F64], count: Int) {
  require 0 <= count <= weights.size <= 1 << 48,
    are_weights(weights),
    1e-50 <= weights.sum() <= 1e50
  require are_shares(found, weights)
  claim (found[..count].sum() - weights[..count].sum() / weights.sum()).abs() <= F64(count) * 2e-15

  if count > 0 {
    last = count - 1
    partial_sum_of_shares(found, weights, last)
    partial_sums_grow(weights, last, weights.size)
    partial_sums_grow(weights, count, weights.size)
    prove identical(weights[..count].sum(), weights[..last].sum() + weights[last])
    prove identical(found[..count].sum(), found[..last].sum() + weights[last] / weights.sum())
    one_more_share(found[..last].sum(), weights[..last].sum(), weights[last], weights.sum(), last)
  }
}

proof fn one_more_share(sum: F64, earlier: F64, weight: F64, total: F64, count: Int) {
  require 0 <= count <= 1 << 48, 1e-50 <= total <= 1e50
  require 0.0 <= earlier <= total, 0.0 <= weight, earlier + weight <= total
  require (sum - earlier / total).abs() <= F64(count) * 2e-15
  claim ((sum + weight / total) - (earlier + weight) / total).abs() <= F64(count + 1) * 2e-15

  prove 0.0 <= earlier / total <= 1.0

  error_of_one_share(sum, earlier, weight, total, F64(count) * 2e-15)
  tolerance_grows(count)
}

proof fn error_of_one_share(sum: F64, earlier: F64, weight: F64, total: F64, error: F64) {
  require 0.0 <= error <= 0.6, 1e-50 <= total <= 1e50, -1.0 <= sum <= 2.0
  require 0.0 <= earlier <= total, 0.0 <= weight <= total, earlier + weight <= total
  require (sum - earlier / total).abs() <= error
  claim ((sum + weight / total) - (earlier + weight) / total).abs() <= error + 1.5e-15
}

proof fn tolerance_grows(count: Int) {
  require 0 <= count <= 1 << 48
  claim F64(count) * 2e-15 + 1.5e-15 <= F64(count + 1) * 2e-15
}

proof fn partial_sum_of_equal_shares(found: [F64], count: Int) {
  require 0 <= count <= found.size, 0 < found.size <= 1 << 48
  require every share in found { identical(share, 1.0 / F64(found.size)) }
  claim (found[..count].sum() - F64(count) / F64(found.size)).abs() <= F64(count) * 2e-15

  if count > 0 {
    last = count - 1
    partial_sum_of_equal_shares(found, last)
    prove identical(found[..count].sum(), found[..last].sum() + 1.0 / F64(found.size))
    one_more_share(found[..last].sum(), F64(last), 1.0, F64(found.size), last)
  }
}

proof fn partial_sums_grow(weights: [F64], fewer: Int, more: Int) {
  require 0 <= fewer <= more <= weights.size, are_weights(weights)
  claim 0.0 <= weights[..fewer].sum() <= weights[..more].sum()
  decreases more

  if more > 0 {
    partial_sums_grow(weights, min(fewer, more - 1), more - 1)
    prove identical(weights[..more].sum(), weights[..more - 1].sum() + weights[more - 1])
  }
}

// Adding 1 to 1e17 leaves it as it is, so no total of probabilities gets past that.
proof fn total_of_probabilities(weights: [F64]) {
  require are_probabilities(weights)
  claim 0.0 <= weights.sum() <= 1e17
  claim every weight in weights { weight <= weights.sum() }
  claim if every weight in weights { weight == 0.0 } { weights.sum() == 0.0 }

  if weights.size > 0 {
    last = weights.size - 1
    total_of_probabilities(weights[..last])
    prove identical(weights.sum(), weights[..last].sum() + weights[last])
  }
}

pub proof fn one_choice_adds_up(numbers: [F64], chosen: Int) {
  require 0 <= chosen < numbers.size <= 1 << 48
  require every at, x in numbers {
    x == if at == chosen { 1.0 } else { 0.0 }
  }

  claim is_distribution(numbers)

  partial_sum_of_one_choice(numbers, chosen, numbers.size)
}

proof fn partial_sum_of_one_choice(numbers: [F64], chosen: Int, count: Int) {
  require 0 <= chosen, 0 <= count <= numbers.size
  require every at, x in numbers {
    x == if at == chosen { 1.0 } else { 0.0 }
  }

  claim numbers[..count].sum() == if chosen < count { 1.0 } else { 0.0 }

  if count > 0 { partial_sum_of_one_choice(numbers, chosen, count - 1) }
}

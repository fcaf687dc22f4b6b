// Which action has a face of the die when several tie for it, against working it out by hand.

import random
import ./helpers/strategies { faces_of }

test "in a tie, the earlier action has the face" {
  expect faces_of([1.0, 1.0, 1.0], 10) == [4, 3, 3]
  expect faces_of([0.0, 1.0, 1.0], 1) == [0, 1, 0]
  expect faces_of([1.0, 1.0, 1.0, 1.0], 6) == [2, 2, 1, 1]
  expect faces_of([1.0, 3.0], 2) == [1, 1]
}

test "a tie on paper goes to the earlier action" {
  expect faces_of([55.0, 45.0], 10) == [6, 4]
  expect faces_of([65.0, 35.0], 10) == [7, 3]
  expect faces_of([45.0, 55.0], 10) == [5, 5]
  expect faces_of([14.0, 24.0, 62.0], 10) == [2, 2, 6]
  expect faces_of([3.0, 5.0], 4) == [2, 2]
  expect faces_of([1.0, 9.0], 5) == [1, 4]
  expect faces_of([0.145, 0.855], 100) == [15, 85]
  expect faces_of([145.0, 855.0], 100) == [15, 85]
  expect faces_of([29.0, 71.0], 999_950) == [289_986, 709_964]
}

test "a close call isn't a tie" { expect faces_of([49_999.0, 50_001.0], 1) == [0, 1] }

test "leftovers tie at a fifth of a millionth of a face apart, and not at two millionths" {
  expect faces_of([0.4999999, 0.5000001], 1) == [1, 0]
  expect faces_of([0.499999, 0.500001], 1) == [0, 1]
}

// Works in exact fractions of the weights' total. To share no mistake with the package, it takes
// another way to the same faces: it starts from the nearest numbers, and turns the closest calls
// until they add up to the die.
fn by_hand(weights: [Int], faces: Int) -> List<Int> {
  total = weights.sum()
  var counts = weights.map(weight => (2 * weight * faces + total) / (2 * total))
  order = List
    .filled_by(weights.size, at => at)
    .sorted_by(at => (counts[at] * total - weights[at] * faces, at))

  spare = faces - counts.sum()
  for at in order.first_items(max(spare, 0)) { counts[at] += 1 }
  for at in order.last_items(max(-spare, 0)) { counts[at] -= 1 }
  counts
}

// Returns whole weights that add up to the total. Some may be 0, or one may have nearly all of it.
fn split(total: Int, edit rng: random.Rng) -> List<Int> {
  cuts = rng.below([2, 3, 6, 40, 1000][rng.below(5)])
  spread = if rng.chance(0.5) { total } else { min(cuts, total) }
  ends = (List.filled_by(cuts, _ => rng.below(spread + 1)) + [0, total]).sorted()
  var weights = List.filled_by(cuts + 1, at => ends[at + 1] - ends[at])
  if rng.chance(0.5) { weights.reverse() }
  weights
}

// Different weights can only tie on a die that shares a factor with their total, as most of these
// do.
fn die_for(total: Int, edit rng: random.Rng) -> Int {
  step = if rng.chance(0.2) { 1 } else { total / total.gcd(2 + rng.below(60)) }
  step * (1 + rng.below(if rng.chance(0.5) { 10 } else { 1_000_000 / step }))
}

test "whole weights that add up to at most 1,000 get the faces that they do by hand" (seed: u32) {
  var rng = random.new(seed)
  for _ in 0..20 {
    total = 1 + rng.below(if rng.chance(0.5) { 40 } else { 1000 })
    weights = split(total, edit rng)
    faces = die_for(total, edit rng)
    expect faces_of(weights.map(weight => F64(weight)), faces) == by_hand(weights, faces)
  }
}

test "thousandths that add up to 1 get the faces that they do by hand" (seed: u32) {
  var rng = random.new(seed)
  for _ in 0..20 {
    weights = split(1000, edit rng)
    faces = die_for(1000, edit rng)
    expect faces_of(weights.map(weight => F64(weight) / 1000.0), faces) == by_hand(weights, faces)
  }
}

test "near ties don't add up to a wide one, and a later action never wins a tie" (seed: u32) {
  // Each leftover is near the next, but the ends of the row are far apart.
  var rng = random.new(seed)
  size = 2 + rng.below(40)
  faces = 1 + rng.below(2 * size)
  spacing = [1e-8, 1e-7, 3e-7, 9e-7][rng.below(4)]
  weights = List.filled_by(size, _ => F64(faces) / F64(size) + spacing * F64(rng.below(size)))
  exact = weights.map(weight => weight / weights.sum() * F64(faces))
  counts = faces_of(weights, faces)
  for later in 0..size {
    for earlier in 0..later {
      if counts[earlier] > counts[later] { expect exact[later] - exact[earlier] < 1e-6 }
      if counts[earlier] < counts[later] { expect weights[earlier] < weights[later] }
    }
  }
}

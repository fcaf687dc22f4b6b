import random

fn shared_out(given: [F64], faces: Faces) -> List<Int> {
  share_faces(weights.chance_probabilities(given) else panic("a weight is above 0"), faces)
}

test "each action gets its whole faces, and a spare one goes to the largest leftover" {
  expect shared_out([62.0, 27.0, 11.0, 1e-7, 0.0], 10) == [6, 3, 1, 0, 0]
  expect share_faces([0.42, 0.33, 0.25], 10) == [4, 3, 3]
  expect share_faces([0.25, 0.25, 0.5], 1) == [0, 0, 1]
  expect share_faces([5e-324, 1.0], max_faces) == [0, max_faces]
}

test "the largest leftovers win the spare faces, even if they're under half a face" {
  expect shared_out([33.0, 34.0, 33.0], 10) == [3, 4, 3]
  expect shared_out([0.0, 30.0, 30.0, 40.0], 1) == [0, 0, 0, 1]
  expect shared_out([13.0, 24.0, 13.5, 24.5, 14.0, 11.0], 10) == [1, 3, 1, 3, 1, 1]
}

test "a leftover of over half a face wins nothing if larger ones take the spare faces" {
  expect shared_out([37.0, 26.0, 37.0], 10) == [4, 2, 4]
  expect shared_out([6.0, 57.0, 37.0, 0.0], 10) == [0, 6, 4, 0]
}

test "among millions of tiny leftovers, none or next to none doesn't tie" {
  set_time_limit(120s)
  counts = shared_out([each(0.0, 1e-30)] + List.filled(3_000_000, 1.0), 1)
  expect counts[..2] == [0, 1] and counts.sum() == 1
}

// Deals one face at a time to the first action that's owed the most. It uses only whole numbers.
fn dealt(given: [Int], faces: Int) -> List<Int> {
  total = given.sum()
  var counts = List.filled(given.size, 0)
  for _ in 0..faces {
    var neediest = 0
    for at, weight in given {
      if weight * faces - counts[at] * total > given[neediest] * faces - counts[neediest] * total {
        neediest = at
      }
    }

    counts[neediest] += 1
  }

  counts
}

test "every way to mix four actions in sixteenths matches dealing the faces one at a time" {
  // Sixteenths are exact in F64, so their ties are real ones.
  faces = each(1..=20)
  for a in 0..=16 {
    for b in 0..=16 - a {
      for c in 0..=16 - a - b {
        given = [a, b, c, 16 - a - b - c]
        expect share_faces(given.map(weight => F64(weight) / 16.0), faces) == dealt(given, faces)
      }
    }
  }
}

test "the largest leftovers give whole weights their nearest faces, if those fill the die" {
  faces = each(1..=20)
  for a in 1..=20 {
    for b in 0..=20 {
      for c in 0..=20 {
        given = [a, b, c]
        nearest = given.map(weight => (2 * weight * faces + given.sum()) / (2 * given.sum()))
        if nearest.sum() == faces {
          expect shared_out(given.map(weight => F64(weight)), faces) == nearest
        }
      }
    }
  }
}

test "all the faces are used, and each action is under one from its share" (
  seed: u32,
  faces: Faces,
) {
  var rng = random.new(seed)
  scales = [0.0, 5e-324, 1e-17, 1e-6, 1.0, 1.0]
  given = List.filled_by(rng.below(200), _ => rng.float() * scales[rng.below(scales.size)]) + [1.0]
  probabilities = weights.chance_probabilities(given) else panic("a weight is above 0")
  counts = share_faces(probabilities, faces)
  expect counts.size == given.size and counts.sum() == faces
  for at, count in counts {
    expect (F64(count) - probabilities[at] * F64(faces)).abs() < 1.0
  }
}

// Shares out the faces of a die among the actions of one view.

import ./weights

part proofs/die

pub const max_faces = 1_000_000

pub type Faces = Int where 1 <= it <= max_faces

// Replaces each of a view's probabilities by its share of the die's faces.
pub fn round(edit probabilities: [F64], faces: Faces) {
  claim if weights.are_probabilities(old probabilities) {
    is_rounding(probabilities, old probabilities, faces) and weights.is_distribution(probabilities)
  }

  spec given = probabilities
  counts = share_faces(probabilities, faces)
  for at, count in counts { probabilities[at] = F64(count) / F64(faces) }

  proof if weights.are_probabilities(given) { faces_read_back(probabilities, counts, faces) }
}

// Returns how many faces each probability gets. That's the nearest number, wherever those add up to
// the die. Elsewhere a roll would have no action or two, so the closest calls go the other way, and
// in a tie the earlier action has the face.
fn share_faces(probabilities: [F64], faces: Faces) -> List<Int> {
  claim result.size == probabilities.size
  claim if weights.are_probabilities(probabilities) { is_sharing(result, probabilities, faces) }

  exact = probabilities.map(probability => probability * F64(faces))
  var counts = exact.map(share => share.round().to_int() else panic("a probability is finite"))
  var spare = faces - counts.sum()
  prove if weights.are_probabilities(probabilities) {
    every at, count in counts { count == nearest(probabilities[at], faces) }
  }

  if spare == 0 { return counts }

  // The sort is stable, and begins with the action that was rounded down furthest.
  order = List.filled_by(counts.size, at => at).sorted_by(at => F64(counts[at]) - exact[at])
  for at in order {
    invariant counts.size == exact.size and spare == faces - counts.sum()
    invariant if weights.are_probabilities(probabilities) {
      are_close(counts, probabilities, faces)
    }

    if spare > 0 and F64(counts[at]) < exact[at] {
      counts[at] += 1
      spare -= 1
    }
  }

  for at in reverse order {
    invariant counts.size == exact.size and spare == faces - counts.sum()
    invariant if weights.are_probabilities(probabilities) {
      are_close(counts, probabilities, faces)
    }

    if spare < 0 and F64(counts[at]) > exact[at] {
      counts[at] -= 1
      spare += 1
    }
  }

  if spare != 0 { panic("the probabilities add up to 1") }
  counts
}

// Each rounded probability is a whole number of faces, and those numbers share out the die.
pub spec fn is_rounding(rounded: [F64], original: [F64], faces: Faces) -> Bool {
  counts = all_nearest(rounded, faces)
  are_fractions(rounded, counts, faces) and is_sharing(counts, original, faces)
}

spec fn are_fractions(fractions: [F64], counts: [Int], faces: Faces) -> Bool {
  fractions.size == counts.size and every at, count in counts {
    0 <= count <= faces and identical(fractions[at], F64(count) / F64(faces))
  }
}

// Every face has one action. The numbers are the nearest ones, if those would do.
spec fn is_sharing(counts: [Int], probabilities: [F64], faces: Faces) -> Bool {
  counts.sum() == faces
    and are_close(counts, probabilities, faces)
    and if all_nearest(probabilities, faces).sum() == faces {
      counts == all_nearest(probabilities, faces)
    }
}

// Each is less than one face from its probability, so a probability of 0 has no face.
spec fn are_close(counts: [Int], probabilities: [F64], faces: Faces) -> Bool {
  counts.size == probabilities.size and every at, count in counts {
    0 <= count <= faces and F64(count - 1) < probabilities[at] * F64(faces) < F64(count + 1)
  }
}

spec fn all_nearest(probabilities: [F64], faces: Faces) -> [Int] {
  probabilities.map(probability => nearest(probability, faces))
}

// F64.round takes exactly half a face up. The prover only follows it to within a tolerance.
spec fn nearest(probability: F64, faces: Faces) -> Int {
  claim if 0.0 <= probability <= 1.0 {
    0 <= result <= faces and (F64(result) - probability * F64(faces)).abs() <= 0.500001
  }

  (probability * F64(faces)).round().to_int() else 0
}

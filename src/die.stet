// Shares out the faces of a die among the actions of one view.

import ./weights

part proofs/die

pub const max_faces = 1_000_000

pub type Faces = Int where 1 <= it <= max_faces

// No die has this many faces.
pub data BadDie { faces: Int }

BadDie is Shown {
  fn text(self) -> Text {
    "a die has from 1 to {max_faces.with_commas()} faces, not {@faces}"
  }
}

// Replaces each of a view's probabilities by its share of the die's faces.
pub fn round(edit probabilities: [F64], faces: Faces) {
  claim if weights.are_probabilities(old probabilities) {
    is_rounding(probabilities, old probabilities, faces) and weights.is_distribution(probabilities)
  }

  spec given = probabilities
  counts = share_faces(probabilities, faces)
  for at, count in counts { probabilities[at] = F64(count) / F64(faces) }

  proof if weights.are_probabilities(given) {
    faces_read_back(probabilities, counts, faces)
    fair_is_nearest(counts, given, faces)
  }
}

// A leftover is the part of a face that an action has beyond its whole faces. Those this near to
// the last one that wins a face all tie, so they're under a millionth of a face apart. With whole
// weights that add up to at most 1,000, F64 moves a leftover by little more than 1e-7 at worst.
const tie_margin = 4e-7

// Returns how many faces each probability gets. Each gets its whole faces, and the spare ones go to
// the largest leftovers, which gives the nearest numbers wherever those add up to the die. In a tie
// the earlier action has the face.
fn share_faces(probabilities: [F64], faces: Faces) -> List<Int> {
  claim result.size == probabilities.size
  claim if weights.are_probabilities(probabilities) {
    result.sum() == faces
      and are_close(result, probabilities, faces)
      and is_fair(result, probabilities, faces)
  }

  var counts = probabilities.map(probability => {
    (probability * F64(faces)).to_int() else panic("a probability is finite")
  })

  var spare = faces - counts.sum()
  prove every at, count in counts { count == whole_faces(probabilities[at], faces) }
  if spare == 0 { return counts }

  leftovers = List.filled_by(counts.size, at => probabilities[at] * F64(faces) - F64(counts[at]))
  prove every at, leftover in leftovers {
    identical(leftover, leftover_of(probabilities[at], faces))
  }

  cutoff = leftovers.sorted_by(leftover => -leftover)[spare - 1]

  // Among millions of actions the cutoff itself is tiny, and mustn't tie with no leftover at all.
  low = max(cutoff - tie_margin, cutoff / 2.0)
  high = cutoff + tie_margin
  spec whole = counts
  for at, leftover in leftovers {
    invariant counts.size == whole.size and spare == faces - counts.sum()

    if leftover > high {
      counts[at] += 1
      spare -= 1
    }
  }

  // Those that tie have the rest, in order.
  spec var served = 0
  for at, leftover in leftovers {
    invariant counts.size == whole.size and spare == faces - counts.sum()
    invariant served <= at and (served == at or spare <= 0)

    // A leftover has a face if it's above the tie, or is in it and came before the faces ran out.
    invariant every i, count in counts {
      is_up = leftovers[i] > high or (i < served and leftovers[i] > low)
      count == whole[i] + if is_up { 1 } else { 0 }
    }

    spec served = if spare > 0 { at + 1 } else { served }
    if spare > 0 and low < leftover <= high {
      counts[at] += 1
      spare -= 1
    }
  }

  if spare != 0 { panic("the probabilities add up to 1") }
  proof if weights.are_probabilities(probabilities) {
    narrow_band(cutoff)
    spare_faces_are_fair(counts, probabilities, faces, low, high, served)
  }

  counts
}

// Each rounded probability is a whole number of faces, and those numbers share out the die. None is
// near half a face, so rounding again finds no tie.
pub spec fn is_rounding(rounded: [F64], original: [F64], faces: Faces) -> Bool {
  counts = all_nearest(rounded, faces)
  are_fractions(rounded, counts, faces)
    and are_clear(rounded, faces)
    and is_sharing(counts, original, faces)
}

spec fn are_fractions(fractions: [F64], counts: [Int], faces: Faces) -> Bool {
  fractions.size == counts.size and every at, count in counts {
    0 <= count <= faces and identical(fractions[at], F64(count) / F64(faces))
  }
}

// Every face has one action. The numbers are the nearest ones, if those would do and no action is
// within a millionth of half a face.
spec fn is_sharing(counts: [Int], probabilities: [F64], faces: Faces) -> Bool {
  counts.sum() == faces
    and are_close(counts, probabilities, faces)
    and is_fair(counts, probabilities, faces)
    and if all_nearest(probabilities, faces).sum() == faces and are_clear(probabilities, faces) {
      counts == all_nearest(probabilities, faces)
    }
}

// An action that's rounded up has a larger leftover than one that isn't. Or else it's the earlier
// of the two, and is less than a millionth of a face behind.
spec fn is_fair(counts: [Int], probabilities: [F64], faces: Faces) -> Bool {
  counts.size == probabilities.size and every up in 0..counts.size {
    every down in 0..counts.size {
      if counts[up] > whole_faces(probabilities[up], faces)
          and counts[down] <= whole_faces(probabilities[down], faces) {
        ours = leftover_of(probabilities[up], faces)
        theirs = leftover_of(probabilities[down], faces)
        ours > theirs or (up < down and theirs - ours < 1e-6)
      }
    }
  }
}

spec fn are_clear(probabilities: [F64], faces: Faces) -> Bool {
  every probability in probabilities { is_clear(probability, faces) }
}

spec fn is_clear(probability: F64, faces: Faces) -> Bool {
  (leftover_of(probability, faces) - 0.5).abs() > 1e-6
}

spec fn whole_faces(probability: F64, faces: Faces) -> Int {
  claim if 0.0 <= probability <= 1.0 {
    0 <= result <= faces and F64(result) <= probability * F64(faces) < F64(result + 1)
  }

  (probability * F64(faces)).to_int() else 0
}

spec fn leftover_of(probability: F64, faces: Faces) -> F64 {
  claim if 0.0 <= probability <= 1.0 { 0.0 <= result <= 2.0 }

  probability * F64(faces) - F64(whole_faces(probability, faces))
}

spec fn are_close(counts: [Int], probabilities: [F64], faces: Faces) -> Bool {
  counts.size == probabilities.size
    and every at, count in counts { is_close(count, probabilities[at], faces) }
}

// It's less than one face from the probability, so a probability of 0 has no face.
spec fn is_close(count: Int, probability: F64, faces: Faces) -> Bool {
  0 <= count <= faces and F64(count - 1) < probability * F64(faces) < F64(count + 1)
}

spec fn all_nearest(probabilities: [F64], faces: Faces) -> [Int] {
  probabilities.map(probability => nearest(probability, faces))
}

// F64.round takes exactly half a face up. The prover only follows it to within a tolerance.
spec fn nearest(probability: F64, faces: Faces) -> Int {
  claim if 0.0 <= probability <= 1.0 {
    0 <= result <= faces and (F64(result) - probability * F64(faces)).abs() <= 0.5000001
  }

  (probability * F64(faces)).round().to_int() else 0
}

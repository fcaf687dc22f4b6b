// Shares out the faces of a die among the actions of one view.
//
// An action's probability times the die's faces is some whole faces and a leftover, which is a part
// of one. Each action gets its whole faces, and the spare ones go to the largest leftovers. In a
// tie, the earlier action has the face.

import ./weights

part proofs/die

pub const max_faces = 1_000_000

pub type Faces = Int where 1 <= it <= max_faces

// No die has this many faces.
pub data BadDie { faces: Int }

BadDie is Shown {
  fn text(self) -> Text {
    "a die has from 1 to {max_faces.with_commas()} faces, not {@faces}"
  }
}

// Replaces each of a view's probabilities by its share of the die's faces.
pub fn round(edit probabilities: [F64], faces: Faces) {
  claim if weights.are_probabilities(old probabilities) {
    is_rounding(probabilities, old probabilities, faces) and weights.is_distribution(probabilities)
  }

  spec given = probabilities
  counts = share_faces(probabilities, faces)
  for at, count in counts { probabilities[at] = F64(count) / F64(faces) }

  proof if weights.are_probabilities(given) {
    faces_read_back(probabilities, counts, faces)
    fair_is_nearest(counts, given, faces)
  }
}

// Returns how many faces each probability gets.
fn share_faces(probabilities: [F64], faces: Faces) -> List<Int> {
  claim result.size == probabilities.size
  claim if weights.are_probabilities(probabilities) {
    result.sum() == faces
      and are_close(result, probabilities, faces)
      and is_fair(result, probabilities, faces)
  }

  var counts = probabilities.map(probability => {
    (probability * F64(faces)).to_int() else panic("a probability is finite")
  })

  spare = faces - counts.sum()
  prove every at, count in counts { count == whole_faces(probabilities[at], faces) }
  if spare == 0 { return counts }

  leftovers = List.filled_by(counts.size, at => probabilities[at] * F64(faces) - F64(counts[at]))
  prove every at, leftover in leftovers {
    identical(leftover, leftover_of(probabilities[at], faces))
  }

  tie = tie_for_last_face(leftovers, spare)
  deal_spare_faces(edit counts, leftovers, tie, spare)
  proof if weights.are_probabilities(probabilities) {
    spare_faces_are_fair(counts, probabilities, faces, tie)
  }

  counts
}

// The leftovers that are above `low`, and no more than `high`, count as equal.
data Tie { low: F64, high: F64 }

// Leftovers this near to the last one that wins a face all tie, so they're under a millionth of a
// face apart. With whole weights that add up to at most 1,000, F64 moves a leftover by little more
// than 1e-7 at worst.
const tie_margin = 4e-7

// This and deal_spare_faces are inline, since calls would slow the rounding of many small views.
inline fn tie_for_last_face(leftovers: [F64], spare: Int) -> Tie {
  // The 2.0 is leftover_of's limit.
  claim if every leftover in leftovers { 0.0 <= leftover <= 2.0 } { result.is_narrow() }

  cutoff = leftovers.sorted_by(leftover => -leftover)[spare - 1]

  // Among millions of actions the cutoff itself is tiny, and mustn't tie with no leftover at all.
  Tie { low: max(cutoff - tie_margin, cutoff / 2.0), high: cutoff + tie_margin }
}

// Gives a face to each leftover that's above the tie, and the rest to those in it, in order.
inline fn deal_spare_faces(edit counts: List<Int>, leftovers: [F64], tie: Tie, spare: Int) {
  spec whole = old counts

  require counts.size == leftovers.size

  claim counts.size == whole.size and counts.sum() == whole.sum() + spare
  claim any served: Int {
    every i, count in counts { count == whole[i] + tie.faces_won(leftovers[i], i < served) }
  }

  var undealt = spare
  for at, leftover in leftovers {
    invariant counts.size == whole.size and counts.sum() + undealt == whole.sum() + spare

    if leftover > tie.high {
      counts[at] += 1
      undealt -= 1
    }
  }

  spec var served = 0
  for at, leftover in leftovers {
    invariant counts.size == whole.size and counts.sum() + undealt == whole.sum() + spare
    invariant served <= at and (served == at or undealt <= 0)
    invariant every i, count in counts {
      count == whole[i] + tie.faces_won(leftovers[i], i < served)
    }

    spec served = if undealt > 0 { at + 1 } else { served }
    if undealt > 0 and tie.low < leftover <= tie.high {
      counts[at] += 1
      undealt -= 1
    }
  }

  if undealt != 0 { panic("the probabilities add up to 1") }
}

// Each rounded probability is a whole number of faces, and those numbers share out the die. None is
// near half a face, so rounding again finds no tie.
pub spec fn is_rounding(rounded: [F64], original: [F64], faces: Faces) -> Bool {
  counts = all_nearest(rounded, faces)
  are_fractions(rounded, counts, faces)
    and are_clear(rounded, faces)
    and is_sharing(counts, original, faces)
}

spec fn are_fractions(fractions: [F64], counts: [Int], faces: Faces) -> Bool {
  fractions.size == counts.size and every at, count in counts {
    0 <= count <= faces and identical(fractions[at], F64(count) / F64(faces))
  }
}

// Every face has one action. The numbers are the nearest ones, if those would do and no action is
// within a millionth of half a face.
spec fn is_sharing(counts: [Int], probabilities: [F64], faces: Faces) -> Bool {
  counts.sum() == faces
    and are_close(counts, probabilities, faces)
    and is_fair(counts, probabilities, faces)
    and if all_nearest(probabilities, faces).sum() == faces and are_clear(probabilities, faces) {
      counts == all_nearest(probabilities, faces)
    }
}

// An action that's rounded up has a larger leftover than one that isn't. Or else it's the earlier
// of the two, and is less than a millionth of a face behind.
spec fn is_fair(counts: [Int], probabilities: [F64], faces: Faces) -> Bool {
  counts.size == probabilities.size and every up in 0..counts.size {
    every down in 0..counts.size {
      if counts[up] > whole_faces(probabilities[up], faces)
          and counts[down] <= whole_faces(probabilities[down], faces) {
        ours = leftover_of(probabilities[up], faces)
        theirs = leftover_of(probabilities[down], faces)
        ours > theirs or (up < down and theirs - ours < 1e-6)
      }
    }
  }
}

spec fn are_clear(probabilities: [F64], faces: Faces) -> Bool {
  every probability in probabilities { is_clear(probability, faces) }
}

spec fn is_clear(probability: F64, faces: Faces) -> Bool {
  (leftover_of(probability, faces) - 0.5).abs() > 1e-6
}

spec fn whole_faces(probability: F64, faces: Faces) -> Int {
  claim if 0.0 <= probability <= 1.0 {
    0 <= result <= faces and F64(result) <= probability * F64(faces) < F64(result + 1)
  }

  (probability * F64(faces)).to_int() else 0
}

spec fn leftover_of(probability: F64, faces: Faces) -> F64 {
  // A leftover is really under 1. But the prover allows for rounding in the subtraction, and the
  // proofs only need some small limit.
  claim if 0.0 <= probability <= 1.0 { 0.0 <= result <= 2.0 }

  probability * F64(faces) - F64(whole_faces(probability, faces))
}

spec fn are_close(counts: [Int], probabilities: [F64], faces: Faces) -> Bool {
  counts.size == probabilities.size
    and every at, count in counts { is_close(count, probabilities[at], faces) }
}

// It's less than one face from the probability, so a probability of 0 has no face.
spec fn is_close(count: Int, probability: F64, faces: Faces) -> Bool {
  0 <= count <= faces and F64(count - 1) < probability * F64(faces) < F64(count + 1)
}

spec fn all_nearest(probabilities: [F64], faces: Faces) -> [Int] {
  probabilities.map(probability => nearest(probability, faces))
}

// F64.round takes exactly half a face up. The prover only follows it to within a tolerance.
spec fn nearest(probability: F64, faces: Faces) -> Int {
  claim if 0.0 <= probability <= 1.0 {
    0 <= result <= faces and (F64(result) - probability * F64(faces)).abs() <= 0.5000001
  }

  (probability * F64(faces)).round().to_int() else 0
}

// Why faces are shared out fairly, and why fractions of a die can be read back as faces, and add up
// to 1.

part of die

proof fn faces_read_back(fractions: [F64], counts: [Int], faces: Faces) {
  require fractions.size <= 1 << 48, are_fractions(fractions, counts, faces), counts.sum() == faces
  claim all_nearest(fractions, faces) == counts and are_clear(fractions, faces)
  claim weights.is_distribution(fractions)

  prove every at, count in counts {
    nearest(fractions[at], faces) == count
      and 0.0 <= fractions[at] <= 1.0
      and is_clear(fractions[at], faces)
  } by {
    one_reads_back(count, faces)
  }

  whole = counts.map(count => F64(count))
  whole_sums_are_exact(whole, counts, faces, counts.size)
  weights.shares_add_up(fractions, whole)
}

proof fn one_reads_back(count: Int, faces: Faces) {
  require 0 <= count <= faces
  claim 0.0 <= F64(count) / F64(faces) <= 1.0
  claim nearest(F64(count) / F64(faces), faces) == count
  claim is_clear(F64(count) / F64(faces), faces)

  fraction = F64(count) / F64(faces)
  prove (fraction * F64(faces) - F64(count)).abs() <= 1e-8
  prove count - 1 <= whole_faces(fraction, faces) <= count
}

proof fn whole_sums_are_exact(whole: [F64], counts: [Int], faces: Faces, done: Int) {
  require 0 <= done <= counts.size, whole.size == counts.size, counts[..done].sum() <= faces
  require every at, count in counts { 0 <= count <= faces and identical(whole[at], F64(count)) }
  claim 0 <= counts[..done].sum() and whole[..done].sum() == F64(counts[..done].sum())

  if done > 0 {
    last = done - 1
    prove counts[..done].sum() == counts[..last].sum() + counts[last]
    whole_sums_are_exact(whole, counts, faces, last)
    prove identical(whole[..done].sum(), whole[..last].sum() + whole[last])
    whole_numbers_add_exactly(counts[..last].sum(), counts[last])
  }
}

proof fn whole_numbers_add_exactly(a: Int, b: Int) {
  require 0 <= a <= max_faces, 0 <= b <= max_faces
  claim F64(a) + F64(b) == F64(a + b)
}

pub proof fn zero_stays_zero(rounded: [F64], original: [F64], faces: Faces, at: Int) {
  require is_rounding(rounded, original, faces), 0 <= at < original.size
  claim if original[at] == 0.0 { rounded[at] == 0.0 }

  prove if original[at] == 0.0 { all_nearest(rounded, faces)[at] == 0 }
}

proof fn either_way_is_close(probability: F64, faces: Faces) {
  spec whole = whole_faces(probability, faces)

  require 0.0 <= probability <= 1.0

  claim is_close(whole, probability, faces)
  claim if leftover_of(probability, faces) > 0.0 { is_close(whole + 1, probability, faces) }
}

// 9e-7 is above twice tie_margin, and below the millionth of a face that is_fair allows, so it
// leaves room for rounding on both sides. The prover needs a limit on the numbers to bound that
// rounding, and 3.0 is just a round one that's above leftover_of's 2.0 plus the margin.
spec fn Tie.is_narrow(self) -> Bool { 0.0 <= @low <= @high <= 3.0 and @high - @low < 9e-7 }

// A leftover wins a face if it's above the tie, or is in it and comes before the faces run out.
spec fn Tie.faces_won(self, leftover: F64, is_in_time: Bool) -> Int {
  if leftover > @high or (is_in_time and @low < leftover <= @high) { 1 } else { 0 }
}

proof fn spare_faces_are_fair(counts: [Int], probabilities: [F64], faces: Faces, tie: Tie) {
  require weights.are_probabilities(probabilities), counts.size == probabilities.size
  require tie.is_narrow()
  require any served: Int {
    every at, count in counts {
      won = tie.faces_won(leftover_of(probabilities[at], faces), at < served)
      count == whole_faces(probabilities[at], faces) + won
    }
  }

  claim are_close(counts, probabilities, faces) and is_fair(counts, probabilities, faces)

  prove every at, count in counts { is_close(count, probabilities[at], faces) } by {
    either_way_is_close(probabilities[at], faces)
  }
}

// If one action has more than its nearest number, fairness leaves none with fewer.
proof fn fair_is_nearest(counts: [Int], probabilities: [F64], faces: Faces) {
  require weights.are_probabilities(probabilities), counts.sum() == faces
  require are_close(counts, probabilities, faces), is_fair(counts, probabilities, faces)
  claim is_sharing(counts, probabilities, faces)

  best = all_nearest(probabilities, faces)
  if best.sum() == faces and are_clear(probabilities, faces) {
    prove every up in 0..counts.size {
      every down in 0..counts.size { counts[up] <= best[up] or counts[down] >= best[down] }
    } by {
      one_side_of_half(counts[up], probabilities[up], faces)
      one_side_of_half(counts[down], probabilities[down], faces)
    }

    if every at, count in counts { count <= best[at] } {
      no_larger_sum(counts, best)
    } else {
      no_larger_sum(best, counts)
    }
  }
}

proof fn one_side_of_half(count: Int, probability: F64, faces: Faces) {
  spec leftover = leftover_of(probability, faces)
  spec whole = whole_faces(probability, faces)

  require 0.0 <= probability <= 1.0,
    is_close(count, probability, faces),
    is_clear(probability, faces)

  claim if count > nearest(probability, faces) { count > whole and leftover < 0.4999991 }
  claim if count < nearest(probability, faces) { count <= whole and leftover > 0.5000009 }

  near_whole_numbers(probability * F64(faces), whole, count, nearest(probability, faces))
}

proof fn near_whole_numbers(exact: F64, whole: Int, count: Int, best: Int) {
  require 0 <= whole <= max_faces, 0 <= count <= max_faces, 0 <= best <= max_faces
  require F64(whole) <= exact < F64(whole + 1), F64(count - 1) < exact < F64(count + 1)
  require (F64(best) - exact).abs() <= 0.5000001
  claim whole <= count <= whole + 1 and whole <= best <= whole + 1
  claim if best == whole { exact - F64(whole) < 0.5000002 } else { exact - F64(whole) > 0.4999998 }
}

proof fn no_larger_sum(lower: [Int], upper: [Int]) {
  require lower.size == upper.size, every at, number in lower { number <= upper[at] }
  claim lower.sum() < upper.sum() or lower == upper

  if lower.size > 0 {
    last = lower.size - 1
    no_larger_sum(lower[..last], upper[..last])
  }
}

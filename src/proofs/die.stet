// Why fractions of a die can be read back as faces, and add up to 1.

part of die

proof fn faces_read_back(fractions: [F64], counts: [Int], faces: Faces) {
  require fractions.size <= 1 << 48, are_fractions(fractions, counts, faces), counts.sum() == faces
  claim all_nearest(fractions, faces) == counts
  claim weights.is_distribution(fractions)

  prove every at, count in counts {
    nearest(fractions[at], faces) == count and 0.0 <= fractions[at] <= 1.0
  } by {
    one_reads_back(count, faces)
  }

  whole = counts.map(count => F64(count))
  whole_sums_are_exact(whole, counts, faces, counts.size)
  weights.shares_add_up(fractions, whole)
}

proof fn one_reads_back(count: Int, faces: Faces) {
  require 0 <= count <= faces
  claim 0.0 <= F64(count) / F64(faces) <= 1.0
  claim nearest(F64(count) / F64(faces), faces) == count
}

proof fn whole_sums_are_exact(whole: [F64], counts: [Int], faces: Faces, done: Int) {
  require 0 <= done <= counts.size, whole.size == counts.size, counts[..done].sum() <= faces
  require every at, count in counts { 0 <= count <= faces and identical(whole[at], F64(count)) }
  claim 0 <= counts[..done].sum() and whole[..done].sum() == F64(counts[..done].sum())

  if done > 0 {
    last = done - 1
    prove counts[..done].sum() == counts[..last].sum() + counts[last]
    whole_sums_are_exact(whole, counts, faces, last)
    prove identical(whole[..done].sum(), whole[..last].sum() + whole[last])
    whole_numbers_add_exactly(counts[..last].sum(), counts[last])
  }
}

proof fn whole_numbers_add_exactly(a: Int, b: Int) {
  require 0 <= a <= max_faces, 0 <= b <= max_faces
  claim F64(a) + F64(b) == F64(a + b)
}

pub proof fn zero_stays_zero(rounded: [F64], original: [F64], faces: Faces, at: Int) {
  require is_rounding(rounded, original, faces), 0 <= at < original.size
  claim if original[at] == 0.0 { rounded[at] == 0.0 }

  prove if original[at] == 0.0 { all_nearest(rounded, faces)[at] == 0 }
}

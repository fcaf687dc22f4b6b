// Laws about several calls. This file is only here for its proofs, and callers can't import it.

import ./src/solver { Solver }

// However a run is cut into batches, it ends in the same solver, bit for bit.
pub fn batches_equal_one_run(start: Solver, batches: [Size]) -> ProofOnly<Bool> {
  claim result

  var in_batches = copy start, at_once = copy start, total = 0
  for batch in batches {
    // The batches so far amount to one run of their total length.
    invariant total >= 0 and identical(in_batches, start.after(total))

    proof iterations_add_up(start, total, batch)
    in_batches.run(batch)
    total += batch
  }

  at_once.run(total)
  proof_only(identical(in_batches, at_once))
}

proof fn iterations_add_up(start: Solver, earlier: Int, later: Int) {
  require earlier >= 0, later >= 0
  claim identical(start.after(earlier).after(later), start.after(earlier + later))

  if later > 0 { iterations_add_up(start, earlier, later - 1) }
}

// Laws about several calls. This file is only here for its proofs, and callers can't import it.

import ./hidden_strategies { solve }
import ./src/die
import ./src/game { Game }
import ./src/matchup { Matchup }
import ./src/rules { Decision, Turn }
import ./src/solver { Solver }
import ./src/strategy { Strategy, saved_weights_are_probabilities }
import ./src/walk { gives, is_play }
import ./src/weights { is_distribution }

// Wherever a play can go, the player who decides there finds a mix under their view. It has just
// the actions that the rules offer there, and adds up to 1. So a game whose look-alikes offer
// different actions never gets this far.
pub fn a_solution_fits_every_position(
  start: Int,
  rules: fn(Int) -> Turn<Int>,
  iterations: Size,
  play: List<Int>,
  decision: Decision<Int>,
) -> ProofOnly<Bool> {
  claim if succeeds
      and is_play(start, rules, play)
      and gives(rules, play[play.size - 1], :decision(decision)) {
    result
  }

  game = Game.new(start, rules)
  report = solve(game, iterations)
  strategy = if decision.player is :first { report.first } else { report.second }
  prove strategy.is_for(game) and strategy.player == decision.player
  mix = strategy.mix(decision.view) else return proof_only(false)
  proof_only(
    is_distribution(mix.values()) and every name: Text {
      mix.has(name) == decision.actions.any(action => action.name == name)
    }
  )
}

// Whichever of a report's strategies is given first, their matchup has the report's value.
pub fn a_matchup_agrees_with_its_report(solver: Solver) -> ProofOnly<Bool> {
  claim if succeeds { result }

  report = solver.report()
  forward = Matchup.new(report.first, report.second)
  backward = Matchup.new(report.second, report.first)
  proof_only(identical(forward.value, report.value) and identical(backward.value, report.value))
}

// Any strategy can be built again from its probabilities, and then has them at every view, bit for
// bit.
pub fn saving_changes_nothing(
  game: Game,
  original: Strategy,
  saved: fn(Str, Str) -> F64,
  view: Str,
) -> ProofOnly<Bool> {
  claim if original.is_for(game) and original.is_saved_in(saved) { succeeds and result }

  proof if original.is_saved_in(saved) { saved_weights_are_probabilities(original, saved) }
  rebuilt = Strategy.new(game, original.player, saved)
  before = original.mix(view) else return proof_only(rebuilt.mix(view) is none)
  after = rebuilt.mix(view) else return proof_only(false)
  proof_only(after.keys() == before.keys() and identical(after.values(), before.values()))
}

// At any view, a rounded strategy has the same actions in the same order, and they add up to 1. It
// never plays one that the original didn't.
pub fn rounding_adds_no_action(original: Strategy, faces: Int, view: Str) -> ProofOnly<Bool> {
  claim if succeeds { result }

  rounded = original.rounded(faces)
  before = original.mix(view) else return proof_only(rounded.mix(view) is none)
  after = rounded.mix(view) else return proof_only(false)
  prove every at in 0..after.size {
    if before.value_at(at) == 0.0 { after.value_at(at) == 0.0 }
  } by {
    die.zero_stays_zero(after.values(), before.values(), faces, at)
  }

  proof_only(
    after.keys() == before.keys()
      and is_distribution(after.values())
      and every at in 0..after.size {
        if before.value_at(at) == 0.0 { after.value_at(at) == 0.0 }
      }
  )
}

// Rounding again to the same die changes no view's mix, bit for bit.
pub fn rounding_twice_is_rounding_once(
  original: Strategy,
  faces: Int,
  view: Str,
) -> ProofOnly<Bool> {
  claim if succeeds { result }

  once = original.rounded(faces)
  twice = once.rounded(faces)
  before = once.mix(view) else return proof_only(twice.mix(view) is none)
  after = twice.mix(view) else return proof_only(false)
  proof_only(after.keys() == before.keys() and identical(after.values(), before.values()))
}

// However a run is cut into batches, it ends in the same solver, bit for bit.
pub fn batches_equal_one_run(start: Solver, batches: [Size]) -> ProofOnly<Bool> {
  claim result

  var in_batches = copy start, at_once = copy start, total = 0
  for batch in batches {
    // The batches so far amount to one run of their total length.
    invariant total >= 0 and identical(in_batches, start.after(total))

    proof iterations_add_up(start, total, batch)
    in_batches.run(batch)
    total += batch
  }

  at_once.run(total)
  proof_only(identical(in_batches, at_once))
}

proof fn iterations_add_up(start: Solver, earlier: Int, later: Int) {
  require earlier >= 0, later >= 0
  claim identical(start.after(earlier).after(later), start.after(earlier + later))

  if later > 0 { iterations_add_up(start, earlier, later - 1) }
}

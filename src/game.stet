// A game in sequence form: each player's own tree of moves, and a sparse table of what each pair of
// last moves pays. Walking that gives the same values as walking the game's tree, in less time and
// with no recursion.

part game/exploring, game/sums, proofs/game

import ./refusal { BadDecision, Problem, Refusal, Step, max_payoff }
import ./rules { Decision, Outcome, Player, Turn }
import ./side { Move, Side, no_move }
import ./walk {
  Offer, Place, Play, Trail, Visit, Walk, a_play_leads_to, allows, always_had_room, are_faultless,
  are_within, branches, clashes, describes, first_offers, gives, has_room, is_depth_first, is_due,
  is_play, is_well_formed, lists, lists_all, no_play_is_longer, offer_at, records, records_all,
  total_chance, total_payoff, visits_every_play, waiting,
}
import ./weights

// A game that has passed every check. Its copies share their memory.
pub type Game {
  sides: Frozen<[Side; 2]>,
  endings: Frozen<List<Ending>>,
  // For each ending, the total probability of its plays' chance events. As a field of Ending, it
  // would slow the solver, which doesn't need it.
  chances: Frozen<List<F64>>,
}

// Stands for all the plays that end with this last move by each player. The payoff is the sum of
// theirs, each multiplied by the probability of its chance events.
data Ending { moves: [Move; 2], payoff: F64 }

internal fn Game.side(self, player: Player) -> read Side { @sides.value[Int(player)] }

// Compares all that a game keeps, which doesn't include its limits.
internal fn Game.is_same_as(self, other: Game) -> Bool {
  claim result == @has_same_tables(other)

  @side(:first).is_same_as(other.side(:first))
    and @side(:second).is_same_as(other.side(:second))
    and @endings.value == other.endings.value
    and @chances.value == other.chances.value
}

// Each player has the same moves, and each ending is as likely and pays as much.
pub spec fn Game.has_same_tables(self, other: Game) -> Bool {
  (every player: Player { @side(player).has_same_moves(other.side(player)) })
    and @endings.value == other.endings.value
    and @chances.value == other.chances.value
}

// Returns the view of each situation in which the player decides, in the order that they were
// found.
pub fn Game.views(self, player: Player) -> List<Text> {
  claim result == @side(player).situations.keys()

  @side(player).situations.keys()
}

// The words in which a caller describes a game. Its rules are a function from a State, which is any
// type of the caller's, to a Turn.

pub type Player = first | second

pub fn Player.opponent(self) -> Player {
  if self is :first { :second } else { :first }
}

// What happens next in a position.
pub type Turn<State: Owned> =
  // The game ends, and the second player pays the first this much. It may be negative.
  | payoff(F64)
  | chance(List<Outcome<State>>)
  | decision(Decision<State>)

// An outcome's probability is its share of its event's total weight. One of weight 0 never happens,
// so the rules aren't asked about what follows it.
pub data Outcome<State: Owned> { next: State, weight: F64 = 1.0 }

pub data Decision<State: Owned> {
  player: Player,
  // All that the player knows here, including what they saw and did earlier. Two of a player's
  // positions look alike exactly when their views are equal.
  view: Text,
  actions: List<Action<State>>,
}

pub data Action<State: Owned> { name: Text, next: State }

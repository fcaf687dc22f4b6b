// What a caller's rules mean, for the claims on Game.new: a depth-first walk of every position that
// can happen. None of this runs.

import ./refusal { Step }
import ./rules { Decision, Player, Turn }
import ./side { Choice, Side }
import ./weights

// How a position was reached: the steps, the probability of those that chance took, and each
// player's latest choice.
pub spec data Trail {
  path: List<Step> = [],
  probability: F64 = 1.0,
  first: Choice? = none,
  second: Choice? = none,
}

pub spec fn Trail.choice(self, player: Player) -> Choice? {
  if player is :first { @first } else { @second }
}

pub spec fn Trail.after_outcome(self, index: Size, share: F64) -> Trail {
  Trail { ..self, path: @path + [Step.outcome(index)], probability: @probability * share }
}

pub spec fn Trail.after_action(self, player: Player, view: Text, action: Text) -> Trail {
  longer = Trail { ..self, path: @path + [Step.action(action)] }
  choice = Choice { view, action }
  if player is :first {
    Trail { ..longer, first: choice }
  } else {
    Trail { ..longer, second: choice }
  }
}

pub spec data Place<State: Owned> { state: State, trail: Trail }

// A place, and what the rules say happens there.
pub spec data Visit<State: Owned> { state: State, trail: Trail, turn: Turn<State> }

// The place that one of a turn's branches leads to. Only a weight of 0 makes a branch impossible.
pub spec fn branch<State: Owned>(turn: Turn<State>, trail: Trail, index: Int) -> Place<State>? {
  match turn {
    :chance(outcomes) if 0 <= index < outcomes.size and outcomes[index].weight != 0.0 => {
      share = weights.share_at(weights.scaled(outcomes.map(outcome => outcome.weight)), index)
      Place { state: outcomes[index].next, trail: trail.after_outcome(index, share) }
    }
    :decision(Decision { player, view, actions }) if 0 <= index < actions.size => Place {
      state: actions[index].next,
      trail: trail.after_action(player, view, actions[index].name),
    }
    else => none
  }
}

pub spec fn branch_count<State: Owned>(turn: Turn<State>) -> Int {
  match turn {
    :payoff(_) => 0
    :chance(outcomes) => outcomes.size
    :decision(decision) => decision.actions.size
  }
}

// The places that the branches from this index on lead to, with the earliest branch's last.
pub spec fn branches<State: Owned>(turn: Turn<State>, trail: Trail, from: Int) -> [Place<State>] {
  decreases branch_count(turn) - from
  claim every place in result {
    place.trail.path.size == trail.path.size + 1 and trail.path.is_prefix_of(place.trail.path)
  }

  if from >= branch_count(turn) { return [] }
  later = branches(turn, trail, from + 1)
  if branch(turn, trail, from) is some(place) { later + [place] } else { later }
}

// The places that are still to be visited after these visits, with the next one last.
pub spec fn waiting<State: Owned>(start: State, visits: [Visit<State>]) -> [Place<State>] {
  visit = visits.last() else return [Place { state: start, trail: Trail {} }]
  before = waiting(start, visits[..visits.size - 1])
  before[..max(before.size - 1, 0)] + branches(visit.turn, visit.trail, 0)
}

// Each visit is to the place that was next.
pub spec fn is_depth_first<State: Owned>(start: State, visits: [Visit<State>]) -> Bool {
  visit = visits.last() else return true
  earlier = visits[..visits.size - 1]
  is_depth_first(start, earlier)
    and waiting(start, earlier).last() is some(next)
    and identical(next, Place { state: visit.state, trail: visit.trail })
}

pub spec data Walk<State: Owned> { visits: List<Visit<State>> }

// These are the first visits of the walk from `start`. There's only one such list of each length.
pub spec fn Walk.follows<State: Owned, E>(
  self,
  start: State,
  rules: fn(State) -> Turn<State> fails E,
) -> Bool {
  is_depth_first(start, @visits) and every visit in @visits {
    rules(visit.state) returns turn and identical(turn, visit.turn)
  }
}

// A decision, as its player knows it.
pub spec data Offer { player: Player, view: Text, names: List<Text>, after: Choice? }

pub spec fn offer_at<State: Owned>(turn: Turn<State>, trail: Trail) -> Offer? {
  :decision(Decision { player, view, actions }) = turn else return none
  Offer { player, view, names: actions.map(action => action.name), after: trail.choice(player) }
}

pub spec fn Visit.offer(self) -> Offer? { offer_at(@turn, @trail) }

pub spec fn Offer.is_in(self, sides: [Side; 2]) -> Bool {
  sides[Int(@player)].records(@view, @names, @after)
}

// If the turn is a decision, it's on its player's side, under its whole view and with its actions.
pub spec fn records<State: Owned>(sides: [Side; 2], turn: Turn<State>, trail: Trail) -> Bool {
  offer = offer_at(turn, trail) else return true
  offer.is_in(sides)
}

pub spec fn records_all<State: Owned>(sides: [Side; 2], visits: [Visit<State>]) -> Bool {
  every visit in visits { records(sides, visit.turn, visit.trail) }
}

// The first decision that the player faces with each view, in order.
pub spec fn first_offers<State: Owned>(visits: [Visit<State>], player: Player) -> [Offer] {
  claim every offer in result {
    offer.player == player and any visit in visits { visit.offer() == offer }
  }

  visit = visits.last() else return []
  earlier = first_offers(visits[..visits.size - 1], player)
  offer = visit.offer() else return earlier
  is_first = offer.player == player and every other in earlier { other.view != offer.view }
  if is_first { earlier + [offer] } else { earlier }
}

// The side has just these views, in this order, and each one's actions in the order offered.
pub spec fn lists(side: Side, offers: [Offer]) -> Bool {
  side.situations.size == offers.size and every at, offer in offers {
    side.situations.key_at(at) == offer.view
      and side.situations.value_at(at).actions.keys() == offer.names
  }
}

pub spec fn lists_all<State: Owned>(sides: [Side; 2], visits: [Visit<State>]) -> Bool {
  lists(sides[0], first_offers(visits, :first)) and lists(sides[1], first_offers(visits, :second))
}

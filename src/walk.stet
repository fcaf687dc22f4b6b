// What a caller's rules mean, for the claims on Game.new: a depth-first walk of every position that
// can happen. None of this runs.

part proofs/walk

import ./refusal { Problem, Step }
import ./rules { Decision, Player, Turn }
import ./side { Choice, Move, Side, is_menu }
import ./weights

// How a position was reached: the steps, the probability of those that chance took, and each
// player's latest choice.
pub spec data Trail {
  path: List<Step> = [],
  probability: F64 = 1.0,
  first: Choice? = none,
  second: Choice? = none,
}

pub spec fn Trail.choice(self, player: Player) -> Choice? {
  if player is :first { @first } else { @second }
}

pub spec fn Trail.after_outcome(self, index: Size, share: F64) -> Trail {
  Trail { ..self, path: @path + [Step.outcome(index)], probability: @probability * share }
}

pub spec fn Trail.after_action(self, player: Player, view: Text, action: Text) -> Trail {
  longer = Trail { ..self, path: @path + [Step.action(action)] }
  choice = Choice { view, action }
  if player is :first {
    Trail { ..longer, first: choice }
  } else {
    Trail { ..longer, second: choice }
  }
}

pub spec data Place<State: Owned> { state: State, trail: Trail }

// A place, and what the rules say happens there.
pub spec data Visit<State: Owned> { state: State, trail: Trail, turn: Turn<State> }

// The place that one of a turn's branches leads to. Only a weight of 0 makes a branch impossible.
pub spec fn branch<State: Owned>(turn: Turn<State>, trail: Trail, index: Int) -> Place<State>? {
  match turn {
    :chance(outcomes) if 0 <= index < outcomes.size and outcomes[index].weight != 0.0 => {
      share = weights.share_at(weights.scaled(outcomes.map(outcome => outcome.weight)), index)
      Place { state: outcomes[index].next, trail: trail.after_outcome(index, share) }
    }
    :decision(Decision { player, view, actions }) if 0 <= index < actions.size => Place {
      state: actions[index].next,
      trail: trail.after_action(player, view, actions[index].name),
    }
    else => none
  }
}

pub spec fn branch_count<State: Owned>(turn: Turn<State>) -> Int {
  match turn {
    :payoff(_) => 0
    :chance(outcomes) => outcomes.size
    :decision(decision) => decision.actions.size
  }
}

// The places that the branches from this index on lead to, with the earliest branch's last.
pub spec fn branches<State: Owned>(turn: Turn<State>, trail: Trail, from: Int) -> [Place<State>] {
  decreases branch_count(turn) - from
  claim every place in result {
    place.trail.path.size == trail.path.size + 1 and trail.path.is_prefix_of(place.trail.path)
  }

  if from >= branch_count(turn) { return [] }
  later = branches(turn, trail, from + 1)
  if branch(turn, trail, from) is some(place) { later + [place] } else { later }
}

// The places that are still to be visited after these visits, with the next one last.
pub spec fn waiting<State: Owned>(start: State, visits: [Visit<State>]) -> [Place<State>] {
  visit = visits.last() else return [Place { state: start, trail: Trail {} }]
  before = waiting(start, visits[..visits.size - 1])
  before[..max(before.size - 1, 0)] + branches(visit.turn, visit.trail, 0)
}

// Each visit is to the place that was next.
pub spec fn is_depth_first<State: Owned>(start: State, visits: [Visit<State>]) -> Bool {
  visit = visits.last() else return true
  earlier = visits[..visits.size - 1]
  is_depth_first(start, earlier)
    and waiting(start, earlier).last() is some(next)
    and identical(next, Place { state: visit.state, trail: visit.trail })
}

// The positions that the walk knows of, whether visited or waiting, are within the limit.
pub spec fn has_room<State: Owned>(start: State, visits: [Visit<State>], limit: Size?) -> Bool {
  most = limit else return true
  visits.size + waiting(start, visits).size <= most
}

// No visit was made once the walk knew of too many positions.
pub spec fn always_had_room<State: Owned>(
  start: State,
  visits: [Visit<State>],
  limit: Size?,
) -> Bool {
  if visits.is_empty() { return true }
  earlier = visits[..visits.size - 1]
  always_had_room(start, earlier, limit) and has_room(start, earlier, limit)
}

// No visit was more than this many steps from the start.
pub spec fn are_within<State: Owned>(visits: [Visit<State>], max_depth: Int) -> Bool {
  every visit in visits { visit.trail.path.size <= max_depth }
}

pub spec data Walk<State: Owned> { visits: List<Visit<State>> }

// These are the first visits of the walk from `start`. There's only one such list of each length.
pub spec fn Walk.follows<State: Owned, E>(
  self,
  start: State,
  rules: fn(State) -> Turn<State> fails E,
) -> Bool {
  is_depth_first(start, @visits)
    and every visit in @visits { gives(rules, visit.state, visit.turn) }
}

// It's opaque so that a proof doesn't read the rules of each game that the project builds.
pub spec fn gives<State: Owned, E>(
  rules: fn(State) -> Turn<State> fails E,
  state: State,
  turn: Turn<State>,
) -> Bool {
  opaque

  rules(state) returns given and identical(given, turn)
}

// A decision, as its player knows it.
pub spec data Offer { player: Player, view: Text, names: List<Text>, after: Choice? }

pub spec fn offer_at<State: Owned>(turn: Turn<State>, trail: Trail) -> Offer? {
  :decision(Decision { player, view, actions }) = turn else return none
  Offer { player, view, names: actions.map(action => action.name), after: trail.choice(player) }
}

pub spec fn Visit.offer(self) -> Offer? { offer_at(@turn, @trail) }

pub spec fn Offer.is_in(self, sides: [Side; 2]) -> Bool {
  sides[Int(@player)].records(@view, @names, @after)
}

// If the turn is a decision, it's on its player's side, under its whole view and with its actions.
pub spec fn records<State: Owned>(sides: [Side; 2], turn: Turn<State>, trail: Trail) -> Bool {
  offer = offer_at(turn, trail) else return true
  offer.is_in(sides)
}

pub spec fn records_all<State: Owned>(sides: [Side; 2], visits: [Visit<State>]) -> Bool {
  every visit in visits { records(sides, visit.turn, visit.trail) }
}

// The first decision that the player faces with each view, in order.
pub spec fn first_offers<State: Owned>(visits: [Visit<State>], player: Player) -> [Offer] {
  claim every offer in result {
    offer.player == player and any visit in visits { visit.offer() == offer }
  }

  visit = visits.last() else return []
  earlier = first_offers(visits[..visits.size - 1], player)
  offer = visit.offer() else return earlier
  is_first = offer.player == player and every other in earlier { other.view != offer.view }
  if is_first { earlier + [offer] } else { earlier }
}

// The side has just these views, in this order, and each one's actions in the order offered.
pub spec fn lists(side: Side, offers: [Offer]) -> Bool {
  side.situations.size == offers.size and every at, offer in offers {
    side.situations.key_at(at) == offer.view
      and side.situations.value_at(at).actions.keys() == offer.names
  }
}

pub spec fn lists_all<State: Owned>(sides: [Side; 2], visits: [Visit<State>]) -> Bool {
  lists(sides[0], first_offers(visits, :first)) and lists(sides[1], first_offers(visits, :second))
}

// The two look alike, but differ in their actions or in what the player did last.
pub spec fn Offer.clashes_with(self, other: Offer) -> Bool {
  @player == other.player
    and @view == other.view
    and (@after != other.after
      or not every name: Text { @names.has(name) == other.names.has(name) })
}

pub spec fn is_well_formed<State: Owned>(turn: Turn<State>) -> Bool {
  match turn {
    :payoff(payoff) => -1e270 <= payoff <= 1e270
    :chance(outcomes) => weights.can_share(outcomes.map(outcome => outcome.weight))
    :decision(decision) => is_menu(decision.actions.map(action => action.name))
  }
}

pub spec fn clashes<State: Owned>(turn: Turn<State>, trail: Trail, visits: [Visit<State>]) -> Bool {
  offer_at(turn, trail) is some(offer)
    and any visit in visits { visit.offer() is some(other) and offer.clashes_with(other) }
}

pub spec fn are_faultless<State: Owned>(visits: [Visit<State>]) -> Bool {
  every visit in visits {
    is_well_formed(visit.turn) and not clashes(visit.turn, visit.trail, visits)
  }
}

pub spec fn is_due<State: Owned>(
  problem: Problem,
  turn: Turn<State>,
  trail: Trail,
  earlier: [Visit<State>],
) -> Bool {
  describes(problem, turn) and (not is_well_formed(turn) or clashes(turn, trail, earlier))
}

// The problem is about this kind of turn, and has its payoff, or its player and view.
pub spec fn describes<State: Owned>(problem: Problem, turn: Turn<State>) -> Bool {
  match problem {
    :bad_payoff(quoted) => turn is :payoff(payoff) and identical(payoff, quoted)
    :bad_weights => turn is :chance(_)
    :bad_decision(bad) =>
      turn is :decision(decision) and decision.player == bad.player and decision.view == bad.view
    :too_many_positions | :too_deep => false
  }
}

// These are the numbers of the two players' latest choices.
pub spec fn Trail.has_moves(self, moves: [Move; 2], sides: [Side; 2]) -> Bool {
  sides[0].numbers(@first, moves[0]) and sides[1].numbers(@second, moves[1])
}

// Adds up the payoffs that follow these last moves, each multiplied by its probability. Returns
// none if no play ends there.
pub spec fn total_payoff<State: Owned>(
  visits: [Visit<State>],
  moves: [Move; 2],
  sides: [Side; 2],
) -> F64? {
  visit = visits.last() else return none
  earlier = total_payoff(visits[..visits.size - 1], moves, sides)
  if visit.turn is :payoff(payoff) and visit.trail.has_moves(moves, sides) {
    (earlier else 0.0) + visit.trail.probability * payoff
  } else {
    earlier
  }
}

// Adds up the probabilities of the same plays.
pub spec fn total_chance<State: Owned>(
  visits: [Visit<State>],
  moves: [Move; 2],
  sides: [Side; 2],
) -> F64 {
  visit = visits.last() else return 0.0
  earlier = total_chance(visits[..visits.size - 1], moves, sides)
  if visit.turn is :payoff(_) and visit.trail.has_moves(moves, sides) {
    earlier + visit.trail.probability
  } else {
    earlier
  }
}

// Each state follows from the one before, by an action or by an outcome that can happen. This says
// which positions a game has without the walk, so that a mistake in that can't hide one.
pub spec fn is_play<State: Owned, E>(
  start: State,
  rules: fn(State) -> Turn<State> fails E,
  states: [State],
) -> Bool {
  states.size > 0 and identical(states[0], start) and every at in 1..states.size {
    any turn: Turn<State> {
      gives(rules, states[at - 1], turn) and can_lead_to(turn, states[at])
    }
  }
}

// A claim's `any` needs this to range over plays of every length.
pub spec data Play<State: Owned> { states: List<State> }

pub spec fn can_lead_to<State: Owned>(turn: Turn<State>, state: State) -> Bool {
  match turn {
    :payoff(_) => false
    :chance(outcomes) => any outcome in outcomes {
      outcome.weight > 0.0 and identical(outcome.next, state)
    }
    :decision(decision) => any action in decision.actions { identical(action.next, state) }
  }
}

// The turn is well formed, and if it's a decision, its view has just its actions.
pub spec fn allows<State: Owned>(sides: [Side; 2], turn: Turn<State>) -> Bool {
  :decision(Decision { player, view, actions }) = turn else return is_well_formed(turn)
  is_well_formed(turn)
    and sides[Int(player)].situations.get(view) is some(situation)
    and situation.offers_just(actions.map(action => action.name))
}

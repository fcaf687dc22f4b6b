// Why a walk that has ended has been everywhere that a play can go.

part of walk

spec fn is_visited<State: Owned>(visits: [Visit<State>], state: State) -> Bool {
  any visit in visits { identical(visit.state, state) }
}

spec fn is_among<State: Owned>(places: [Place<State>], state: State) -> Bool {
  any place in places { identical(place.state, state) }
}

pub proof fn visits_every_play<State: Owned, E>(
  start: State,
  rules: fn(State) -> Turn<State> fails E,
  walk: Walk<State>,
  states: [State],
) {
  require walk.follows(start, rules), waiting(start, walk.visits).is_empty()
  require is_play(start, rules, states)
  claim any visit in walk.visits { identical(visit.state, states[states.size - 1]) }

  last = states.size - 1
  nothing_is_dropped(start, walk.visits, states[last])
  if last > 0 { visits_every_play(start, rules, walk, states[..last]) }
}

// The start, and whatever a visit can lead to, has been visited or is waiting.
proof fn nothing_is_dropped<State: Owned>(start: State, visits: [Visit<State>], state: State) {
  require is_depth_first(start, visits)
  claim if identical(state, start) or any visit in visits { can_lead_to(visit.turn, state) } {
    is_visited(visits, state) or is_among(waiting(start, visits), state)
  }

  if visits.last() is some(visit) {
    earlier = visits[..visits.size - 1]
    nothing_is_dropped(start, earlier, state)
    has_every_branch(visit.turn, visit.trail, 0, state)
  }
}

proof fn has_every_branch<State: Owned>(turn: Turn<State>, trail: Trail, from: Int, state: State) {
  decreases branch_count(turn) - from
  claim if any index in from..branch_count(turn) {
    branch(turn, trail, index) is some(place) and identical(place.state, state)
  } {
    is_among(branches(turn, trail, from), state)
  }

  if from < branch_count(turn) { has_every_branch(turn, trail, from + 1, state) }
}

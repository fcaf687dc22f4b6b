// Why a walk that has ended has been everywhere that a play can go, and why a walk goes nowhere
// else. A place's path has as many steps as the play that leads to it.

part of walk

spec fn is_visited<State: Owned>(visits: [Visit<State>], state: State, depth: Int) -> Bool {
  any visit in visits {
    identical(visit.state, state) and visit.trail.path.size == depth
  }
}

spec fn is_among<State: Owned>(places: [Place<State>], state: State, depth: Int) -> Bool {
  any place in places {
    identical(place.state, state) and place.trail.path.size == depth
  }
}

pub proof fn visits_every_play<State: Owned, E>(
  start: State,
  rules: fn(State) -> Turn<State> fails E,
  walk: Walk<State>,
  states: [State],
) {
  require walk.follows(start, rules), waiting(start, walk.visits).is_empty()
  require is_play(start, rules, states)
  claim is_visited(walk.visits, states[states.size - 1], states.size - 1)

  last = states.size - 1
  nothing_is_dropped(start, walk.visits, states[last], last)
  if last > 0 { visits_every_play(start, rules, walk, states[..last]) }
}

// The start, and whatever a visit can lead to, has been visited or is waiting.
proof fn nothing_is_dropped<State: Owned>(
  start: State,
  visits: [Visit<State>],
  state: State,
  depth: Int,
) {
  require is_depth_first(start, visits)
  claim if (identical(state, start) and depth == 0) or any visit in visits {
    can_lead_to(visit.turn, state) and visit.trail.path.size == depth - 1
  } {
    is_visited(visits, state, depth) or is_among(waiting(start, visits), state, depth)
  }

  if visits.last() is some(visit) {
    earlier = visits[..visits.size - 1]
    nothing_is_dropped(start, earlier, state, depth)
    has_every_branch(visit.turn, visit.trail, 0, state)
  }
}

proof fn has_every_branch<State: Owned>(turn: Turn<State>, trail: Trail, from: Int, state: State) {
  decreases branch_count(turn) - from
  claim if any index in from..branch_count(turn) {
    branch(turn, trail, index) is some(place) and identical(place.state, state)
  } {
    is_among(branches(turn, trail, from), state, trail.path.size + 1)
  }

  if from < branch_count(turn) { has_every_branch(turn, trail, from + 1, state) }
}

pub proof fn no_play_is_longer<State: Owned, E>(
  start: State,
  rules: fn(State) -> Turn<State> fails E,
  walk: Walk<State>,
  max_depth: Int,
) {
  require walk.follows(start, rules), waiting(start, walk.visits).is_empty()
  require are_within(walk.visits, max_depth)
  claim every play: List<State> {
    if is_play(start, rules, play) { play.size - 1 <= max_depth }
  } by {
    if is_play(start, rules, play) { visits_every_play(start, rules, walk, play) }
  }
}

pub spec fn Play.ends_at(self, place: Place<State>) -> Bool {
  @states.size == place.trail.path.size + 1 and identical(@states[@states.size - 1], place.state)
}

pub proof fn a_play_leads_to<State: Owned, E>(
  start: State,
  rules: fn(State) -> Turn<State> fails E,
  walk: Walk<State>,
  place: Place<State>,
) {
  require walk.follows(start, rules), every visit in walk.visits { is_well_formed(visit.turn) }
  require any other in waiting(start, walk.visits) { identical(other, place) }
  decreases walk.visits.size
  claim any play: Play<State> { is_play(start, rules, play.states) and play.ends_at(place) }

  if walk.visits.last() is some(visit) {
    earlier = Walk { visits: walk.visits[..walk.visits.size - 1] }
    if any other in branches(visit.turn, visit.trail, 0) { identical(other, place) } {
      parent = Place { state: visit.state, trail: visit.trail }
      a_play_leads_to(start, rules, earlier, parent)
      branches_can_happen(visit.turn, visit.trail, 0)
      prove every play: Play<State> {
        if is_play(start, rules, play.states) and play.ends_at(parent) {
          any longer: Play<State> {
            is_play(start, rules, longer.states) and longer.ends_at(place)
          }
        }
      } by {
        longer = Play { states: play.states + [place.state] }
        prove is_play(start, rules, longer.states) and longer.ends_at(place)
      }
    } else {
      a_play_leads_to(start, rules, earlier, place)
    }
  } else {
    only = Play { states: [start] }
    prove is_play(start, rules, only.states) and only.ends_at(place)
  }
}

proof fn branches_can_happen<State: Owned>(turn: Turn<State>, trail: Trail, from: Int) {
  require is_well_formed(turn)
  decreases branch_count(turn) - from
  claim every place in branches(turn, trail, from) { can_lead_to(turn, place.state) }

  if from < branch_count(turn) { branches_can_happen(turn, trail, from + 1) }
}

// Why the explorer's stack, path and sides stay in step with the walk.

part of game

spec fn Route.follows(self, trail: Trail, sides: [Side; 2]) -> Bool {
  @length == trail.path.size
    and identical(@probability, trail.probability)
    and sides[0].numbers(trail.first, @moves[0])
    and sides[1].numbers(trail.second, @moves[1])
}

spec fn Position.stands_for(self, place: Place<State>, sides: [Side; 2]) -> Bool {
  identical(@state, place.state)
    and @route.follows(place.trail, sides)
    and @last_step == place.trail.path.last()
}

spec fn stand_for<State: Owned>(
  positions: [Position<State>],
  places: [Place<State>],
  sides: [Side; 2],
) -> Bool {
  positions.size == places.size
    and every at, position in positions { position.stands_for(places[at], sides) }
}

// It has all that the earlier explorer had, and these places on top of its stack.
spec fn Explorer.extends(self, earlier: Explorer<State>, places: [Place<State>]) -> Bool {
  kept = earlier.unexplored.size
  @sides[0].keeps(earlier.sides[0])
    and @sides[1].keeps(earlier.sides[1])
    and @unexplored.size == kept + places.size
    and (every at in 0..kept { identical(@unexplored[at], earlier.unexplored[at]) })
    and every at in kept..@unexplored.size { @unexplored[at].stands_for(places[at - kept], @sides) }
}

// Each place is one step off the path, and the later ones are no nearer to the start.
spec fn branch_off<State: Owned>(places: [Place<State>], path: [Step]) -> Bool {
  every at, place in places {
    steps = place.trail.path
    (if steps.is_empty() {
      places.size == 1 and path.is_empty()
    } else {
      steps[..steps.size - 1].is_prefix_of(path)
    }) and every below in 0..at { places[below].trail.path.size <= steps.size }
  }
}

proof fn one_more_visit<State: Owned>(start: State, visits: [Visit<State>], visit: Visit<State>) {
  spec places = waiting(start, visits)

  require is_depth_first(start, visits), places.size > 0
  require identical(places[places.size - 1], Place { state: visit.state, trail: visit.trail })

  claim is_depth_first(start, visits + [visit])
  claim identical(
    waiting(start, visits + [visit]),
    places[..places.size - 1] + branches(visit.turn, visit.trail, 0),
  )

  prove identical((visits + [visit])[..visits.size], visits)
}

proof fn still_branch_off<State: Owned>(places: [Place<State>], path: [Step], turn: Turn<State>) {
  spec trail = places[places.size - 1].trail

  require places.size > 0, branch_off(places, path)

  claim branch_off(places[..places.size - 1] + branches(turn, trail, 0), trail.path)
}

proof fn still_stand_for<State: Owned>(
  before: Explorer<State>,
  after: Explorer<State>,
  places: [Place<State>],
  added: [Place<State>],
) {
  require stand_for(before.unexplored, places, before.sides), after.extends(before, added)
  claim stand_for(after.unexplored, places + added, after.sides)
}

proof fn still_records_all<State: Owned>(
  before: [Side; 2],
  after: [Side; 2],
  visits: [Visit<State>],
  visit: Visit<State>,
) {
  require after[0].keeps(before[0]), after[1].keeps(before[1])
  require records_all(before, visits), records(after, visit.turn, visit.trail)
  claim records_all(after, visits + [visit])
}

// A side only changes when its player meets a new view, which goes last.
spec fn has_met(before: Side, after: Side, player: Player, met: Offer?) -> Bool {
  if met is some(offer) and offer.player == player and not before.situations.has(offer.view) {
    after.keeps(before)
      and after.situations.keys() == before.situations.keys() + [offer.view]
      and after.situations.get(offer.view) is some(stored)
      and stored.actions.keys() == offer.names
  } else {
    identical(after, before)
  }
}

spec fn have_met(before: [Side; 2], after: [Side; 2], met: Offer?) -> Bool {
  has_met(before[0], after[0], :first, met) and has_met(before[1], after[1], :second, met)
}

proof fn still_lists<State: Owned>(
  before: Side,
  after: Side,
  player: Player,
  visits: [Visit<State>],
  visit: Visit<State>,
) {
  require lists(before, first_offers(visits, player)), has_met(before, after, player, visit.offer())
  claim lists(after, first_offers(visits + [visit], player))

  prove identical((visits + [visit])[..visits.size], visits)

  earlier = first_offers(visits, player)
  if visit.offer() is some(offer) and offer.player == player {
    prove before.situations.has(offer.view) == any other in earlier { other.view == offer.view }
  }
}

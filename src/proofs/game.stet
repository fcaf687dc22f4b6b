// Why the explorer's stack, path and sides stay in step with the walk.

part of game

spec fn Route.follows(self, trail: Trail, sides: [Side; 2]) -> Bool {
  @length == trail.path.size
    and identical(@probability, trail.probability)
    and trail.has_moves(@moves, sides)
}

spec fn Position.stands_for(self, place: Place<State>, sides: [Side; 2]) -> Bool {
  identical(@state, place.state)
    and @route.follows(place.trail, sides)
    and @last_step == place.trail.path.last()
}

spec fn stand_for<State: Owned>(
  positions: [Position<State>],
  places: [Place<State>],
  sides: [Side; 2],
) -> Bool {
  positions.size == places.size
    and every at, position in positions { position.stands_for(places[at], sides) }
}

// It has all that the earlier explorer had, and these places on top of its stack.
spec fn Explorer.extends(self, earlier: Explorer<State>, places: [Place<State>]) -> Bool {
  kept = earlier.unexplored.size
  @sides[0].keeps(earlier.sides[0])
    and @sides[1].keeps(earlier.sides[1])
    and @unexplored.size == kept + places.size
    and (every at in 0..kept { identical(@unexplored[at], earlier.unexplored[at]) })
    and every at in kept..@unexplored.size { @unexplored[at].stands_for(places[at - kept], @sides) }
}

// Each place is one step off the path, and the later ones are no nearer to the start.
spec fn branch_off<State: Owned>(places: [Place<State>], path: [Step]) -> Bool {
  every at, place in places {
    steps = place.trail.path
    (if steps.is_empty() {
      places.size == 1 and path.is_empty()
    } else {
      steps[..steps.size - 1].is_prefix_of(path)
    }) and every below in 0..at { places[below].trail.path.size <= steps.size }
  }
}

proof fn one_more_visit<State: Owned>(start: State, visits: [Visit<State>], visit: Visit<State>) {
  spec places = waiting(start, visits)

  require is_depth_first(start, visits), places.size > 0
  require identical(places[places.size - 1], Place { state: visit.state, trail: visit.trail })

  claim is_depth_first(start, visits + [visit])
  claim identical(
    waiting(start, visits + [visit]),
    places[..places.size - 1] + branches(visit.turn, visit.trail, 0),
  )
}

proof fn still_branch_off<State: Owned>(places: [Place<State>], path: [Step], turn: Turn<State>) {
  spec trail = places[places.size - 1].trail

  require places.size > 0, branch_off(places, path)

  claim branch_off(places[..places.size - 1] + branches(turn, trail, 0), trail.path)
}

proof fn still_stand_for<State: Owned>(
  before: Explorer<State>,
  after: Explorer<State>,
  places: [Place<State>],
  added: [Place<State>],
) {
  require stand_for(before.unexplored, places, before.sides), after.extends(before, added)
  claim stand_for(after.unexplored, places + added, after.sides)
}

proof fn still_records_all<State: Owned>(
  before: [Side; 2],
  after: [Side; 2],
  visits: [Visit<State>],
  visit: Visit<State>,
) {
  require after[0].keeps(before[0]), after[1].keeps(before[1])
  require records_all(before, visits), records(after, visit.turn, visit.trail)
  claim records_all(after, visits + [visit])
}

// A side only changes when its player meets a new view, which goes last.
spec fn has_met(before: Side, after: Side, player: Player, met: Offer?) -> Bool {
  if met is some(offer) and offer.player == player and not before.situations.has(offer.view) {
    after.keeps(before)
      and after.situations.keys() == before.situations.keys() + [offer.view]
      and after.situations.get(offer.view) is some(stored)
      and stored.actions.keys() == offer.names
  } else {
    identical(after, before)
  }
}

spec fn have_met(before: [Side; 2], after: [Side; 2], met: Offer?) -> Bool {
  has_met(before[0], after[0], :first, met) and has_met(before[1], after[1], :second, met)
}

proof fn still_lists<State: Owned>(
  before: Side,
  after: Side,
  player: Player,
  visits: [Visit<State>],
  visit: Visit<State>,
) {
  require lists(before, first_offers(visits, player)), has_met(before, after, player, visit.offer())
  claim lists(after, first_offers(visits + [visit], player))

  prove identical((visits + [visit])[..visits.size], visits)

  earlier = first_offers(visits, player)
  if visit.offer() is some(offer) and offer.player == player {
    prove before.situations.has(offer.view) == any other in earlier { other.view == offer.view }
  }
}

spec fn all_well_formed<State: Owned>(visits: [Visit<State>]) -> Bool {
  every visit in visits { is_well_formed(visit.turn) }
}

// The turn is a decision whose view is known, with other actions or after another choice.
spec fn is_recorded_otherwise<State: Owned>(
  sides: [Side; 2],
  turn: Turn<State>,
  trail: Trail,
) -> Bool {
  offer_at(turn, trail) is some(offer)
    and sides[Int(offer.player)].situations.has(offer.view)
    and not offer.is_in(sides)
}

proof fn recorded_visits_agree<State: Owned>(sides: [Side; 2], visits: [Visit<State>]) {
  require records_all(sides, visits), all_well_formed(visits)
  claim are_faultless(visits)

  prove every visit in visits {
    every other in visits {
      if visit.offer() is some(one) and other.offer() is some(two) { not one.clashes_with(two) }
    }
  }
}

proof fn an_earlier_visit_clashes<State: Owned>(
  sides: [Side; 2],
  visits: [Visit<State>],
  turn: Turn<State>,
  trail: Trail,
) {
  require records_all(sides, visits), lists_all(sides, visits)
  claim if is_well_formed(turn) and is_recorded_otherwise(sides, turn, trail) {
    clashes(turn, trail, visits)
  }

  if is_well_formed(turn)
      and is_recorded_otherwise(sides, turn, trail)
      and offer_at(turn, trail) is some(offer) {
    side = sides[Int(offer.player)]
    if side.situations.position(offer.view) is some(at) {
      first = first_offers(visits, offer.player)[at]
      prove first.is_in(sides)
    }
  }
}

spec fn all_known<State: Owned>(sides: [Side; 2], visits: [Visit<State>]) -> Bool {
  every visit in visits {
    sides[0].knows(visit.trail.first) and sides[1].knows(visit.trail.second)
  }
}

spec fn adds_up<State: Owned>(
  sides: [Side; 2],
  totals: Map<[Move; 2], Total>,
  visits: [Visit<State>],
) -> Bool {
  all_known(sides, visits)
    and every moves: [Move; 2] { is_total(totals.get(moves), visits, moves, sides) }
}

spec fn is_total<State: Owned>(
  total: Total?,
  visits: [Visit<State>],
  moves: [Move; 2],
  sides: [Side; 2],
) -> Bool {
  identical(total?.payoff, total_payoff(visits, moves, sides))
    and identical(total?.chance else 0.0, total_chance(visits, moves, sides))
}

// Only a payoff changes the table, and only at its own moves.
spec fn has_paid<State: Owned>(
  before: Map<[Move; 2], Total>,
  after: Map<[Move; 2], Total>,
  turn: Turn<State>,
  route: Route,
) -> Bool {
  :payoff(payoff) = turn else return identical(after, before)
  earlier = before.get(route.moves) else Total {}
  after.get(route.moves) is some(total)
    and identical(total.payoff, earlier.payoff + route.probability * payoff)
    and identical(total.chance, earlier.chance + route.probability)
    and every moves: [Move; 2] {
      moves == route.moves or identical(after.get(moves), before.get(moves))
    }
}

proof fn still_adds_up<State: Owned>(
  before: Explorer<State>,
  after: Explorer<State>,
  visits: [Visit<State>],
  visit: Visit<State>,
  route: Route,
) {
  require adds_up(before.sides, before.totals, visits), route.follows(visit.trail, before.sides)
  require after.sides[0].keeps(before.sides[0]), after.sides[1].keeps(before.sides[1])
  require has_paid(before.totals, after.totals, visit.turn, route)
  claim adds_up(after.sides, after.totals, visits + [visit])

  prove every moves: [Move; 2] {
    is_total(after.totals.get(moves), visits + [visit], moves, after.sides)
  } by {
    new_moves_change_no_total(before.sides, after.sides, visits, moves)
  }
}

proof fn new_moves_change_no_total<State: Owned>(
  before: [Side; 2],
  after: [Side; 2],
  visits: [Visit<State>],
  moves: [Move; 2],
) {
  require after[0].keeps(before[0]), after[1].keeps(before[1]), all_known(before, visits)
  claim identical(total_payoff(visits, moves, after), total_payoff(visits, moves, before))
  claim identical(total_chance(visits, moves, after), total_chance(visits, moves, before))

  if visits.size > 0 {
    new_moves_change_no_total(before, after, visits[..visits.size - 1], moves)
  }
}

spec fn has_taken_in<State: Owned>(
  sides: [Side; 2],
  totals: Map<[Move; 2], Total>,
  visits: [Visit<State>],
) -> Bool {
  all_well_formed(visits)
    and records_all(sides, visits)
    and lists_all(sides, visits)
    and adds_up(sides, totals, visits)
}

proof fn one_more_taken_in<State: Owned>(
  before: Explorer<State>,
  after: Explorer<State>,
  visits: [Visit<State>],
  visit: Visit<State>,
  route: Route,
) {
  require has_taken_in(before.sides, before.totals, visits),
    route.follows(visit.trail, before.sides)
  require is_well_formed(visit.turn), records(after.sides, visit.turn, visit.trail)
  require have_met(before.sides, after.sides, visit.offer()),
    has_paid(before.totals, after.totals, visit.turn, route)
  claim has_taken_in(after.sides, after.totals, visits + [visit])

  still_records_all(before.sides, after.sides, visits, visit)

  // Each side has its own list.
  still_lists(before.sides[0], after.sides[0], :first, visits, visit)
  still_lists(before.sides[1], after.sides[1], :second, visits, visit)
  still_adds_up(before, after, visits, visit, route)
}

proof fn has_every_play<State: Owned, E>(
  sides: [Side; 2],
  start: State,
  rules: fn(State) -> Turn<State> fails E,
  walk: Walk<State>,
) {
  require walk.follows(start, rules), waiting(start, walk.visits).is_empty()
  require records_all(sides, walk.visits), all_well_formed(walk.visits)
  claim every play: List<State> {
    every turn: Turn<State> {
      if is_play(start, rules, play) and gives(rules, play[play.size - 1], turn) {
        allows(sides, turn)
      }
    }
  } by {
    if is_play(start, rules, play) { visits_every_play(start, rules, walk, play) }
  }
}

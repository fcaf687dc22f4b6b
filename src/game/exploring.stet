// Explores a caller's rules once, checks them, and builds the Game.

part of game

// What the plays of one ending add up to so far.
data Total { payoff: F64 = 0.0, chance: F64 = 0.0 }

// How a position was reached.
data Route { moves: [Move; 2], probability: F64, length: Size }

data Position<State: Owned> { state: State, route: Route, last_step: Step? }

type Explorer<State: Owned> {
  sides: [Side; 2],
  totals: Map<[Move; 2], Total>,
  // A stack, on which a position's first successor ends up on top.
  unexplored: List<Position<State>>,
}

// Builds a game by calling `rules` on `start` and on every position that can follow it.
// max_positions limits how many positions there are, and max_depth how many actions and outcomes
// one play has. Neither limits the size of a state or a view.
pub fn Game.new<State: Owned, E>(
  take start: State,
  rules: fn(State) -> Turn<State> fails E,
  max_positions: Size? = none,
  max_depth: Int = 1000,
) -> Game fails Refusal | E {
  require max_depth >= 0

  // The walk reached its end with no fault, and the game has just its decisions and payoffs.
  claim if succeeds {
    any walk: Walk<State> {
      walk.follows(start, rules)
        and waiting(start, walk.visits).is_empty()
        and walk.visits.size <= (max_positions else walk.visits.size)
        and are_faultless(walk.visits)
        and result.is_built_from(walk.visits)
    }
  }

  // No position that a play can reach is overlooked, however unlikely it is.
  claim if succeeds {
    every play: List<State> {
      every turn: Turn<State> {
        if is_play(start, rules, play) and gives(rules, play[play.size - 1], turn) {
          allows(result.sides.value, turn)
        }
      }
    }
  }

  // A game is accepted only if every play is short enough, and is too deep only if one isn't. A
  // play has one more state than it has steps.
  claim if succeeds {
    every play: List<State> {
      if is_play(start, rules, play) { play.size - 1 <= max_depth }
    }
  }

  claim if fails Refusal { problem: :too_deep, .. } {
    any play: Play<State> {
      is_play(start, rules, play.states) and play.states.size - 1 > max_depth
    }
  }

  // A refusal is for the walk's first fault, and has the path to it. It comes as soon as the walk
  // knows of too many positions or gets too deep, so the rules can't pile up more.
  claim if fails Refusal { problem, path } {
    any walk: Walk<State> {
      walk.follows(start, rules)
        and are_faultless(walk.visits)
        and always_had_room(start, walk.visits, max_positions)
        and are_within(walk.visits, max_depth)
        and waiting(start, walk.visits).last() is some(next)
        and path == next.trail.path
        and if problem is :too_many_positions {
          not has_room(start, walk.visits, max_positions)
        } else if problem is :too_deep {
          has_room(start, walk.visits, max_positions) and path.size == max_depth + 1
        } else {
          has_room(start, walk.visits, max_positions)
            and path.size <= max_depth
            and any turn: Turn<State> {
              gives(rules, next.state, turn) and is_due(problem, turn, next.trail, walk.visits)
            }
        }
    }
  }

  spec origin = start
  spec var walk = Walk<State> { visits: [] }
  route = Route { moves: [no_move; 2], probability: 1.0, length: 0 }
  var explorer = Explorer<State> {
    sides: [Side.new(), Side.new()],
    totals: Map(),
    unexplored: [Position { state: start, route, last_step: none }],
  }

  var path = List<Step>(), explored = 0
  while explorer.unexplored.pop() is some(position) {
    invariant walk.follows(origin, rules)
    invariant explored == walk.visits.size and explored <= (max_positions else explored)
    invariant always_had_room(origin, walk.visits, max_positions)
    invariant are_within(walk.visits, max_depth)
    invariant every place in waiting(origin, walk.visits) { place.trail.path.size <= max_depth + 1 }
    invariant stand_for(explorer.unexplored, waiting(origin, walk.visits), explorer.sides)
    invariant branch_off(waiting(origin, walk.visits), path)
    invariant has_taken_in(explorer.sides, explorer.totals, walk.visits)

    spec places = waiting(origin, walk.visits)
    spec place = places[places.size - 1]
    spec path_before = path
    if position.last_step is some(step) {
      path.truncate(position.route.length - 1)
      path.push(step)
    }

    proof recorded_visits_agree(explorer.sides, walk.visits)
    prove path == place.trail.path
    explored += 1

    // Those that are waiting count too, or a wide game would fill memory with them first.
    if max_positions is some(limit) and explored + explorer.unexplored.size > limit {
      fail Refusal { problem: :too_many_positions, path }
    }

    if path.size > max_depth {
      proof a_play_leads_to(origin, rules, walk, place)
      fail Refusal { problem: :too_deep, path }
    }

    turn = rules(position.state)
    spec visit = Visit { state: place.state, trail: place.trail, turn }
    spec before = explorer
    prove gives(rules, place.state, turn) by { unfold gives(rules, place.state, turn) }
    proof an_earlier_visit_clashes(explorer.sides, walk.visits, turn, place.trail)
    explorer.add(turn, position.route, proof_only(place.trail)) catch problem {
      fail Refusal { problem, path }
    }

    proof one_more_visit(origin, walk.visits, visit)
    proof still_branch_off(places, path_before, visit.turn)
    proof still_stand_for(
      before,
      explorer,
      places[..places.size - 1],
      branches(visit.turn, visit.trail, 0),
    )
    proof one_more_taken_in(before, explorer, walk.visits, visit, position.route)
    spec walk = Walk { visits: walk.visits + [visit] }
  }

  proof recorded_visits_agree(explorer.sides, walk.visits)
  proof has_every_play(explorer.sides, origin, rules, walk)
  proof no_play_is_longer(origin, rules, walk, max_depth)
  endings = explorer.totals.map((moves, total) => Ending { moves, payoff: total.payoff })
  chances = explorer.totals.map((_, total) => total.chance)
  Game {
    sides: Frozen.of(take explorer.sides),
    endings: Frozen.of(endings),
    chances: Frozen.of(chances),
  }
}

// The game has each decision of these visits and no other, in their order. It has one ending for
// each pair of last moves that a play has, with the totals of those plays.
spec fn Game.is_built_from<State: Owned>(self, visits: [Visit<State>]) -> Bool {
  endings = @endings.value
  records_all(@sides.value, visits)
    and lists_all(@sides.value, visits)
    and endings.all_distinct(ending => ending.moves)
    and @chances.value.size == endings.size
    and (every at, ending in endings {
      total_payoff(visits, ending.moves, @sides.value) is some(total)
        and identical(total, ending.payoff)
        and identical(total_chance(visits, ending.moves, @sides.value), @chances.value[at])
    })
    and every moves: [Move; 2] {
      total_payoff(visits, moves, @sides.value) is none
        or any ending in endings { ending.moves == moves }
    }
}

fn Explorer.add(edit self, take turn: Turn<State>, route: Route, trail: ProofOnly<Trail>)
    fails Problem {
  claim if succeeds and route.follows(trail, old @sides) {
    @extends(old self, branches(turn, trail, 0)) and records(@sides, turn, trail)
  }

  claim if succeeds {
    is_well_formed(turn) and have_met(old @sides, @sides, offer_at(turn, trail))
  }

  claim if fails problem and route.follows(trail, old @sides) {
    describes(problem, turn)
      and (not is_well_formed(turn) or is_recorded_otherwise(old @sides, turn, trail))
  }

  claim if succeeds { has_paid(old @totals, @totals, turn, route) }

  match take turn {
    :payoff(payoff) => @add_payoff(payoff, route)
    :chance(outcomes) => @add_chance(outcomes, route, trail)
    :decision(decision) => @add_decision(decision, route, trail)
  }
}

fn Explorer.add_payoff(edit self, payoff: F64, route: Route) fails Problem {
  if not payoff.abs() <= max_payoff { fail :bad_payoff(payoff) }
  edit total = @totals.get_or_insert(route.moves, Total {})
  total.payoff += route.probability * payoff
  total.chance += route.probability
}

fn Explorer.add_chance(
  edit self,
  take outcomes: List<Outcome<State>>,
  route: Route,
  trail: ProofOnly<Trail>,
) fails Problem {
  spec turn = Turn.chance(old outcomes)
  claim if succeeds and route.follows(trail, old @sides) {
    @extends(old self, branches(turn, trail, 0))
  }

  claim if is_well_formed(turn) { succeeds } else { fails :bad_weights }
  claim identical(@sides, old @sides) and identical(@totals, old @totals)

  spec all = outcomes
  shares =
    weights.chance_probabilities(outcomes.map(outcome => outcome.weight)) else fail :bad_weights
  while outcomes.pop() is some(outcome) {
    invariant if route.follows(trail, old @sides) {
      @extends(old self, branches(Turn.chance(all), trail, outcomes.size))
    }

    if outcome.weight == 0.0 { continue }

    index = outcomes.size
    probability = route.probability * shares[index]
    @push(take outcome.next, Route { ..route, probability }, :outcome(index))
  }
}

fn Explorer.add_decision(
  edit self,
  take decision: Decision<State>,
  route: Route,
  trail: ProofOnly<Trail>,
) fails Problem {
  spec turn = Turn.decision(old decision)
  claim if succeeds and route.follows(trail, old @sides) {
    @extends(old self, branches(turn, trail, 0)) and records(@sides, turn, trail)
  }

  claim if succeeds {
    is_well_formed(turn) and have_met(old @sides, @sides, offer_at(turn, trail))
  }

  claim if fails problem and route.follows(trail, old @sides) {
    describes(problem, turn)
      and (not is_well_formed(turn) or is_recorded_otherwise(old @sides, turn, trail))
  }

  claim identical(@totals, old @totals)

  spec given = decision
  Decision { player, view, actions } = take decision
  names = actions.map(action => action.name)
  moves = @sides[Int(player)].meet(view, names, route.moves[Int(player)]) catch conflict {
    fail :bad_decision(BadDecision { player, view, conflict })
  }

  var rest = take actions
  while rest.pop() is some(action) {
    invariant rest.size <= given.actions.size and identical(rest, given.actions[..rest.size])
    invariant if route.follows(trail, old @sides) {
      @extends(old self, branches(Turn.decision(given), trail, rest.size))
    }

    var next_route = route
    next_route.moves[Int(player)] = moves[rest.size]
    @push(take action.next, next_route, :action(take action.name))
  }
}

// Queues a position that's one step further than its route's length says.
fn Explorer.push(edit self, take state: State, route: Route, take step: Step) {
  longer = Route { ..route, length: route.length + 1 }
  @unexplored.push(Position { state, route: longer, last_step: step })
}

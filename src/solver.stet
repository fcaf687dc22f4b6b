// Counterfactual regret minimization, in the form known as CFR+: the players update in turn, no
// regret goes below 0, and iteration t counts t times in the average.

import ./game { Game }
import ./rules { Player }
import ./side { Side, no_move }
import ./strategy { BestResponse, Strategy, from_move_weights }
import ./weights { are_probabilities, are_weights, none_below_zero }

// What a player has learned, with one number for each move in each list.
data Learner {
  // How much better the move would have done than what was played in its situation.
  regrets: List<F64>,
  // The current strategy, which is in proportion to the regrets.
  probabilities: List<F64>,
  // How often the move has been reached and played. The average strategy is in proportion to these.
  usage: List<F64>,
}

// No number is negative, infinite or NaN.
spec fn Learner.is_sound(self, side: Side) -> Bool {
  @regrets.size == side.move_count
    and are_weights(@regrets)
    and @probabilities.size == side.move_count
    and are_probabilities(@probabilities)
    and @usage.size == side.move_count
    and is_usage(@usage)
}

// Usage can't pass 1e35, since rounding then drops all that one iteration adds.
spec fn is_usage(amounts: [F64]) -> Bool {
  every amount in amounts { 0.0 <= amount <= 1e35 }
}

pub type Solver { game: Game, learners: [Learner; 2], pub readonly iterations: Size }
  claim every player: Player { @learners[Int(player)].is_sound(@game.side(player)) }

pub fn Solver.new(game: Game) -> Solver {
  learners = [Learner.new(game.side(:first)), Learner.new(game.side(:second))]
  Solver { game, learners, iterations: 0 }
}

// Runs this many more iterations.
pub fn Solver.run(edit self, iterations: Size) {
  claim @iterations == old @iterations + iterations
  claim identical(self, (old self).after(iterations))
  claim identical(@game, old @game)

  for done in 0..iterations {
    invariant @iterations == old @iterations + done

    @iterate()
  }
}

// Nothing but the solver goes into an iteration, so it can't depend on where a batch began.
fn Solver.iterate(edit self) {
  @iterations += 1
  @update(:first)
  @update(:second)
}

// The solver after this many more iterations.
pub spec fn Solver.after(self, iterations: Int) -> Solver {
  if iterations <= 0 { self } else { @after(iterations - 1).iterated() }
}

// A claim can't call a function that edits, so it calls this one.
fn Solver.iterated(self) -> Solver {
  var next = copy self
  next.iterate()
  next
}

// Returns the player's average strategy so far. That's the one that approaches balance, while the
// current one may go on swinging around it.
pub fn Solver.average(self, player: Player) -> Strategy {
  claim result.player == player and result.is_for(@game)
  claim result.is_in_proportion_to(@learners[Int(player)].usage)

  from_move_weights(@game, player, @learners[Int(player)].usage)
}

// The average strategies, and how far they are from balance.
pub data Report {
  first: Strategy,
  second: Strategy,
  // What the first player wins in an average play when both follow those strategies.
  value: F64,
  against_first: BestResponse,
  against_second: BestResponse,
  // The sum of the best responses' values, which is what the two players together could gain by
  // each switching alone. It's 0 at an exact balance, give or take rounding.
  gap: F64,
}

// Every number and response is worked out from the report's own two strategies.
pub spec fn Report.measures_its_strategies(self) -> Bool {
  @first.player is :first
    and @second.player is :second
    and identical(@value, @first.value_against(@second))
    and identical(@against_first, @first.best_response())
    and identical(@against_second, @second.best_response())
    and identical(@gap, @against_first.value + @against_second.value)
}

// This takes about as long as a few iterations, and doesn't affect later ones.
pub fn Solver.report(self) -> Report {
  claim identical(result.first, @average(:first)) and identical(result.second, @average(:second))
  claim result.first.is_for(@game) and result.second.is_for(@game)
  claim result.measures_its_strategies()

  first = @average(:first)
  second = @average(:second)
  value = first.value_against(second)
  against_first = first.best_response()
  against_second = second.best_response()
  gap = against_first.value + against_second.value
  Report { first, second, value, against_first, against_second, gap }
}

// Has the player learn from the opponent's current strategy, which then joins the opponent's
// average.
fn Solver.update(edit self, player: Player) {
  opponent = player.opponent()
  reach = @game.side(opponent).reach(@learners[Int(opponent)].probabilities)
  @learners[Int(opponent)].count_usage(reach, @iterations)
  @learners[Int(player)].learn(@game.side(player), @game.final_gains(player, reach))
}

fn Learner.new(side: Side) -> Learner {
  claim result.is_sound(side)

  zeros = List.filled(side.move_count, 0.0)
  Learner { regrets: zeros, probabilities: side.iteration_probabilities(zeros), usage: zeros }
}

fn Learner.count_usage(edit self, reach: [F64], iteration: Size) {
  claim if are_probabilities(reach) and is_usage(old @usage) { is_usage(@usage) }
  claim @usage.size == old @usage.size

  weight = F64(iteration)
  for move, probability in reach { @usage[move] += weight * probability }
}

// This makes the backward pass of Side.expected_values itself, to update the regrets on the way.
// Calling that would take a second pass, which makes an iteration about a tenth slower.
fn Learner.learn(edit self, side: Side, take final_gains: List<F64>) {
  claim if (old self).is_sound(side) { @is_sound(side) }

  // Going backward, a move's value has all that follows it by the time that it's compared.
  var values = take final_gains
  for index in reverse 0..side.situations.size {
    invariant if (old self).is_sound(side) {
      none_below_zero(@regrets) and @regrets[no_move].is_finite()
    }

    situation = side.situations.value_at(index)
    expected = situation.expected_value(values, @probabilities)
    for move in situation.first..situation.end() {
      @regrets[move] = max(@regrets[move] + (values[move] - expected), 0.0)
    }

    values[situation.previous] += expected
  }

  @probabilities = side.iteration_probabilities(@regrets)
}

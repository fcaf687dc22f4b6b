// Running in several batches gives exactly the result of one run.

import hidden_strategies { Solver, solve }
import ./helpers/games { pennies }
import ./helpers/random_games { random_game }

test "batches give exactly the result of one run" (batches: List<u8>) {
  var in_batches = Solver.new(pennies(3.0).game())
  var at_once = copy in_batches
  for batch in batches { in_batches.run(batch) }
  at_once.run(batches.sum(batch => Int(batch)))
  expect in_batches == at_once
}

test "in any game, batches give exactly the result of one run" (seed: u32, batches: [u8; 3]) {
  game = random_game(seed).game()
  var solver = Solver.new(game)
  for batch in batches { solver.run(batch) }
  expect solver.report() == solve(game, batches.sum(batch => Int(batch)))
}

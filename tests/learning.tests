// The solver follows CFR+, and its gap shrinks.

import hidden_strategies { Player, Solver, solve }
import ./helpers/games { pennies }
import ./helpers/plain { train }
import ./helpers/random_games { random_game }
import ./helpers/trees { Tree }

test "the averages are those of CFR+ on the game's tree" (seed: u32, iterations: u8) {
  tree = random_game(seed)
  expected = train(tree, iterations % 16)
  var solver = Solver.new(tree.game())
  solver.run(iterations % 16)

  for player in Player.all {
    average = solver.average(player)
    for view, row in expected[Int(player)] {
      for action, share in row {
        expect average.probability(view, action) is some(found) and found.is_near(share, 1e-9)
      }
    }
  }
}

// Most games get there in under a thousand iterations, and the slowest that was seen takes several.
fn converges(tree: Tree) -> Bool {
  var solver = Solver.new(tree.game())
  while solver.iterations < 50_000 {
    solver.run(1000)
    if solver.report().gap.is_near(0.0, 0.002) { return true }
  }

  false
}

test "the gap falls under 0.1% of the range of payoffs" (seed: u32) {
  expect converges(random_game(seed))
}

// These were the slowest of the first 20,000 games.
expect converges(random_game(each(497, 5903, 10266)))

fn scaled(tree: Tree, factor: F64) -> Tree {
  match tree {
    :pay(payoff) => :pay(payoff * factor)
    :draw(branches) => :draw(branches.map(((weight, next)) => (weight, scaled(next, factor))))
    :ask(player, view, branches) =>
      :ask(player, view, branches.map(((name, next)) => (name, scaled(next, factor))))
  }
}

test "the largest payoffs, and tiny ones, are solved as well as any" {
  factor = each(1e270, 1e-300)
  report = solve(scaled(pennies(0.5), factor).game(), 5000)
  expect (report.value / factor).is_near(1.0 / 7.0, 1e-5)
    and (report.gap / factor).is_near(0.0, 1e-3)
}

import ../tests/helpers/games { pennies }
import ../tests/helpers/trees { Tree }

fn heads(solver: Solver, player: Player) -> F64 {
  view = if player is :first { "hide" } else { "guess" }
  solver.average(player).probability(view, "heads") else panic("pennies has both views")
}

test "before any iteration, every action is as likely as the others" {
  solver = Solver.new(pennies(3.0).game())
  expect solver.iterations == 0 and heads(solver, :first) == 0.5 and heads(solver, :second) == 0.5
}

// Against an even guess, hiding heads is worth -1 and tails 0, so the hider turns to tails. The
// guesser follows, and the hider's regrets become 2 for heads and 0.5 for tails. The average is
// (1 * 0 + 2 * 0.8) / 3.
test "the first two iterations match a calculation by hand" {
  var solver = Solver.new(pennies(3.0).game())
  solver.run(1)
  expect heads(solver, :first) == 0.0 and heads(solver, :second) == 0.5
  solver.run(1)
  expect heads(solver, :first).is_near(1.6 / 3.0, 1e-15)
  expect heads(solver, :second).is_near(0.5 / 3.0, 1e-15)
}

test "the averages approach the known balance, whatever the stakes" {
  stake = each(0.5, 1.0, 3.0)
  var solver = Solver.new(pennies(stake).game())
  solver.run(2000)
  expect heads(solver, each(Player.all)).is_near(2.0 / (stake + 3.0), 1e-3)
}

test "a situation that the player always avoids gets even probabilities" {
  later = Tree.ask(:first, "later", [("bad", :pay(-1.0)), ("worse", :pay(-2.0))])
  var solver = Solver.new(Tree.ask(:first, "start", [("stop", :pay(0.0)), ("on", later)]).game())
  solver.run(10)
  expect solver.average(:first).probability("start", "on") == 0.0
  expect solver.average(:first).probability("later", "worse") == 0.5
}

test "a report has each best response, and the gap between them" {
  report = Solver.new(pennies(3.0).game()).report()
  expect report.value == -0.5
  expect report.against_first.value == 1.0 and report.against_second.value == 0.0
  expect report.against_first.strategy.probability("guess", "heads") == 1.0
  expect report.against_second.strategy.probability("hide", "tails") == 1.0
  expect report.gap == 1.0
}

test "a game with no decisions is balanced from the start" {
  var solver = Solver.new(Tree.draw([(1.0, :pay(4.0)), (3.0, :pay(-8.0))]).game())
  solver.run(each(0, 3))
  report = solver.report()
  expect report.value == -5.0 and report.gap == 0.0 and report.first.views().is_empty()
}

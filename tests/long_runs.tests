// Most tests stop after a few iterations. These go on for as long as a patient caller does.

import hidden_strategies { Solver, solve }
import ./helpers/games { pennies }
import ./helpers/plain { most_winnings, train, winnings }
import ./helpers/trees { Tree }

// The gap after each number of iterations, from a separate CFR+ in Python.
const gaps = [
  (100, 3.259510e-2),
  (1000, 1.734445e-3),
  (10_000, 3.691286e-4),
  (100_000, 4.296876e-5),
  (1_000_000, 7.577751e-6),
]

test "a report stays true, and its gap keeps shrinking, over a million iterations" {
  tree = pennies(3.0)
  var solver = Solver.new(tree.game())
  for (total, expected) in gaps {
    solver.run(total - solver.iterations)
    report = solver.report()
    first = report.first.mixes()
    second = report.second.mixes()
    gap = most_winnings(tree, :second, first) + most_winnings(tree, :first, second)
    expect report.value.is_near(winnings(tree, :first, first, second), 1e-14)
    expect report.gap.is_near(gap, 1e-14)
    expect (gap / expected).is_near(1.0, 1e-6)
  }
}

test "after a long run, the averages are still those of CFR+ on the game's tree" {
  tree = pennies(3.0)
  report = solve(tree.game(), 30_000)
  expected = train(tree, 30_000)
  expect report.first.probability("hide", "heads") is some(share)
    and share.is_near(expected[0]["hide"]["heads"], 1e-9)
  expect report.second.probability("guess", "heads") is some(share)
    and share.is_near(expected[1]["guess"]["heads"], 1e-9)
}

// The solver soon drops the action, but may then stall on the small stakes, which span 4.
test "with a huge penalty, the gap is that of CFR+, and shrinks as a share of the penalty" {
  penalty = each(1e6, 1e9, 1e18)
  :ask(player, view, branches) = pennies(3.0) else panic("pennies starts with a decision")
  tree = Tree.ask(player, view, branches + [("cheat", Tree.pay(-penalty))])
  expect (solve(tree.game(), 0).gap / penalty).is_near(1.0 / 3.0, 1e-5)

  [first, second] = train(tree, 100_000)
  expected = most_winnings(tree, :second, first) + most_winnings(tree, :first, second)
  gap = solve(tree.game(), 100_000).gap
  expect gap.is_near(expected, 1e-9) and gap <= 4.0
}

// Leduc hold'em is a standard benchmark, so these numbers come from outside this project.

import hidden_strategies { solve }
import ./helpers/leduc { leduc_game }

test "Leduc has 288 situations, and playing it at random has a gap of 4.7472" {
  report = solve(leduc_game(), 0)
  expect report.first.views().size + report.second.views().size == 288
  expect report.gap.is_near(4.747222222, 1e-9)
}

test "Leduc is worth -0.0856 to the first player" {
  report = solve(leduc_game(), 2000)
  expect report.value.is_near(-0.085606, 1e-5) and report.gap.is_near(0.0, 5e-4)
}

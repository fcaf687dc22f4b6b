// Every play counts in a report and in a matchup, however large the game is.

import hidden_strategies { Action, Decision, Game, Matchup, Turn, solve }
import ./helpers/games { passing }

const size = 520

type Grid = start | row(Int) | cell(Int)

// The first player picks a row, and the second, who doesn't see it, a column. Only the last row
// pays, so the plays that matter are the last 520 of 270,400.
fn grid(state: Grid) -> Turn<Grid> {
  match state {
    :start => :decision(Decision {
      player: :first,
      view: "rows",
      actions: List.filled_by(size, row => Action { name: "row {row + 1}", next: :row(row) }),
    })
    :row(row) => :decision(Decision {
      player: :second,
      view: "columns",
      actions: List.filled_by(size, column => Action {
        name: "column {column + 1}",
        next: :cell(row),
      }),
    })
    :cell(row) => :payoff(if row == size - 1 { 1.0 } else { 0.0 })
  }
}

test "the last plays of a large game count in its value and its gap, and are learned from" {
  game = Game.new(Grid.start, grid)
  report = solve(game, 0)
  expect report.value.is_near(1.0 / 520.0, 1e-12)
  expect report.against_second.strategy.probability("rows", "row 520") == 1.0
  expect report.against_second.value.is_near(1.0, 1e-12)
  expect report.gap.is_near(519.0 / 520.0, 1e-12)
  expect solve(game, 1).first.probability("rows", "row 520") == 1.0
}

test "the last plays of a large game count in a matchup" {
  report = solve(Game.new(Grid.start, grid), 0)
  matchup = Matchup.new(report.first, report.second)
  rows = matchup.ranking(:first)[0]
  expect rows.worths["row 520"].is_near(1.0, 1e-12) and rows.leak.is_near(519.0 / 520.0, 1e-12)

  columns = matchup.ranking(:second)[0]
  expect columns.frequency.is_near(1.0, 1e-12)
  expect columns.worths.all((_, worth) => worth.is_near(-1.0 / 520.0, 1e-12))
}

test "a matchup appraises every view of a long play" {
  report = solve(Game.new(200_000, passing, max_depth: 200_000), 0)
  matchup = Matchup.new(report.first, report.second)
  ranking = matchup.ranking(:first)
  expect ranking.size == 200_000 and ranking.map(found => found.view) == report.first.views()
  for found in ranking {
    expect found.frequency == 1.0 and found.leak == 0.0 and matchup.at(:first, found.view) == found
    expect found.worths["pass"] == 1.0 and found.best_worths["pass"] == 1.0
  }
}

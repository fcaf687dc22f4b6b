// Computes near-balanced strategies for small two-player zero-sum games with secrets, by
// counterfactual regret minimization, and measures how much a perfect opponent could exploit them.

pub module

import ./src/appraisal
import ./src/die
import ./src/game
import ./src/matchup
import ./src/refusal
import ./src/rules
import ./src/side
import ./src/solver
import ./src/strategy

// Describing a game
pub type Player = rules.Player
pub type Turn<State: Owned> = rules.Turn<State>
pub type Outcome<State: Owned> = rules.Outcome<State>
pub type Decision<State: Owned> = rules.Decision<State>
pub type Action<State: Owned> = rules.Action<State>
pub type Game = game.Game

// Solving it
pub type Solver = solver.Solver
pub type Report = solver.Report
pub type Strategy = strategy.Strategy
pub type BestResponse = strategy.BestResponse

// Matching two strategies
pub type Matchup = matchup.Matchup
pub type Appraisal = appraisal.Appraisal

// Failures
pub type Refusal = refusal.Refusal
pub type Problem = refusal.Problem
pub type Step = refusal.Step
pub type BadDecision = refusal.BadDecision
pub type Conflict = side.Conflict
pub type BadWeights = strategy.BadWeights
pub type BadDie = die.BadDie
pub type Mismatch = matchup.Mismatch

// Solves a game in one run. To watch the gap and go on for longer, use a Solver.
pub fn solve(game: Game, iterations: Size) -> Report {
  claim identical(result, Solver.new(game).after(iterations).report())
  claim result.first.is_for(game) and result.second.is_for(game)

  var solver = Solver.new(game)
  solver.run(iterations)
  solver.report()
}

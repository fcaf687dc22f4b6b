// Short ways to build strategies and matchups, and to read them.

import hidden_strategies { Appraisal, Game, Matchup, Player, Report, Strategy }
import json
import ./games { picking }
import ./plain { Table }

pub fn even(game: Game, player: Player) -> Strategy { Strategy.new(game, player, (_, _) => 1.0) }

// Plays the game `picking` with these weights.
pub fn picker(weights: [F64]) -> Strategy {
  Strategy.new(picking(weights.size), :first, (_, action) => {
    weights[action.to_int() else panic("an action is named by its place")]
  })
}

pub fn average_of(report: Report, player: Player) -> Strategy {
  if player is :first { report.first } else { report.second }
}

// Saves the strategy and builds it again, as README.md does.
pub fn reloaded(game: Game, strategy: Strategy) -> Strategy {
  saved = json.decode<Table>(json.encode(strategy.mixes()))
  Strategy.new(game, strategy.player, (view, action) => saved[view][action])
}

pub fn shares(strategy: Strategy, view: Str) -> List<F64> { strategy.mixes()[view].values() }

// Returns how many of the die's faces each of one view's weights gets.
pub fn faces_of(weights: [F64], faces: Int) -> List<Int> {
  shares(picker(weights).rounded(faces), "pick").map(share => {
    (share * F64(faces)).round().to_int() else panic("a probability is finite")
  })
}

pub fn even_matchup(game: Game) -> Matchup { Matchup.new(even(game, :first), even(game, :second)) }

pub fn appraisal(matchup: Matchup, player: Player, view: Str) -> Appraisal {
  matchup.at(player, view) else panic("the player has this view")
}

// The Map has just these actions, in this order.
pub fn are_near(worths: Map<Text, F64>, expected: [(Str, F64)]) -> Bool {
  worths.keys() == expected.map(pair => Text(pair.0))
    and expected.all(((action, worth)) => worths[action].is_near(worth, 1e-12))
}

pub fn costs(found: Appraisal, frequency: F64, loss: F64, leak: F64) -> Bool {
  found.frequency.is_near(frequency, 1e-12)
    and found.loss is some(actual)
    and actual.is_near(loss, 1e-12)
    and found.leak.is_near(leak, 1e-12)
}

// Two strategies against each other, and how each does at every view.

import ./appraisal { Appraisal }
import ./game { Game }
import ./rules { Player }
import ./strategy { Strategy }

pub type Matchup {
  game: Game,
  // What the first player wins in an average play.
  pub readonly value: F64,
  // For each player, in the order of their views.
  appraisals: [List<Appraisal>; 2],
}

// Why two strategies can't meet.
pub type Mismatch = same_player(Player) | different_games

Mismatch is Shown {
  fn text(self) -> Text {
    match self {
      :same_player(player) => "both strategies are the {player.name} player's"
      :different_games => "the strategies are from different games"
    }
  }
}

// Takes a strategy for each player, in either order.
pub fn Matchup.new(one: Strategy, other: Strategy) -> Matchup fails Mismatch {
  if one.player == other.player { fail :same_player(one.player) }
  if not one.game.is_same_as(other.game) { fail :different_games }

  if one.player is :first { between(one, other) } else { between(other, one) }
}

fn between(first: Strategy, second: Strategy) -> Matchup {
  appraisals = [first.appraise_against(second), second.appraise_against(first)]
  Matchup { game: first.game, value: first.value_against(second), appraisals }
}

// Returns none if the player never has this view.
pub fn Matchup.at(self, player: Player, view: Str) -> read Appraisal? {
  from self

  @appraisals[Int(player)][try @game.side(player).situations.position(view)]
}

// Returns all of the player's views, with the largest leak first. Those with equal leaks stay in
// the order of `views`.
pub fn Matchup.ranking(self, player: Player) -> List<Appraisal> {
  @appraisals[Int(player)].sorted_by(appraisal => -appraisal.leak)
}

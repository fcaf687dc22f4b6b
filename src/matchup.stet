// Two strategies against each other, and how each does at every view.

import ./appraisal { Appraisal, appraise_views, cover_every_view }
import ./game { Game }
import ./rules { Player }
import ./strategy { Strategy }

pub type Matchup {
  game: Game,
  // What the first player wins in an average play.
  pub readonly value: F64,
  // For each player, in the order of their views.
  appraisals: [List<Appraisal>; 2],
}
  claim every player: Player {
    cover_every_view(@appraisals[Int(player)], @game.side(player))
  }

// Why two strategies can't meet.
pub type Mismatch = same_player(Player) | different_games

Mismatch is Shown {
  fn text(self) -> Text {
    match self {
      :same_player(player) => "both strategies are the {player.name} player's"
      :different_games => "the strategies are from different games"
    }
  }
}

// Takes a strategy for each player, in either order.
pub fn Matchup.new(one: Strategy, other: Strategy) -> Matchup fails Mismatch {
  claim if one.player == other.player {
    fails :same_player(player) and player == one.player
  } else if one.game.has_same_tables(other.game) {
    succeeds
  } else {
    fails :different_games
  }

  claim if succeeds {
    if one.player is :first { result.is_of(one, other) } else { result.is_of(other, one) }
  }

  if one.player == other.player { fail :same_player(one.player) }
  if not one.game.is_same_as(other.game) { fail :different_games }

  first = if one.player is :first { one } else { other }
  second = if one.player is :first { other } else { one }
  appraisals = [appraise_views(first, second), appraise_views(second, first)]
  Matchup { game: first.game, value: first.value_against(second), appraisals }
}

// Every number is worked out from these two strategies.
pub spec fn Matchup.is_of(self, first: Strategy, second: Strategy) -> Bool {
  first.player is :first
    and second.player is :second
    and first.is_for(@game)
    and identical(@value, first.value_against(second))
    and identical(@appraisals[0], appraise_views(first, second))
    and identical(@appraisals[1], appraise_views(second, first))
}

// Returns none if the player never has this view.
pub fn Matchup.at(self, player: Player, view: Str) -> read Appraisal? {
  from self
  claim (result is not none) == @game.side(player).situations.has(view)
  claim if result is some(found) and @game.side(player).situations.get(view) is some(situation) {
    found.fits(view, situation) and any own in @appraisals[Int(player)] { identical(own, found) }
  }

  @appraisals[Int(player)][try @game.side(player).situations.position(view)]
}

// Returns all of the player's views, with the largest leak first. Those with equal leaks stay in
// the order of `views`.
pub fn Matchup.ranking(self, player: Player) -> List<Appraisal> {
  spec all = @appraisals[Int(player)]
  claim is_permutation(result, all)
  claim if every appraisal in all { not appraisal.leak.is_nan() } {
    (every j in 0..result.size {
      every i in 0..j { result[i].leak >= result[j].leak }
    }) and keeps_ties(result, all, (a, b) => a.leak > b.leak)
  }

  @appraisals[Int(player)].sorted_by(appraisal => -appraisal.leak)
}

// A view that's too rare for F64 has no worths, and never wrong ones.

import hidden_strategies { Appraisal, Game, Matchup, Player, Strategy }
import random
import ./helpers/plain { spots }
import ./helpers/random_games { random_game }
import ./helpers/strategies { appraisal, even, even_matchup }
import ./helpers/trees { Tree, rarely }

fn prize() -> Tree {
  :ask(:first, "prize", [("small", :pay(1.3)), ("large", :pay(1.7))])
}

// At each of these views, nine of the player's actions end the game, and the tenth goes on.
fn after_views(player: Player, views: Int) -> Game {
  var tree = prize()
  for at in 0..views {
    var actions = List.filled_by(9, action => ("{action}", Tree.pay(0.0)))
    actions.push(("on", tree))
    tree = :ask(player, "{at}", actions)
  }

  tree.game()
}

fn at_prize(game: Game) -> Appraisal { appraisal(even_matchup(game), :first, "prize") }

fn is_right(found: Appraisal) -> Bool {
  found.worths["small"].is_near(1.3, 1e-12)
    and found.worths["large"].is_near(1.7, 1e-12)
    and found.loss is some(loss)
    and loss.is_near(0.2, 1e-12)
}

fn missing(view: Str) -> Appraisal {
  Appraisal { view, frequency: 0.0, worths: Map(), best_worths: Map(), loss: none, leak: 0.0 }
}

expect is_right(at_prize(rarely(each(1e-299, 1e-300), prize()).game()))

test "a view that chance leads to less than 1e-300 of the time is ranked, with no worths" {
  game = rarely(each(9.99e-301, 1e-301, 1e-323, 5e-324), prize()).game()
  expect at_prize(game) == missing("prize")
    and even_matchup(game).ranking(:first) == [missing("prize")]
}

test "such a view's payoffs still count in values and best responses" {
  game = rarely(1e-301, prize()).game()
  expect (even_matchup(game).value / 1.5e-301).is_near(1.0, 1e-12)
  expect even(game, :second).best_response().strategy.probability("prize", "large") == 1.0
}

test "the opponent's play counts toward the limit, and the player's own doesn't" {
  expect is_right(at_prize(after_views(:second, 299)))
  expect at_prize(after_views(:second, 323)) == missing("prize")
  expect is_right(at_prize(after_views(:first, 323)))
}

test "however rare a view is, its numbers are right, or it's under the limit and has none" (
  seed: u32,
  player: Player,
) {
  // Chance and the opponent share a rarity from 1e-295 to 1e-325, and the player adds their own.
  var rng = random.new(seed)
  digits = 295.0 + rng.float() * (if rng.chance(0.5) { 6.0 } else { 30.0 })
  chance_digits = digits * (0.1 + 0.8 * rng.float())
  odds = 0.1.pow(chance_digits)
  slips = 0.1.pow(digits - chance_digits)
  strays = [1.0, 1e-200, 0.0][rng.below(3)]

  tree = random_game(seed)
  door = Tree.ask(player, "door", [("out", :pay(0.0)), ("in", tree)])
  gate = Tree.ask(player.opponent(), "gate", [("out", :pay(0.0)), ("in", door)])
  game = Tree.draw([(1.0, :pay(0.0)), (odds, gate)]).game()
  rare = Matchup.new(
    Strategy.new(game, player, (_, action) => if action == "in" { strays } else { 1.0 }),
    Strategy.new(game, player.opponent(), (_, action) => if action == "in" { slips } else { 1.0 }),
  )

  all = spots(
    tree,
    player,
    even(tree.game(), player).mixes(),
    even(tree.game(), player.opponent()).mixes(),
  )
  for common in even_matchup(tree.game()).ranking(player) {
    found = appraisal(rare, player, common.view)
    if found.loss is some(loss) {
      expect common.worths.all((action, worth) => found.worths[action].is_near(worth, 1e-12))
      expect common.best_worths.all(
        (action, best) => found.best_worths[action].is_near(best, 1e-12)
      )
      expect common.loss is some(usual) and loss.is_near(usual, 1e-12)
    }

    luck = all.filter(spot => spot.view == common.view).sum(spot => spot.luck)
    expect (found == missing(common.view)) == (luck * odds * slips < 1e-300)
  }
}

// A branch counts however unlikely it is, since its payoff may be just as large. A rare view has
// accurate worths, or none if it's too rare for F64, and never wrong ones.

import hidden_strategies { Appraisal, Game, Matchup, Player, Refusal, Step, Strategy, solve }
import random
import ./helpers/plain { spots }
import ./helpers/random_games { random_game }
import ./helpers/strategies { appraisal, are_near, costs, even, even_matchup }
import ./helpers/trees { Tree, coin, rarely }

// The tree comes after this many events, none of which is rare by itself.
fn after_coins(coins: Int, tree: Tree) -> Tree {
  var outer = copy tree
  for _ in 0..coins { outer = coin(:pay(0.0), outer) }
  outer
}

fn tiny() -> F64 { each(1e-14, 1e-40, 1e-269) }

test "a rare outcome's large payoff counts in full" {
  weight = tiny()
  expect solve(rarely(weight, :pay(3.0 / weight)).game(), 0).value.is_near(3.0, 1e-12)
}

test "an outcome of 1e-200 counts, but two in a row round to 0 and pay nothing" {
  once = rarely(1e-200, :pay(1e270))
  expect (solve(once.game(), 0).value / 1e70).is_near(1.0, 1e-12)
  expect solve(rarely(1e-200, once).game(), 0).value == 0.0
}

test "a large payoff after many ordinary events counts in full" {
  coins = each(50, 200)
  expect solve(after_coins(coins, :pay(3.0 * 2.0.powi(coins))).game(), 0).value == 3.0
}

test "a rare decision is exploited, and then learned" {
  weight = tiny()
  choice = Tree.ask(:second, "rare", [("pay", :pay(2.0 / weight)), ("keep", :pay(0.0))])
  game = rarely(weight, choice).game()
  expect solve(game, 0).against_second.value.is_near(1.0, 1e-12)

  // Only the first iteration pays, half of the time, and it counts once in 55.
  report = solve(game, 10)
  expect report.second.probability("rare", "pay") is some(share)
    and share.is_near(0.5 / 55.0, 1e-12)
  expect report.gap.is_near(1.0 / 55.0, 1e-12)
}

test "a best response waits for a rare mistake that's worth it" {
  weight = tiny()
  risk = Tree.ask(:second, "risk", [("safe", :pay(0.0)), ("slip", :pay(3.0 / weight))])
  game = Tree.ask(:first, "start", [("stop", :pay(1.0)), ("wait", risk)]).game()
  strategy = Strategy.new(game, :second, (_, action) => if action == "slip" { weight } else { 1.0 })
  response = strategy.best_response()
  expect response.strategy.probability("start", "wait") == 1.0
  expect response.value.is_near(3.0, 1e-12)
}

test "a refusal is due even where the chance of getting there rounds to 0" {
  fault = each(Tree.pay(1e271), :draw([]), :ask(:first, "x", [("other", :pay(0.0))]))
  (tree, steps) = each(
    (rarely(tiny(), fault), 1),
    (after_coins(60, fault), 60),
    (rarely(1e-200, rarely(1e-200, fault)), 2),
    (Tree.draw([(1e300, :pay(0.0)), (5e-324, fault)]), 1),
  )
  usual = Tree.ask(:first, "x", [("usual", :pay(0.0))])
  expect coin(usual, tree).game() fails Refusal { path, .. }
    and path == List.filled(steps + 1, Step.outcome(1))
}

test "a rare view's worths are as accurate as a common one's" {
  weight = each(1e-200, 1e-299)
  rare = Tree.ask(:second, "rare", [("good", :pay(-3.0)), ("bad", :pay(5.0))])
  game = Tree.draw([(1.0, :pay(1_000_000.0)), (weight, rare)]).game()
  found = appraisal(even_matchup(game), :second, "rare")
  expect are_near(found.worths, [("good", 3.0), ("bad", -5.0)]) and costs(found, 0.0, 4.0, 0.0)
  expect (found.frequency / weight).is_near(1.0, 1e-12)
  expect (found.leak / (4.0 * weight)).is_near(1.0, 1e-12)
}

fn prize() -> Tree {
  :ask(:first, "prize", [("small", :pay(1.3)), ("large", :pay(1.7))])
}

// At each of these views, nine of the player's actions end the game, and the tenth goes on.
fn after_views(player: Player, views: Int) -> Game {
  var tree = prize()
  for at in 0..views {
    var actions = List.filled_by(9, action => ("{action}", Tree.pay(0.0)))
    actions.push(("on", tree))
    tree = :ask(player, "{at}", actions)
  }

  tree.game()
}

fn at_prize(game: Game) -> Appraisal { appraisal(even_matchup(game), :first, "prize") }

fn is_right(found: Appraisal) -> Bool {
  found.worths["small"].is_near(1.3, 1e-12)
    and found.worths["large"].is_near(1.7, 1e-12)
    and found.loss is some(loss)
    and loss.is_near(0.2, 1e-12)
}

fn missing(view: Str) -> Appraisal {
  Appraisal { view, frequency: 0.0, worths: Map(), best_worths: Map(), loss: none, leak: 0.0 }
}

expect is_right(at_prize(rarely(each(1e-299, 1e-300), prize()).game()))

test "a view that chance leads to less than 1e-300 of the time is ranked, with no worths" {
  game = rarely(each(9.99e-301, 1e-301, 1e-323, 5e-324), prize()).game()
  expect at_prize(game) == missing("prize")
    and even_matchup(game).ranking(:first) == [missing("prize")]
}

test "such a view's payoffs still count in values and best responses" {
  game = rarely(1e-301, prize()).game()
  expect (even_matchup(game).value / 1.5e-301).is_near(1.0, 1e-12)
  expect even(game, :second).best_response().strategy.probability("prize", "large") == 1.0
}

test "the opponent's play counts toward the limit, and the player's own doesn't" {
  expect is_right(at_prize(after_views(:second, 299)))
  expect at_prize(after_views(:second, 323)) == missing("prize")
  expect is_right(at_prize(after_views(:first, 323)))
}

// Chance leads to a gate with the weight `odds`, and there the opponent goes in to the tree with
// the weight `slips`. The ways out pay minus and plus the stake. The player goes in at any door of
// their own with the weight `strays`, and all other play is even.
fn behind_gate(
  tree: Tree,
  player: Player,
  odds: F64,
  slips: F64,
  stake: F64 = 0.0,
  strays: F64 = 1.0,
) -> Matchup {
  gate = Tree.ask(player.opponent(), "gate", [("out", :pay(stake)), ("in", tree)])
  game = Tree.draw([(1.0, :pay(-stake)), (odds, gate)]).game()
  Matchup.new(
    Strategy.new(game, player, (_, action) => if action == "in" { strays } else { 1.0 }),
    Strategy.new(game, player.opponent(), (_, action) => if action == "in" { slips } else { 1.0 }),
  )
}

fn has_worths_of(found: Appraisal, common: Appraisal) -> Bool {
  common.worths.all((action, worth) => found.worths[action].is_near(worth, 1e-12))
    and common.best_worths.all((action, best) => found.best_worths[action].is_near(best, 1e-12))
}

test "a whole game keeps its worths when chance or the opponent seldom leads to it" (
  seed: u32,
  player: Player,
) {
  tree = random_game(seed)
  (odds, slips) = each((1e-280, 1.0), (1.0, 1e-280), (1e-140, 1e-140))
  rare = behind_gate(tree, player, odds, slips, stake: 1e6)
  report = solve(tree.game(), 0)
  for common in Matchup.new(report.first, report.second).ranking(player) {
    expect has_worths_of(appraisal(rare, player, common.view), common)
  }
}

test "however rare a view is, its numbers are right, or it's under the limit and has none" (
  seed: u32,
  player: Player,
) {
  // Chance and the opponent share a rarity from 1e-295 to 1e-325, and the player adds their own.
  var rng = random.new(seed)
  digits = 295.0 + rng.float() * (if rng.chance(0.5) { 6.0 } else { 30.0 })
  chance_digits = digits * (0.1 + 0.8 * rng.float())
  odds = 0.1.pow(chance_digits)
  slips = 0.1.pow(digits - chance_digits)
  strays = [1.0, 1e-200, 0.0][rng.below(3)]

  tree = random_game(seed)
  door = Tree.ask(player, "door", [("out", :pay(0.0)), ("in", tree)])
  rare = behind_gate(door, player, odds, slips, strays: strays)

  game = tree.game()
  all = spots(tree, player, even(game, player).mixes(), even(game, player.opponent()).mixes())
  for common in even_matchup(game).ranking(player) {
    found = appraisal(rare, player, common.view)
    if found.loss is some(loss) {
      expect has_worths_of(found, common)
      expect common.loss is some(usual) and loss.is_near(usual, 1e-12)
    }

    luck = all.filter(spot => spot.view == common.view).sum(spot => spot.luck)
    expect (found == missing(common.view)) == (luck * odds * slips < 1e-300)
  }
}

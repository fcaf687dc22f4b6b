// Leduc hold'em is a standard benchmark, so its numbers come from outside this project. The deck
// has two cards of each of three ranks. Each player gets one, and a shared card comes between the
// two rounds of betting. A pair wins, or else the higher card.

import hidden_strategies { Action, Decision, Game, Matchup, Outcome, Player, Solver, Turn, solve }
import ./helpers/strategies { reloaded }

data Hand {
  // The first player's, the second player's and the shared one, as far as they've been dealt.
  cards: List<Int> = [],
  paid: [Int; 2] = [1, 1],
  history: Text = "",
  rounds_done: Int = 0,
  turns: Int = 0,
  raises: Int = 0,
  folded: Player? = none,
}

fn rules(hand: Hand) -> Turn<Hand> {
  if hand.folded is some(loser) {
    return :payoff(F64(if loser is :first { -hand.paid[0] } else { hand.paid[1] }))
  }

  if hand.rounds_done == 2 { return :payoff(F64(showdown(hand.cards) * hand.paid[0])) }
  if hand.cards.size < 2 + hand.rounds_done {
    return :chance(List.filled_by(3, rank => deal(hand, rank)))
  }

  player = Player.all[hand.turns % 2]
  var names: List<Text> = ["call"]
  if hand.raises > 0 { names.push("fold") }
  if hand.raises < 2 { names.push("raise") }

  actions = names.map(name => Action { name, next: after(hand, player, name) })
  view = "{hand.cards[Int(player)]} {hand.cards.get(2) else -1}{hand.history}"
  :decision(Decision { player, view, actions })
}

fn deal(hand: Hand, rank: Int) -> Outcome<Hand> {
  left = 2 - hand.cards.count(card => card == rank)
  Outcome { next: Hand { ..hand, cards: hand.cards + [rank] }, weight: F64(left) }
}

fn after(hand: Hand, player: Player, action: Str) -> Hand {
  var next = Hand { ..hand, history: "{hand.history} {action}", turns: hand.turns + 1 }
  if action == "fold" { return Hand { ..next, folded: player } }

  next.paid[Int(player)] = hand.paid[Int(player.opponent())]
  if action == "raise" {
    next.paid[Int(player)] += if hand.rounds_done == 0 { 2 } else { 4 }
    next.raises += 1
  } else if hand.turns > 0 {
    next = Hand { ..next, rounds_done: hand.rounds_done + 1, turns: 0, raises: 0 }
  }

  next
}

fn showdown(cards: [Int]) -> Int {
  if cards[0] == cards[2] {
    1
  } else if cards[1] == cards[2] {
    -1
  } else {
    (cards[0] - cards[1]).sign()
  }
}

test "Leduc has 288 situations, and playing it at random has a gap of 4.7472" {
  report = solve(Game.new(Hand {}, rules), 0)
  expect report.first.views().size + report.second.views().size == 288
  expect report.gap.is_near(4.747222222, 1e-9)
}

test "Leduc is worth -0.0856 to the first player" {
  report = solve(Game.new(Hand {}, rules), 2000)
  expect report.value.is_near(-0.085606, 1e-5) and report.gap.is_near(0.0, 5e-4)
}

test "a report's leaks add up to its gap, and a matchup doesn't affect later iterations" {
  game = Game.new(Hand {}, rules)
  var solver = Solver.new(game)
  solver.run(1000)
  report = solver.report()
  matchup = Matchup.new(report.first, report.second)
  all = matchup.ranking(:first) + matchup.ranking(:second)
  expect matchup.value == report.value
  expect all.sum(found => found.leak).is_near(report.gap, 1e-12)

  perfect = Matchup.new(report.first, report.against_first.strategy).ranking(:second)
  expect perfect.size == 144 and perfect.all(found => found.leak == 0.0)

  solver.run(1000)
  expect solver.report() == solve(game, 2000)
}

test "rounding leaves a best response as it is" {
  report = solve(Game.new(Hand {}, rules), 100)
  for response in [report.against_first.strategy, report.against_second.strategy] {
    for faces in [1, 7, 1_000_000] { expect response.rounded(faces).mixes() == response.mixes() }
  }
}

test "every roll has one action at every view of a rounded average" {
  report = solve(Game.new(Hand {}, rules), 1000)
  for faces in [1, 2, 6, 10, 20, 100, 1_000_000] {
    for average in [report.first, report.second] {
      expect average.rounded(faces).mixes().all((_, mix) => mix.values().sum().is_near(1.0, 1e-15))
    }
  }
}

test "saved averages come back exactly, and are measured the same" {
  game = Game.new(Hand {}, rules)
  report = solve(game, 1000)
  first = reloaded(game, report.first)
  second = reloaded(game, report.second)
  expect first.mixes() == report.first.mixes() and second.mixes() == report.second.mixes()
  expect first.best_response().value == report.against_first.value
  expect second.best_response().value == report.against_second.value
  expect Matchup.new(first, second).value == report.value
}

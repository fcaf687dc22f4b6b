// Leduc hold'em. The deck has two cards of each of three ranks. Each player gets one, and a shared
// card comes between the two rounds of betting. A pair wins, or else the higher card.

import hidden_strategies { Action, Decision, Game, Outcome, Player, Turn }

data Hand {
  // The first player's, the second player's and the shared one, as far as they've been dealt.
  cards: List<Int> = [],
  paid: [Int; 2] = [1, 1],
  history: Text = "",
  rounds_done: Int = 0,
  turns: Int = 0,
  raises: Int = 0,
  folded: Player? = none,
}

pub fn leduc_game() -> Game { Game.new(Hand {}, rules) }

fn rules(hand: Hand) -> Turn<Hand> {
  if hand.folded is some(loser) {
    return :payoff(F64(if loser is :first { -hand.paid[0] } else { hand.paid[1] }))
  }

  if hand.rounds_done == 2 { return :payoff(F64(showdown(hand.cards) * hand.paid[0])) }
  if hand.cards.size < 2 + hand.rounds_done {
    return :chance(List.filled_by(3, rank => deal(hand, rank)))
  }

  player = Player.all[hand.turns % 2]
  var names: List<Text> = ["call"]
  if hand.raises > 0 { names.push("fold") }
  if hand.raises < 2 { names.push("raise") }

  actions = names.map(name => Action { name, next: after(hand, player, name) })
  view = "{hand.cards[Int(player)]} {hand.cards.get(2) else -1}{hand.history}"
  :decision(Decision { player, view, actions })
}

fn deal(hand: Hand, rank: Int) -> Outcome<Hand> {
  left = 2 - hand.cards.count(card => card == rank)
  Outcome { next: Hand { ..hand, cards: hand.cards + [rank] }, weight: F64(left) }
}

fn after(hand: Hand, player: Player, action: Str) -> Hand {
  var next = Hand { ..hand, history: "{hand.history} {action}", turns: hand.turns + 1 }
  if action == "fold" { return Hand { ..next, folded: player } }

  next.paid[Int(player)] = hand.paid[Int(player.opponent())]
  if action == "raise" {
    next.paid[Int(player)] += if hand.rounds_done == 0 { 2 } else { 4 }
    next.raises += 1
  } else if hand.turns > 0 {
    next = Hand { ..next, rounds_done: hand.rounds_done + 1, turns: 0, raises: 0 }
  }

  next
}

fn showdown(cards: [Int]) -> Int {
  if cards[0] == cards[2] {
    1
  } else if cards[1] == cards[2] {
    -1
  } else {
    (cards[0] - cards[1]).sign()
  }
}

// Kuhn poker. Each player pays 1 and gets one of three cards. Either may bet 1 more, which the
// other has to call or fold to. If nobody folds, the higher card wins.

import hidden_strategies { Action, Decision, Game, Outcome, Player, Turn }

table Card | rank: Int {
  jack     | 1
  queen    | 2
  king     | 3
}

// The whole truth about a play so far, secrets included.
data Hand { cards: (Card, Card)? = none, history: Text = "" }

pub fn game() -> Game { Game.new(Hand {}, rules) }

fn rules(hand: Hand) -> Turn<Hand> {
  (first, second) = hand.cards else return :chance(deals())
  showdown = if first.rank > second.rank { 1.0 } else { -1.0 }

  match hand.history {
    "" => ask(hand, :first, first, ["check", "bet"])
    " check" => ask(hand, :second, second, ["check", "bet"])
    " bet" => ask(hand, :second, second, ["fold", "call"])
    " check bet" => ask(hand, :first, first, ["fold", "call"])
    " check check" => :payoff(showdown)
    " bet call" | " check bet call" => :payoff(2.0 * showdown)
    " bet fold" => :payoff(1.0)
    " check bet fold" => :payoff(-1.0)
    else => panic("no action leads to this history")
  }
}

fn deals() -> List<Outcome<Hand>> {
  var outcomes = List<Outcome<Hand>>()
  for first in Card.all {
    for second in Card.all {
      if first != second {
        outcomes.push(Outcome { next: Hand { cards: (first, second) } })
      }
    }
  }

  outcomes
}

// The view has the player's own card and the betting. Leaving out the other card makes it a secret.
fn ask(hand: Hand, player: Player, card: Card, names: [Str]) -> Turn<Hand> {
  actions =
    names.map(name => Action { name, next: Hand { ..hand, history: "{hand.history} {name}" } })
  :decision(Decision { player, view: "{card.name}{hand.history}", actions })
}

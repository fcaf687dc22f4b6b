// A play that never ends has to be refused before its views fill memory.

import hidden_strategies { Action, Decision, Game, Player, Refusal, Step, Turn }

type Bargain = offers(Size) | over(F64)

// The players take turns to accept or counter, and there's no last round.
fn bargain(state: Bargain) -> Turn<Bargain> {
  match state {
    :offers(count) => :decision(Decision {
      player: Player.all[count % 2],
      view: "counter ".repeat(count),
      actions: [
        Action { name: "accept", next: :over(1.0) },
        Action { name: "counter", next: :offers(count + 1) },
      ],
    })
    :over(payoff) => :payoff(payoff)
  }
}

fn accepted_after(counters: Size) -> List<Step> {
  List.filled(counters, Step.action("counter")) + [Step.action("accept")]
}

test "an endless play is refused after 1,000 steps" {
  max_positions: Size? = each(none, 1_000_000)
  expect Game.new(Bargain.offers(0), max_positions: max_positions, rules: state => {
    // This stops a walk that would otherwise go on until memory is full.
    if state is :offers(count) { expect count <= 1000 }
    bargain(state)
  }) fails Refusal { path, .. } and path == accepted_after(1000)
}

# hidden_strategies

A Stet package that computes near-balanced strategies for small two-player games with secrets, and
measures how much a perfect opponent could exploit them. You write the game's rules as a function.
It runs counterfactual regret minimization (CFR+), and returns each player's average strategy, a
best response to each, and the gap between them.

Add it to a project with `stet add PATH/TO/THIS/FOLDER games/hidden_strategies`.

## A first game
The first player is dealt a high or a low card, and bets or folds. The second sees only the bet.

```stet
import games/hidden_strategies { Action, Decision, Game, Outcome, Turn, solve }

type Card = high | low
type State = start | dealt(Card) | raised(Card) | over(F64)

fn rules(state: State) -> Turn<State> {
  match state {
    :start => :chance([Outcome { next: :dealt(:high) }, Outcome { next: :dealt(:low) }])
    :dealt(card) => :decision(Decision {
      player: :first,
      view: card.name,
      actions: [
        Action { name: "bet", next: :raised(card) },
        Action { name: "fold", next: :over(-1.0) },
      ],
    })
    :raised(card) => :decision(Decision {
      player: :second,
      view: "facing a bet",  // The card isn't in the view, so it's a secret.
      actions: [
        Action { name: "call", next: :over(if card is :high { 2.0 } else { -2.0 }) },
        Action { name: "fold", next: :over(1.0) },
      ],
    })
    :over(winnings) => :payoff(winnings)
  }
}

fn main() {
  report = solve(Game.new(State.start, rules), 10_000)
  bluff = report.first.probability("low", "bet") else panic("a low card can be dealt")
  Console.print("bluff {bluff.to_fixed(2)}, value {report.value.to_fixed(2)}")
  Console.print("gap {report.gap.to_fixed(3)}")
}
```

It prints `bluff 0.33, value 0.33` and `gap 0.000`. demo/ solves Kuhn poker in batches and prints how
to play it: build it with `stet build demo/main.stet -o tmp/demo`, and run `tmp/demo`.

## Describing a game
The rules take a state of any type that you like, and return one of these.

| Turn | Meaning |
|-|-|
| `:payoff(x)` | The game ends, and the second player pays the first `x`, which may be negative. |
| `:chance(outcomes)` | One outcome happens, in proportion to its `weight`, which is 1 by default. |
| `:decision(…)` | A `player` who sees `view` picks one of the `actions`. |

A player's positions look alike when their views are equal. So a view has to hold all that the player
knows, including what they saw and did before, and none of the secrets. For moves that are made at
the same time, let one player go first and leave that action out of the other's view.

`Game.new` fails with a `Refusal`, which has the problem and the path to it, if:
- look-alike situations offer different actions (their order doesn't matter);
- they follow different moves of the same player, who must then have forgotten something;
- a decision has no actions, or two with one name;
- a chance event has a weight that's negative or not finite, or none above 0;
- a payoff isn't a number within ±1e270.

Every play has to end. If your rules might go on forever, pass `max_positions`, or `Game.new` runs
until memory is full.

## Solving it
| Call | What it does |
|-|-|
| `solve(game, n)` | Runs `n` iterations, and returns a `Report`. |
| `Solver.new(game)`, `run(n)`, `report()` | The same in batches, so that you can stop once the gap is small enough. |
| `solver.average(player)` | Returns just one player's average strategy. |
| `strategy.views()`, `mix(view)`, `probability(view, action)` | Read a strategy. A view that the player never has gives none. |
| `strategy.mixes()` | Returns the whole strategy as a Map, to print, save or compare. |
| `strategy.best_response()` | Returns a perfect opponent's `strategy`, and the `value` that it wins. |
| `Strategy.new(game, player, (view, action) => weight)` | Builds a strategy of your own, to measure it. |

A `Report` has the average strategies (`first`, `second`), what the first player wins when they meet
(`value`), and the best responses (`against_first`, `against_second`). Its `gap` is the sum of what
those two responses win, which is 0 at an exact balance. Neither strategy can be made to do worse
than a balanced one by more than the gap. Some papers call half of it the exploitability.

Liar's dice with one die each has about 295,000 positions and 24,576 situations. It takes about 0.1 s
to build and 1.3 ms for an iteration, and 300 iterations bring its gap to 0.002.

## What's proved, and what's tested
Proved, for calls that return:
- Any series of batches leaves a solver exactly as one run of the same length does, bit for bit.
- When a decision is recorded under a view that its player has had before, it's refused unless it has
  the same actions and follows the same move. Otherwise it shares the first one's moves, and a
  strategy has one probability for each move. No well-formed decision is refused for another reason.
- A strategy lists just the actions that were recorded for a view, and gives any other a probability
  of 0.
- The step that turns finite weights of 0 or more into probabilities keeps each between 0 and 1.

Only tested:
- That exploring the rules records every decision, chance event and payoff correctly. Random games
  are compared with the definitions of the refusals, and with plain walks of their trees.
- That a view's probabilities add up to 1.
- That best responses, values and gaps are right, by trying every plan in small random games.
- That the averages are those of a textbook CFR+, and that the gap shrinks. Kuhn poker and Leduc
  hold'em reach their known values.

Indexes and counts are checked as the code runs. The arithmetic is in F64, so values carry rounding
errors, and a gap of 0 may come out just below it.

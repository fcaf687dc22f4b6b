# hidden_strategies

This Stet package works out how to play small two-player games with secrets, such as bluffing and
bargaining games, where one side's gain is the other's loss. You write the rules as a function. The
package then runs counterfactual regret minimization (CFR+) to find a near-balanced strategy for each
player, and measures how much a perfect opponent could win from it. It can also show where a strategy
gives winnings away, and round one so that you can play it with a die.

Add it to a project with `stet add PATH/TO/THIS/FOLDER games/hidden_strategies`.

## A first game
The first player is dealt a high or a low card, and bets or folds. The second sees only the bet, and
calls or folds. Save these rules as bluffing.stet, which every program on this page imports.

```stet
import games/hidden_strategies { Action, Decision, Game, Outcome, Turn }

type Card = high | low
type State = start | dealt(Card) | raised(Card) | over(F64)

fn rules(state: State) -> Turn<State> {
  match state {
    :start => :chance([Outcome { next: :dealt(:high) }, Outcome { next: :dealt(:low) }])
    :dealt(card) => :decision(Decision {
      player: :first,
      view: card.name,
      actions: [
        Action { name: "bet", next: :raised(card) },
        Action { name: "fold", next: :over(-1.0) },
      ],
    })
    :raised(card) => :decision(Decision {
      player: :second,
      view: "facing a bet",  // The card isn't in the view, so it's a secret.
      actions: [
        Action { name: "call", next: :over(if card is :high { 2.0 } else { -2.0 }) },
        Action { name: "fold", next: :over(1.0) },
      ],
    })
    :over(winnings) => :payoff(winnings)
  }
}

pub fn game() -> Game { Game.new(State.start, rules) }
```

This program solves the game. Save it beside the rules as main.stet, and run `stet run main.stet`.

```stet
import games/hidden_strategies { solve }
import ./bluffing

fn main() {
  report = solve(bluffing.game(), 10_000)
  bluff = report.first.probability("low", "bet") else panic("a low card can be dealt")
  Console.print("bluff {bluff.to_fixed(2)}, value {report.value.to_fixed(2)}")
  Console.print("gap {report.gap.to_fixed(3)}")
}
```

It prints `bluff 0.33, value 0.33` and `gap 0.000`. So the first player should bet a low card a third
of the time, and wins a third on average. The gap says that neither player could do much better.

For a larger example, `stet run demo/main.stet` solves Kuhn poker and prints how to play it.

## Describing a game
The rules take a state of any type that you like, and return one of these.

| Turn | Meaning |
|-|-|
| `:payoff(x)` | The game ends, and the second player pays the first `x`, which may be negative. |
| `:chance(outcomes)` | One outcome happens, in proportion to its `weight`, which is 1 by default. |
| `:decision(…)` | A `player` who sees `view` picks one of the `actions`. |

A player's positions look alike when their views are equal. So a view has to hold all that the player
knows, including what they saw and did before, and none of the secrets. For moves that are made at
the same time, let one player go first and leave that action out of the other's view.
`game.views(player)` lists the views at which a player decides, in the order that they were found.

A game in which a player forgets is refused, even one with no secrets. In Nim, say, the pile alone
won't do as a view, since a player can reach one pile in two ways. To write such a game, put the
player's earlier views and actions in the view, as in `"3 left, after 7: take 1, 5: take 1"`.

`Game.new` walks the whole game depth first, and passes on any failure of your rules as it is. At the
first fault that it meets, it fails with a `Refusal`, which has the problem and the path to it. A game
is refused if:
- look-alike situations offer different actions (their order doesn't matter);
- they follow different moves of the same player, who must then have forgotten something;
- a decision has no actions, or two with one name;
- a chance event has a weight that's negative or not finite, or none above 0;
- a payoff isn't a number within ±1e270.

It also refuses a game that passes one of its two limits.

| Limit | Default | What it counts | Problem |
|-|-|-|-|
| `max_depth` | 1,000 | The steps of one play. Each action and each chance outcome is a step. | `:too_deep` |
| `max_positions` | None | The positions of the whole game. | `:too_many_positions` |

So a play that never ends is refused if memory lasts, and the message shows how it starts. If your
plays really are longer, give a larger number, as in `Game.new(start, rules, max_depth: 200_000)`.

**A game that's both endless and wide may fill memory before it's refused.** Memory grows with depth
times actions times a state's size, and neither limit bounds the size of one state or view. A smaller
`max_depth` finds the slip: a bargaining game with 1,000 prices took 7.9 GB to be refused, and 30 MB
with a limit of 50.

## Solving it
| Call | What it does |
|-|-|
| `solve(game, n)` | Runs `n` iterations, and returns a `Report`. |
| `Solver.new(game)`, `run(n)`, `report()` | Do the same in batches, so that you can stop once the gap is small enough. Batches are calls on one solver, which has no format to be saved in. |
| `solver.average(player)` | Returns just one player's average strategy. |
| `strategy.views()`, `mix(view)`, `probability(view, action)` | Read a strategy. A mix has the probability of each action at one view. A view that the player never has gives none. |
| `strategy.mixes()` | Returns the whole strategy as a Map, to print, save or compare. |
| `strategy.best_response()` | Returns a perfect opponent's `strategy`, which picks one action at each view, and the `value` that it wins. |
| `Strategy.new(game, player, (view, action) => weight)` | Builds a strategy of your own, to measure it. |
| `strategy.rounded(faces)` | Returns a strategy that you can play with one die. |

A `Report` has the average strategies (`first`, `second`), what the first player wins when they meet
(`value`), and the best responses (`against_first`, `against_second`). Its `gap` is the sum of what
those two responses win, which is 0 at an exact balance. Neither strategy can be made to do worse
than a balanced one by more than the gap. Some papers call half of it the exploitability.

- **Look at the gap before you trust a strategy.** One payoff that dwarfs the others slows the solver
  in proportion, and can stall it. So leave a forbidden action out, and don't give it a huge penalty.
- **An average strategy is even at a view that its own play never leads to,** however bad some
  actions are there. So it's no guide after its player has strayed from it. A matchup's best
  worths are.

Liar's dice with one die each has about 295,000 positions and 24,576 situations. It takes about 0.1 s
to build and 1.3 ms for an iteration, and 300 iterations bring its gap to 0.002.

## Building and saving a strategy
`Strategy.new` asks your function for the weight of each legal action, and plays a view's actions in
proportion to their weights. They have to be finite, with none below 0 and one above 0. Otherwise it
fails with `BadWeights`, which has the first such `view`, and which you can print.

To save any strategy, keep its `mixes()`, and later give those numbers to `Strategy.new` for the same
game and player. It then has exactly its old probabilities, bit for bit. Use a format that keeps every
digit, as Stet's JSON does.

```stet
import games/hidden_strategies { Strategy, solve }
import json
import ./bluffing

fn main() {
  game = bluffing.game()
  original = solve(game, 10_000).first
  text = json.encode(original.mixes())  // Keep this wherever you like.

  saved = json.decode<Map<Text, Map<Text, F64>>>(text)
  again = Strategy.new(game, :first, (view, action) => saved[view][action])
  Console.print("unchanged: {again.mixes() == original.mixes()}")
}
```

It prints `unchanged: true`. The lookup panics if the game has a view or an action that wasn't saved.

## Matchups
`Matchup.new(one, other)` takes a strategy for each player, in either order. Each may be an average,
a best response or your own. The matchup shows what each action is worth, and how much a player's mix
gives away at each view, which is called its leak. This program finds a hand-written strategy's worst.

```stet
import games/hidden_strategies { Matchup, Strategy }
import ./bluffing

// Always bets a high card, and bets a low one half of the time.
fn my_weight(view: Str, action: Str) -> F64 {
  if view == "high" and action == "fold" { 0.0 } else { 1.0 }
}

fn main() {
  game = bluffing.game()
  mine = Strategy.new(game, :first, my_weight)
  theirs = Strategy.new(game, :second, (_, action) => if action == "call" { 1.0 } else { 3.0 })
  matchup = Matchup.new(mine, theirs)

  worst = matchup.ranking(:first)[0]
  Console.print("value {matchup.value}, worst leak {worst.leak} at '{worst.view}'")
  for action, worth in worst.best_worths { Console.print("{action} is worth {worth}") }
}
```

It prints this, so against an opponent who calls so seldom, a low card should always bet.

```text
value 0.4375, worst leak 0.3125 at 'low'
bet is worth 0.25
fold is worth -1
```

| Call | What it gives |
|-|-|
| `matchup.value` | What the first player wins in an average play. |
| `matchup.at(player, view)` | That view's `Appraisal`, or none if the player never has the view. |
| `matchup.ranking(player)` | An `Appraisal` for each of the player's views, with the largest leak first. Equal leaks keep the order of `game.views`. |

An `Appraisal` has its `view` and these, with winnings counted for the player who decides there.

| Field | Meaning |
|-|-|
| `frequency` | The probability that a play comes to the view. |
| `worths` | A Map of what the player wins on average by taking each legal action, if both then follow their strategies. Look-alike positions count by how likely chance and the opponent are to lead to each. |
| `best_worths` | The same, if the player goes on perfectly against this opponent, seeing only their own views. The best response picks an action with the largest. |
| `loss` | What each visit costs: the largest best worth, less the average of the best worths under the player's mix. |
| `leak` | The frequency times the loss. |

A player's leaks add up to what they'd gain by switching to the best response, apart from rounding.
So for a report's strategies, both players' leaks add up to the gap.

- Actions keep their order. An illegal one has no worth, so `worths.get(action)` is none.
- A view that only the player's own play avoids has a frequency and a leak of 0, and still has its
  worths and its loss. They say what to do after straying.
- A view that the opponent never leads to has a frequency and a leak of 0 too, but both Maps are
  empty, and its `loss` is none.
- **The same goes for a view if the probability that chance and the opponent lead to it comes out
  under 1e-300,** since its numbers could be wrong. The player's own play doesn't count toward that
  limit. The view is still in the ranking, and its payoffs still count in values and best responses.
  The leak that's dropped counts as rounding.
- Any other view's worths are as accurate as a common one's, until a play's probability, or that
  times its payoff, falls under 1e-300. **So with tiny payoffs they may still be rough,** and so may
  its loss and leak.

`Matchup.new` fails with a `Mismatch`, which you can print. It's `:same_player(player)` if both
strategies are one player's, or else `:different_games` if their games differ. A game that's built
twice from the same start and rules is one game, whatever its limits were. Games that no matchup could
tell apart may count as one.

A matchup never asks the rules again. Making and reading a whole one takes about twice as long as
making and reading a whole report.

## Playing with a die
`strategy.rounded(faces)` gives each action a whole number of a die's faces, at every view. The result
is an ordinary strategy, with the same views and actions in the same order, and the original stays as
it was. What rounding costs is how much more a best response then wins. This program shows that cost.

```stet
import games/hidden_strategies { solve }
import ./bluffing

fn main() {
  report = solve(bluffing.game(), 10_000)
  simple = report.first.rounded(10)
  bluff = simple.probability("low", "bet") else panic("a low card can be dealt")
  cost = simple.best_response().value - report.against_first.value
  Console.print("bluff on {(bluff * 10.0).round()} faces of 10, cost {cost.to_fixed(3)}")
}
```

It prints `bluff on 3 faces of 10, cost 0.033`. With 6 faces, the bluff gets 2 and costs nothing. A
cost can be below 0, since rounding may land nearer to a balance than the average was. To see what a
rounded strategy gives up at each view against some opponent, put the two in a matchup.

An action's probability times the die's faces comes to some whole faces and a part of one, which is
its *leftover*. **Each action gets its whole faces, and the spare faces go to the largest leftovers.**
So on 10 faces, probabilities of 0.62, 0.27 and 0.11 have leftovers of 0.2, 0.7 and 0.1, and get 6, 3
and 1. That gives each action its nearest number of faces, wherever those numbers add up to the die.

- In a tie, the earlier action has the face. So three even actions get 4, 3 and 3 of 10 faces.
- Where a view's weights are whole numbers that add up to at most 1,000, or thousandths that add up to
  1, it gets just the faces that the rule gives in exact fractions, on any die. So weights of 55 and
  45 get 6 and 4 of 10 faces.
- For other weights, **two leftovers that differ by less than a millionth of a face may count as
  tied,** even where the nearest numbers add up. Wider calls go by the rule, and equal probabilities
  always tie.
- An action's new probability is its faces divided by the die's, so 3 of 10 is exactly 0.3. One with
  no face is still listed, with a probability of 0.
- An action is always less than one face from its original, so one that was never played still isn't.

A die has from 1 to 1,000,000 faces. Any other number fails with a `BadDie`, which has that number as
`faces`, and which you can print. Rounding never asks the rules again, and its time doesn't grow with
the number of faces.

## Accuracy
The arithmetic is in F64. Values and gaps are good to about 15 digits of the largest payoff at best,
and a gap of 0 may come out below 0. So a huge amount that's added to every payoff blurs the gap: with
payoffs near 1e15, it can be off by 0.1 or more. A probability under about 1e-323 rounds to 0. What
follows it is still checked, but pays nothing.

## What's proved, and what's tested
**That solving brings the strategies near to a balance is only tested,** so look at the gap.

The proofs cover calls that return, and don't show that a call ends or never panics. They take your
functions to have no effects, and the numbers that they compare not to be NaN. `Game.new` is proved
for rules that can't fail and whose states are Ints, and for this project's own games. The same code
runs for other rules, but for those it's only tested.

**These are proved:**
- **Games.** A game is accepted only if it's within both limits, and no play reaches a fault, however
  unlikely it is. A refusal is for the walk's first fault or passed limit, and has the path to it. A
  game has just the views and actions that your rules give, in order, and every play's payoff.
- **Strategies.** Look-alike situations share one mix, which has just the legal actions. It adds up to
  1, give or take 2e-15 for each action. A strategy that's built from another's probabilities has
  them bit for bit.
- **Solving.** Batches leave a solver exactly as one run of the same length does. A report has the
  solver's averages and a best response to each, and its gap is the sum of their values. By the
  package's formulas, which count every play, no choice of one action at each view beats a response.
- **Matchups.** Making one fails just when the players are the same or the games, as kept, differ. A
  report's strategies give exactly its value. Each view has worths for just its legal actions, or
  none if the probability that chance and the opponent lead to it comes out under 1e-300. Best worths
  come from one action at each view, so they use no secret. No loss or leak is below 0, and no
  frequency is above 1. A ranking has each view once, with the largest leak first.
- **Rounding.** It fails just for a bad number of faces. Each action gets a whole number of them, less
  than one from its original. The largest leftovers win, except that an earlier action may beat one
  that's under a millionth of a face ahead. Rounding again to the same die changes nothing.

**These are checked on every call,** which would panic and not give a wrong answer: that a rounded
view's faces add up to the die, and so its probabilities to 1, and that no regret has overflowed.

**These are only tested:**
- An iteration is one of CFR+, and the gap shrinks. Kuhn poker and Leduc hold'em reach their known
  values.
- The formulas give what playing the game out would, even at a rare view, and never NaN or infinity.
  The last sum for a `value` is the library's `math.dot`, which the proofs take on trust.
- Leaks add up to what the best response gains, and it picks an action with the largest best worth.
- A game that's built twice counts as one game.
- `Strategy.new` plays weights in proportion and fails for just the bad ones, and JSON changes no
  probability.
- Small whole weights and thousandths get the faces that exact fractions give, and rounding's check
  always passes.
- Messages are right, a refusal names the right conflict, and a failure of your rules is passed on.
- `max_depth` is 1,000 by default, and your rules aren't asked about a deeper position.

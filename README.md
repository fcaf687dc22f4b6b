# hidden_strategies

A Stet package that computes near-balanced strategies for small two-player games with secrets, and
measures how much a perfect opponent could exploit them. You write the game's rules as a function.
It runs counterfactual regret minimization (CFR+), and returns each player's average strategy, a
best response to each, and the gap between them. A matchup of any two strategies shows what each
action is worth, and where a strategy leaks. Any strategy can be rounded to the faces of a die.

Add it to a project with `stet add PATH/TO/THIS/FOLDER games/hidden_strategies`.

## A first game
The first player is dealt a high or a low card, and bets or folds. The second sees only the bet.

```stet
import games/hidden_strategies { Action, Decision, Game, Outcome, Turn, solve }

type Card = high | low
type State = start | dealt(Card) | raised(Card) | over(F64)

fn rules(state: State) -> Turn<State> {
  match state {
    :start => :chance([Outcome { next: :dealt(:high) }, Outcome { next: :dealt(:low) }])
    :dealt(card) => :decision(Decision {
      player: :first,
      view: card.name,
      actions: [
        Action { name: "bet", next: :raised(card) },
        Action { name: "fold", next: :over(-1.0) },
      ],
    })
    :raised(card) => :decision(Decision {
      player: :second,
      view: "facing a bet",  // The card isn't in the view, so it's a secret.
      actions: [
        Action { name: "call", next: :over(if card is :high { 2.0 } else { -2.0 }) },
        Action { name: "fold", next: :over(1.0) },
      ],
    })
    :over(winnings) => :payoff(winnings)
  }
}

fn main() {
  report = solve(Game.new(State.start, rules), 10_000)
  bluff = report.first.probability("low", "bet") else panic("a low card can be dealt")
  Console.print("bluff {bluff.to_fixed(2)}, value {report.value.to_fixed(2)}")
  Console.print("gap {report.gap.to_fixed(3)}")
}
```

It prints `bluff 0.33, value 0.33` and `gap 0.000`. demo/ solves Kuhn poker in batches and prints how
to play it: build it with `stet build demo/main.stet -o tmp/demo`, and run `tmp/demo`.

## Describing a game
The rules take a state of any type that you like, and return one of these.

| Turn | Meaning |
|-|-|
| `:payoff(x)` | The game ends, and the second player pays the first `x`, which may be negative. |
| `:chance(outcomes)` | One outcome happens, in proportion to its `weight`, which is 1 by default. |
| `:decision(…)` | A `player` who sees `view` picks one of the `actions`. |

A player's positions look alike when their views are equal. So a view has to hold all that the player
knows, including what they saw and did before, and none of the secrets. For moves that are made at
the same time, let one player go first and leave that action out of the other's view.

A game in which a player forgets is refused, even one with no secrets. In Nim, say, the pile alone
won't do as a view, since a player can reach one pile in two ways. To write such a game, put the
player's earlier views and actions in the view, as in `"3 left, after 7: take 1, 5: take 1"`.

`Game.new` fails with a `Refusal`, which has the problem and the path to it, if:
- look-alike situations offer different actions (their order doesn't matter);
- they follow different moves of the same player, who must then have forgotten something;
- a decision has no actions, or two with one name;
- a chance event has a weight that's negative or not finite, or none above 0;
- a payoff isn't a number within ±1e270.

It also refuses a game that passes one of its two limits.

| Limit | Default | What it counts | Problem |
|-|-|-|-|
| `max_depth` | 1,000 | The steps of one play. Each action and each chance outcome is a step. | `:too_deep` |
| `max_positions` | None | The positions of the whole game. | `:too_many_positions` |

So a play that never ends is refused if memory lasts, and the message shows how it starts. If your
plays really are longer, give a larger number, as in `Game.new(start, rules, max_depth: 200_000)`.

**A game that's both endless and wide may fill memory before it's refused.** Memory grows with depth
times actions times a state's size, and neither limit bounds the size of one state or view. A smaller
`max_depth` finds the slip: a bargaining game with 1,000 prices took 7.9 GB to be refused, and 30 MB
with a limit of 50.

## Solving it
| Call | What it does |
|-|-|
| `solve(game, n)` | Runs `n` iterations, and returns a `Report`. |
| `Solver.new(game)`, `run(n)`, `report()` | The same in batches, which are calls on one solver, so that you can stop once the gap is small enough. |
| `solver.average(player)` | Returns just one player's average strategy. |
| `strategy.views()`, `mix(view)`, `probability(view, action)` | Read a strategy. A view that the player never has gives none. |
| `strategy.mixes()` | Returns the whole strategy as a Map, to print, save or compare. |
| `strategy.best_response()` | Returns a perfect opponent's `strategy`, and the `value` that it wins. |
| `Strategy.new(game, player, (view, action) => weight)` | Builds a strategy of your own, to measure it. |
| `strategy.rounded(faces)` | Returns a strategy that you can play with one die. |

A `Report` has the average strategies (`first`, `second`), what the first player wins when they meet
(`value`), and the best responses (`against_first`, `against_second`). Its `gap` is the sum of what
those two responses win, which is 0 at an exact balance. Neither strategy can be made to do worse
than a balanced one by more than the gap. Some papers call half of it the exploitability.

- **Look at the gap before you trust a strategy.** One payoff that dwarfs the others slows the solver
  in proportion, and can stall it. So leave a forbidden action out, and don't give it a huge penalty.
- **An average strategy is even at a view that its own play never leads to,** however bad some
  actions are there. So it's no guide after its player has strayed from it. A matchup's best
  worths are.

Liar's dice with one die each has about 295,000 positions and 24,576 situations. It takes about 0.1 s
to build and 1.3 ms for an iteration, and 300 iterations bring its gap to 0.002.

## Saving a strategy
Save its `mixes()`, and give those numbers to `Strategy.new` as the weights, for the same game and
player. Any kind of strategy then has exactly its old probabilities, bit for bit. Use a format that
keeps every digit, as Stet's JSON does. To try it on the first game, add `import json`, import
`Strategy` too, and give it this `main`.

```stet
fn main() {
  game = Game.new(State.start, rules)
  original = solve(game, 10_000).first
  text = json.encode(original.mixes())  // Keep this wherever you like.

  saved = json.decode<Map<Text, Map<Text, F64>>>(text)
  again = Strategy.new(game, :first, (view, action) => saved[view][action])
  Console.print("unchanged: {again.mixes() == original.mixes()}")
}
```

It prints `unchanged: true`. The lookup panics if the game has a view or an action that wasn't saved.

## Matchups
`Matchup.new(one, other)` takes a strategy for each player, in either order. Each may be an average,
a best response or your own. This program finds the worst leak of a hand-written strategy for the
first game.

```stet
import games/hidden_strategies { Action, Decision, Game, Matchup, Outcome, Strategy, Turn }

type Card = high | low
type State = start | dealt(Card) | raised(Card) | over(F64)

fn rules(state: State) -> Turn<State> {
  match state {
    :start => :chance([Outcome { next: :dealt(:high) }, Outcome { next: :dealt(:low) }])
    :dealt(card) => :decision(Decision {
      player: :first,
      view: card.name,
      actions: [
        Action { name: "bet", next: :raised(card) },
        Action { name: "fold", next: :over(-1.0) },
      ],
    })
    :raised(card) => :decision(Decision {
      player: :second,
      view: "facing a bet",
      actions: [
        Action { name: "call", next: :over(if card is :high { 2.0 } else { -2.0 }) },
        Action { name: "fold", next: :over(1.0) },
      ],
    })
    :over(winnings) => :payoff(winnings)
  }
}

// Always bets a high card, and bets a low one half of the time.
fn my_weight(view: Str, action: Str) -> F64 {
  if view == "high" and action == "fold" { 0.0 } else { 1.0 }
}

fn main() {
  game = Game.new(State.start, rules)
  mine = Strategy.new(game, :first, my_weight)
  theirs = Strategy.new(game, :second, (_, action) => if action == "call" { 1.0 } else { 3.0 })
  matchup = Matchup.new(mine, theirs)

  worst = matchup.ranking(:first)[0]
  Console.print("value {matchup.value}, worst leak {worst.leak} at '{worst.view}'")
  for action, worth in worst.best_worths { Console.print("{action} is worth {worth}") }
}
```

It prints this, so against an opponent who calls so seldom, a low card should always bet.

```text
value 0.4375, worst leak 0.3125 at 'low'
bet is worth 0.25
fold is worth -1
```

| Call | What it gives |
|-|-|
| `matchup.value` | What the first player wins in an average play. |
| `matchup.at(player, view)` | That view's `Appraisal`, or none if the player never has the view. |
| `matchup.ranking(player)` | An `Appraisal` for each of the player's views, with the largest leak first. Equal leaks keep the order of `views`. |

An `Appraisal` has its `view` and these, with winnings counted for the player who decides there.

| Field | Meaning |
|-|-|
| `frequency` | The probability that a play comes to the view. |
| `worths` | A Map of what the player wins on average by taking each legal action, if both then follow their strategies. Look-alike positions count by how likely chance and the opponent are to lead to each. |
| `best_worths` | The same, if the player goes on perfectly against this opponent, seeing only their own views. The best response picks an action with the largest. |
| `loss` | What each visit costs: the largest best worth, less the average of the best worths under the player's mix. |
| `leak` | The frequency times the loss. |

A player's leaks add up to what they'd gain by switching to the best response, apart from rounding.
So for a report's strategies, both players' leaks add up to the gap.

- Actions keep their order. An illegal one has no worth, so `worths.get(action)` is none.
- A view that only the player's own play avoids has a frequency and a leak of 0, and still has its
  worths and its loss. They say what to do after straying.
- A view that the opponent never leads to has a frequency and a leak of 0 too, but both Maps are
  empty, and its `loss` is none.
- **The same goes for a view if the probability that chance and the opponent lead to it comes out
  under 1e-300,** since its numbers could be wrong. The player's own play doesn't count toward that
  limit. The view is still in the ranking, and its payoffs still count in values and best responses.
  The leak that's dropped counts as rounding.
- Any other view's worths are as accurate as a common one's, until a play's probability, or that
  times its payoff, falls under 1e-300. **So with tiny payoffs they may still be rough,** and so may
  its loss and leak.

`Matchup.new` fails with a `Mismatch`, which you can print. It's `:same_player(player)` if both
strategies are one player's, or else `:different_games` if their games differ. A game that's built
twice from the same start and rules is one game, whatever its limits were. Games that no matchup could
tell apart may count as one.

A matchup never asks the rules again. Making and reading a whole one takes about twice as long as
making and reading a whole report.

## Playing with a die
`strategy.rounded(faces)` gives each action a whole number of a die's faces, at every view. The result
is an ordinary strategy, with the same views and actions in the same order, and the original stays as
it was. What rounding costs is how much more a best response then wins. To see that for the first
game, give it this `main`.

```stet
fn main() {
  report = solve(Game.new(State.start, rules), 10_000)
  simple = report.first.rounded(10)
  bluff = simple.probability("low", "bet") else panic("a low card can be dealt")
  cost = simple.best_response().value - report.against_first.value
  Console.print("bluff on {(bluff * 10.0).round()} faces of 10, cost {cost.to_fixed(3)}")
}
```

It prints `bluff on 3 faces of 10, cost 0.033`. With 6 faces, the bluff gets 2 and costs nothing. A
cost can be below 0, since rounding may land nearer to a balance than the average was. To see what a
rounded strategy gives up at each view against some opponent, put the two in a matchup.

- Each action gets the number of faces that's nearest to its probability times the die's faces, and
  exactly half a face goes up. Its probability is its faces divided by the die's, so 3 of 10 is
  exactly 0.3. An action with no face is still listed, with a probability of 0.
- **Where the nearest numbers don't add up to the die, the closest calls go the other way,** so that
  every roll has just one action. In a tie, the earlier action has the face. So three even actions
  get 4, 3 and 3 of 10 faces, and two get 3 and 2 of 5.
- Where a view's weights are whole numbers that add up to at most 1,000, or thousandths that add up to
  1, it gets just the faces that this rule gives in exact fractions, on any die. So weights of 55 and
  45 get 6 and 4 of 10 faces.
- For other weights, **two actions whose leftover parts of a face differ by less than a millionth of a
  face may count as tied,** even where the nearest numbers add up. Wider calls go by the rule, and
  equal probabilities always tie.
- In every case, an action is less than one face from its original, so one that was never played
  still isn't.

A die has from 1 to 1,000,000 faces. Any other number fails with a `BadDie`, which has that number as
`faces`, and which you can print. Rounding never asks the rules again, and its time doesn't grow with
the number of faces.

## What's proved, and what's tested
The proofs are about which games are accepted, and how strategies are kept, measured and rounded.
**That solving brings the strategies near to a balance is only tested,** so look at the gap.

The proofs share these limits.
- They cover calls that return, and don't show that a call ends or never panics.
- They take your rules, and the weights that you give `Strategy.new`, to have no effects.
- `Game.new` is proved for any rules that can't fail and whose states are Ints, and for this project's
  own games. For other rules it's only tested, and importing the package doesn't prove it. The same
  code runs for them all, and it never looks inside a state.
- Values, gaps, frequencies, worths and losses are proved to follow the package's formulas. That those
  formulas give what playing the game out would give is only tested.
- A rule that compares such numbers assumes that none is NaN, which is only tested too.

**Proved of a game** (src/walk.stet has the definitions):
- A game that's accepted has none of the faults listed above, at any position that a play can reach,
  however unlikely it is.
- A refusal is for the first fault that a depth-first walk meets, and its path leads there. For a bad
  decision it names the player and the view, but which conflict it names is only tested.
- A game with more than `max_positions` positions is refused, as soon as the rules have named one too
  many. A game within that limit is never refused with `:too_many_positions`.
- A game is accepted only if no play has more than `max_depth` steps, and is refused with `:too_deep`
  only if one has. That refusal's path has `max_depth` + 1 steps.
- A game has just the views and actions that your rules give, in the order that they were found.
- It keeps every play's payoff, weighted by the probability of that play's chance events.

**Proved of strategies and reports:**
- Look-alike situations share one mix, which has just the actions offered there. Any other action
  has a probability of 0.
- Each view's probabilities are between 0 and 1, and add up to 1, give or take 2e-15 times the number
  of actions. `mix`, `mixes` and `probability` give the same numbers.
- A strategy that's built from another's probabilities, for the same game and player, is accepted, and
  has exactly those probabilities, bit for bit.
- Any series of batches leaves a solver exactly as one run of the same length does, bit for bit.
- A report has the solver's averages and a best response to each, and its gap is the sum of the
  responses' values.
- Every play's payoff counts in those values, and in the report's own, however large the game is. The
  last sum for `value` is done by the library's `math.dot`, which is taken on trust.
- A best response picks one action for each view, and no other way to pick them is worth more.

**Proved of matchups:**
- Making one fails as `:same_player` just when both strategies are one player's. Otherwise it fails
  just when what's kept of the two games differs: their views and actions, the order of those, or
  their chances and payoffs.
- If a report's strategies make a matchup, it has exactly the report's value, in either order.
- Each of a player's views has an appraisal, and no other view does. Its worths and best worths are
  for just the legal actions, in order. Or else it has no worths, no loss, and a frequency and a leak
  of 0.
- A view has no worths just when the probability that chance and the opponent lead to it comes out
  under 1e-300.
- No loss or leak is below 0, no frequency is above 1, and a leak is the frequency times the loss.
- No part of a game is left out of the numbers, however large it is.
- Best worths can't use a secret: they come from picking one action for each view. After any action,
  no other way to pick them is worth more.
- A ranking has each of the player's views once. The largest leak comes first, and equal ones keep
  their order.

**Proved of rounding:**
- It fails just when the die doesn't have from 1 to 1,000,000 faces, and the failure has that number.
- The result is for the same player and game, with the same views and actions in the same order.
- At every view, each probability is a whole number of faces, less than one face from the original.
  An action that was never played still isn't.
- An action that's rounded up has a larger leftover part of a face than any that isn't. Or else it's
  the earlier of the two, and is less than a millionth of a face behind. So of two equal probabilities,
  the later never gets more.
- Wherever the nearest numbers add up to the die, each action gets its nearest, unless one's leftover
  is within a millionth of a face of a half.
- Rounding again to the same die changes no probability, bit for bit.

**Checked as the code runs.** If one of these failed, the call would panic, and not give a wrong answer.
- Every rounding checks that each view's faces add up to the die. So for a rounded strategy, it's this
  check that makes the probabilities add up to 1.
- Every iteration checks that the solver's regrets haven't overflowed. The limit on payoffs is there to
  prevent that.
- Indexes and counts are checked too.

**Only tested:**
- That an iteration is one of CFR+, by comparing the averages with a textbook version's.
- That the gap shrinks, in runs of up to a million iterations. Kuhn poker and Leduc hold'em reach
  their known values.
- That the numbers in reports and matchups are those of playing the game out, apart from rounding.
  Small random games are compared with trying every plan. Rare outcomes and actions, and a game of
  270,400 plays, are compared with calculations by hand.
- That the probability of being led to a rare view is worked out right, and that its worths are
  accurate if it has any.
- That leaks add up to the best response's gain, and that it picks an action with the largest best
  worth.
- That no number in a matchup is NaN or infinite, with weights from 5e-324 to 1e300 and payoffs up to
  1e270.
- That a game that's built twice counts as one game.
- That `Strategy.new` plays other weights in proportion, and fails for just the bad ones.
- That a strategy's probabilities come through JSON unchanged.
- That small whole weights and thousandths get the faces that exact fractions give, ties included, and
  that rounding's check always passes.
- That the message of a refusal, a mismatch or a bad die is right, and that a failure of your rules is
  passed on.
- That `max_depth` is 1,000 by default, and that your rules aren't asked about a deeper position.

**The arithmetic is in F64.**
- Values and gaps are good to about 15 digits of the largest payoff at best, and a gap of 0 may come
  out below 0. So a huge amount that's added to every payoff blurs the gap: with payoffs near 1e15, it
  can be off by 0.1 or more.
- A probability under about 1e-323 rounds to 0. What follows it is still checked, but pays nothing.

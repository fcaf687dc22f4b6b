# Notes

## Open questions about the spec
None.

## Rules that must always hold
1. Situations that look the same to a player get one strategy. Neither it nor a worth ever uses a secret that the player can't see.
2. An action that isn't offered gets no probability, and those that are offered add up to 1.
3. A game that offers different actions in look-alike situations is refused.
4. Running in several batches gives exactly the result of one run of the same length.
5. No opponent can win more from a strategy than its best response does, so the gap never flatters it.
6. With more iterations, the gap shrinks as a share of the largest payoff, as far as rounding allows.
7. The limits only decide whether a game is too large. One that passes `max_depth` or `max_positions` is refused. One within both is never refused for its size, and gets the same strategies, values and refusals whatever they are.
8. Every play's payoff counts in a report, however large the game is.
9. In a matchup, a player's leaks add up to what they'd gain by switching to the best response, apart from rounding, which includes the leaks of views that are too rare to have worths. So for a report's strategies, both players' leaks add up to the gap.
10. No loss or leak is below 0, and no number in a matchup is NaN or infinite.
11. Every rounded probability is a whole number of faces, less than one face from the original. So an action that was never played still isn't, and rounding again to the same die changes nothing.
12. Saving a strategy and building it again changes no probability, bit for bit.

## Other rules that a user would notice
These are the ones that neither SPEC.md nor README.md gives.

### Games
- The two players' views are separate, so both may use the same text.
- Views and action names are compared byte for byte, so case and spaces matter.
- A game is explored by a depth-first walk. Views are listed in the order that it finds them, and a view's actions in the order that they were first offered.
- An outcome of weight 0 isn't explored, so nothing after it is checked or gets a strategy. It still counts toward the indexes of later outcomes in a refusal's path.
- Chance's weights are always divided by their total, even if they're already probabilities.

### Limits
- `max_positions` counts every position, endings included, once for each path to it. A position counts as soon as the rules name it, so a game may be refused for its size before the walk gets to another fault.
- The rules aren't asked about a position that passes a limit. One that passes both is refused with `too_many_positions`.
- A `too_deep` refusal's path leads to the walk's first position that's more than `max_depth` steps from the start. Its message shows at most the first ten steps.
- `max_depth` may be any Int from 0 up. A negative one is the caller's mistake, and panics.

### Strategies
- One iteration updates the first player and then the second. Iteration t counts t times in the average, which is even before any iteration.
- `Strategy.new` keeps a view's weights as they are if none is above 1 and they add up to 1, give or take 2e-15 times the number of actions.
- A best response picks the first of the actions whose values come out equal in F64. All actions tie at a view that the other strategy never leads to.
- On a die, the leftovers that are compared are those of the strategy's probabilities, not of the weights that it was built from. Those within 0.0000004 of a face of the last one to win tie with it, unless they're under half of it.

### Matchups
- Leaks are ranked as they come out in F64, so two that are equal on paper may come in either order.
- Two games count as one if they have the same views and actions in the same order, each view after the same move, and exactly the same total probability and payoff after each pair of last moves, found in the same order. So rules that were rewritten may give a different game, if only by rounding.

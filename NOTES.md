# Notes

## Open questions about the spec
None.

## Rules that must always hold
1. Situations that look the same to me get one strategy, so it never uses a secret that I can't see.
2. An action that isn't offered gets no probability, and those that are offered add up to 1.
3. A game that offers different actions in look-alike situations is refused.
4. Running in several batches gives exactly the result of one run of the same length.
5. No opponent can win more from a strategy than its best response does, so the gap never flatters it.
6. With more iterations, the gap shrinks as a share of the largest payoff, as far as rounding allows.
7. A game is accepted only if no play is longer than `max_depth`, and no game within both limits is refused for its size.
8. The limits change nothing for a game within them: it gets the same strategies, values and refusals whatever they are.
9. Every play's payoff counts in a report, however large the game is.
10. In a matchup, a player's leaks add up to what they'd gain by switching to the best response, apart from rounding, which includes the leaks of views that are too rare to have worths. So for a report's strategies, both players' leaks add up to the gap.
11. No loss or leak is below 0, and no number in a matchup is NaN or infinite.
12. No worth uses a secret that the player can't see.
13. Every rounded probability is a whole number of faces, less than one face from the original. So an action that was never played still isn't.
14. Rounding a rounded strategy to the same die changes nothing.
15. Saving a strategy and building it again changes no probability, bit for bit.

## Other rules that a user would notice
- A game in which a player forgets an earlier view or action is refused, even one with no secrets, since its gap could be wrong.
- The two players' views are separate, so both may use the same text.
- Views and action names are compared byte for byte, so case and spaces matter.
- Views are listed in the order that a depth-first walk finds them, and a view's actions in the order that it first offered them.
- An outcome of weight 0 isn't explored, so nothing after it is checked or gets a strategy.
- An outcome's index in a refusal's path is its place in the caller's list, counting those of weight 0.
- Only the first problem that a depth-first walk meets is reported. A failure of the caller's rules is passed on as it is.
- `max_positions` counts every position, endings included, once for each path to it. A position counts as soon as the rules name it, so a game may be refused for its size before the walk gets to another fault. There's no limit by default.
- A position's depth is the number of steps from the start. A `too_deep` refusal's path leads to the walk's first position that's deeper than `max_depth`, and the rules aren't asked about it. The message shows at most the first ten steps.
- A position that passes both limits is refused with `too_many_positions`.
- `max_depth` may be any Int from 0 up. A negative one is the caller's mistake, and panics.
- The method is CFR+, and a huge penalty may stall it.
- Batches are calls on one solver. There's no format to save one in.
- One iteration updates the first player and then the second. Iteration t counts t times in the average.
- An average strategy is even before any iteration, and in a situation that the player's own play has never led to, however bad some actions are there.
- `Strategy.new` keeps a view's weights as they are if none is above 1 and they add up to 1, give or take 2e-15 times the number of actions, as any strategy's do. Chance's weights are always divided by their total.
- A best response picks one action for each view, and the first of those that tie after rounding. All actions tie at a view that the other strategy never leads to.
- Leaks are ranked as they come out after rounding, so two that are equal on paper may come in either order.
- Two games count as one if they have the same views and actions in the same order, each view after the same move, and exactly the same total probability and payoff after each pair of last moves, found in the same order. So rules that were rewritten may give a different game, if only by rounding.
- Rounding gives each action its nearest number of faces, with exactly half going up, wherever those add up to the die. If they're too few, the actions that were rounded down furthest get one more each. If they're too many, those that were rounded up furthest get one fewer each. In a tie, the earlier action has the face.
- The leftover parts of a face that are compared are those of the strategy's probabilities, not of the weights that it was built from. Those within 0.0000004 of a face of the last one to win tie with it, unless they're under half of it.

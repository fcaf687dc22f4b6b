# Notes

## Open questions about the spec
- **May a player forget?** The spec refuses only look-alike situations that offer different actions. But if they follow different earlier views or actions of the same player, regret minimization needn't converge, and no quick way to find a best response is known. Such a game is refused too, since its gap could be wrong. That includes a game with no secrets whose view is just the board, if a player can reach one board in two ways, as in Nim.
- **Should a huge penalty be allowed to stall the solver?** Rule 6 below fails for one. Add a third action that loses P to a 2 by 2 game with stakes of 1 to 3. A gap under 0.01 takes over 10,000 iterations at P = 1e6. At 1e9 the gap is still 1.9 after 10 million, and at 1e18 rounding stops it at 2 for good. The gap says so truthfully. That's how CFR+ behaves. Discounting old regrets would help, but would change every game's results.
- **Should a strategy play well where its own play never leads?** It's even there, so it may pick a loss of 200 as often as a loss of 1. That costs nothing while its player follows it, and the gap doesn't show it. The alternative is to use the solver's current strategy at such views.
- **Does "several batches" reach across processes?** It's read as several calls on one solver. A solver can be copied, but there's no format to save it in.

## Rules that must always hold
1. Situations that look the same to me get one strategy, so it never uses a secret that I can't see.
2. An action that isn't offered gets no probability, and those that are offered add up to 1.
3. A game that offers different actions in look-alike situations is refused.
4. Running in several batches gives exactly the result of one run of the same length.
5. No opponent can win more from a strategy than its best response does, so the gap never flatters it.
6. With enough iterations, the gap gets as small as I need.
7. A game is accepted only if no play is longer than `max_depth`, and no game within both limits is refused for its size.
8. The limits change nothing for a game within them: it gets the same strategies, values and refusals whatever they are.
9. Every play's payoff counts in a report, however large the game is.

## Other rules that a user would notice
- The two players' views are separate, so both may use the same text.
- Views and action names are compared byte for byte, so case and spaces matter.
- Views are listed in the order that a depth-first walk finds them, and a view's actions in the order that it first offered them.
- An outcome of weight 0 isn't explored, so nothing after it is checked or gets a strategy.
- An outcome's index in a refusal's path is its place in the caller's list, counting those of weight 0.
- Only the first problem that a depth-first walk meets is reported. A failure of the caller's rules is passed on as it is.
- `max_positions` counts every position, endings included, once for each path to it. A position counts as soon as the rules name it, so a game may be refused for its size before the walk gets to another fault. There's no limit by default.
- A position's depth is the number of steps from the start. A `too_deep` refusal's path leads to the walk's first position that's deeper than `max_depth`, and the rules aren't asked about it. The message shows at most the first ten steps.
- A position that passes both limits is refused with `too_many_positions`.
- `max_depth` may be any Int from 0 up. A negative one is the caller's mistake, and panics.
- One iteration updates the first player and then the second. Iteration t counts t times in the average.
- An average strategy is even before any iteration, and in a situation that the player's own play has never led to.
- A best response picks one action for each view, and the first of those that tie after rounding. All actions tie at a view that the other strategy never leads to.

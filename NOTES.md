# Notes

## Open questions about the spec
- **May a player forget?** The spec refuses only look-alike situations that offer different actions. But if they follow different earlier views or actions of the same player, regret minimization needn't converge, and no quick way to find a best response is known. Such a game is refused too, since its gap could be wrong.
- **Does "several batches" reach across processes?** It's read as several calls on one solver. A solver can be copied, but there's no format to save it in.

## Rules that must always hold
1. Situations that look the same to me get one strategy, so it never uses a secret that I can't see.
2. An action that isn't offered gets no probability, and those that are offered add up to 1.
3. A game that offers different actions in look-alike situations is refused.
4. Running in several batches gives exactly the result of one run of the same length.
5. No opponent can win more from a strategy than its best response does, so the gap never flatters it.
6. With enough iterations, the gap gets as small as I need.

## Other rules that a user would notice
- The two players' views are separate, so both may use the same text.
- Views and action names are compared byte for byte, so case and spaces matter.
- Views are listed in the order that a depth-first walk finds them, and a view's actions in the order that it first offered them.
- An outcome of weight 0 isn't explored, so nothing after it is checked or gets a strategy.
- An outcome's index in a refusal's path is its place in the caller's list, counting those of weight 0.
- Only the first problem that a depth-first walk meets is reported. A failure of the caller's rules is passed on as it is.
- `max_positions` counts every position, endings included, once for each path to it. A position counts as soon as the rules name it, so a game may be refused for its size before the walk gets to another fault. There's no limit by default.
- One iteration updates the first player and then the second. Iteration t counts t times in the average.
- An average strategy is even before any iteration, and in a situation that the player's own play has never led to.
- A best response picks one action for each view, and the first of those that tie. All actions tie at a view that the other strategy never leads to.

# Notes

## Open questions about the spec
- **May a player forget?** The spec refuses only look-alike situations that offer different actions. But if they follow different earlier views or actions of the same player, regret minimization needn't converge, and no quick way to find a best response is known. Such a game is refused too, since its gap could be wrong.
- **Does "several batches" reach across processes?** It's read as several calls on one solver. A solver can be copied, but there's no format to save it in.

## Rules that must always hold
1. Situations that look the same to me get one strategy, so it never uses a secret that I can't see.
2. An action that isn't offered gets no probability, and those that are offered add up to 1.
3. A game that offers different actions in look-alike situations is refused.
4. Running in several batches gives exactly the result of one run of the same length.
5. No opponent can win more from a strategy than its best response does, so the gap never flatters it.
6. With enough iterations, the gap gets as small as I need.

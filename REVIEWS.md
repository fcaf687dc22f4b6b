# Reviews

## 2027-01-07, at 7a7f628
**No bug found.**

### What was tried
All of it ran in programs that import the package.
- 4,000 random games, against a separate model in exact fractions. They had ties, shuffled actions,
  odd names, weights from 1e-30 to 1e30, and payoffs near 1e-200 and 1e269. The same 157 were refused.
  In the rest, values, best responses, worths and leaks agreed within 1e-12 of the largest payoff, and
  so did frequencies and rankings. Rounding differed only in the ties below.
- Batches against one run, with reports and rounding between them. A copied solver, one game solved by
  four tasks, a game that's built twice, and a game that's solved inside another's rules.
- A 2,048 by 2,048 game, a view with 1,000,000 actions, a play of 500,000 steps, an endless game, and
  limits of 0. Time grew about in step with size, and not with a die's faces.
- README.md's three programs print what it says.

### Known gaps, for the owner to decide
1. **A tie for a face can go to the later action, with ordinary weights.** Weights of 55 and 45 get 5
   and 5 of 10 faces, and 65 and 35 get 6 and 4. By "exactly half a face goes up" and "the earlier
   action has the face", they'd get 6 and 4, and 7 and 3. Yet 95 and 5 do get 10 and 0. So someone who
   works a die out by hand may get another answer. NOTES.md allows this, and each action is still
   under one face from its original.
2. **An action doesn't always get its nearest number of faces,** as the ticket asks. Three even actions
   get 4, 3 and 3 of 10. This is the open question in NOTES.md.
3. **A large amount that's added to every payoff blurs the gap, with no warning.** In a 5 by 5 game with
   stakes within ±1, adding 1e13 gave a gap of 0.002, while the leaks added up to 1.5e-7. Adding 1e15
   gave 0.25 and 0.135. README.md warns of this.
4. **A very rare view's worths can be wrong, and not just missing.** At a frequency of 1e-323, actions
   that pay 1.3 and 1.7 are both worth 1.5. They're right at 1e-300, as README.md says.

Two that the owner has already accepted are as described. A penalty of 1e9 leaves the gap at 1 after
100,000 iterations. An average is even at a view that it avoids, even between losing 1,000 and losing
nothing, and a die of 1 face then always picks the first.

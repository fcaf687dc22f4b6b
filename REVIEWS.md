# Reviews

## 2027-01-07, at 7a7f628
**No bug found.**

### What was tried
All of it ran in programs that import the package.
- 4,000 random games, against a separate model in exact fractions. They had ties, shuffled actions,
  odd names, weights from 1e-30 to 1e30, and payoffs near 1e-200 and 1e269. The same 157 were refused.
  In the rest, values, best responses, worths and leaks agreed within 1e-12 of the largest payoff, and
  so did frequencies and rankings. Rounding differed only in the ties below.
- Batches against one run, with reports and rounding between them. A copied solver, one game solved by
  four tasks, a game that's built twice, and a game that's solved inside another's rules.
- A 2,048 by 2,048 game, a view with 1,000,000 actions, a play of 500,000 steps, an endless game, and
  limits of 0. Time grew about in step with size, and not with a die's faces.
- README.md's three programs print what it says.

### Known gaps, for the owner to decide
1. **A tie for a face can go to the later action, with ordinary weights.** Weights of 55 and 45 get 5
   and 5 of 10 faces, and 65 and 35 get 6 and 4. By "exactly half a face goes up" and "the earlier
   action has the face", they'd get 6 and 4, and 7 and 3. Yet 95 and 5 do get 10 and 0. So someone who
   works a die out by hand may get another answer. NOTES.md allows this, and each action is still
   under one face from its original.
2. **An action doesn't always get its nearest number of faces,** as the ticket asks. Three even actions
   get 4, 3 and 3 of 10. This is the open question in NOTES.md.
3. **A large amount that's added to every payoff blurs the gap, with no warning.** In a 5 by 5 game with
   stakes within ±1, adding 1e13 gave a gap of 0.002, while the leaks added up to 1.5e-7. Adding 1e15
   gave 0.25 and 0.135. README.md warns of this.
4. **A very rare view's worths can be wrong, and not just missing.** At a frequency of 1e-323, actions
   that pay 1.3 and 1.7 are both worth 1.5. They're right at 1e-300, as README.md says.

Two that the owner has already accepted are as described. A penalty of 1e9 leaves the gap at 1 after
100,000 iterations. An average is even at a view that it avoids, even between losing 1,000 and losing
nothing, and a die of 1 face then always picks the first.

## 2027-01-07, a second review, at 2aad075
**No bug found.**

### What was tried
It ran in separate projects that got the package by `stet add`.
- Building and releasing them, and `stet prove deps`. Native, JavaScript and Wasm builds gave exactly
  the same 2,140 numbers for one game's report, rounding and matchup. Batches matched one run in
  JavaScript and Wasm too.
- Games with known values: von Neumann's poker with 100 and 900 cards, a 50 by 50 diagonal game, and a
  lock of 1,000 steps with one right action in 10 at each. A 2 by 2 game ran for 10 million iterations,
  with stakes from 1e-320 to 1e269. Each neared its value, and its leaks added up to its gap.
- States that are tuples, texts, trees or of a `unique type`, rules that fail, weights of -0, an empty
  view, and actions named "", "🎲" and `__proto__`.
- Up to 1,000,000 views for each player, and 200,000 views of 1 KB that differ only in the middle. Time
  grew about in step with size, including for reading every view by name.
- Endless games that are also wide, and saving a strategy's `mixes()` and building it again from them.

### Known gaps, for the owner to decide
1. **An endless game with many actions can still run out of memory before it's refused.** Take the
   bargaining game with no last round, but let a player accept or offer any of 1,000 prices, and keep
   the offers in the state as a `List<Int>`. With no limits given, or with `max_positions` at 1,000,000,
   it took 8.3 GB to be refused. Allowed 4 GB, it stopped with "The program ran out of memory". With 100
   prices it took 830 MB. README.md warns of large states, but none here holds more than about 1,000
   Ints. Even with one Int as the state, an endless chance event of 50,000 outcomes took 3.2 GB. With
   `max_positions` at 100,000, the game of 1,000 prices was refused in 114 MB.
2. **A saved strategy doesn't come back exactly.** `mixes()` survives JSON unchanged, but giving its
   numbers to `Strategy.new` can change their last digit: 0, 0.1 and 0.9 come back as 0, 0.1 and
   0.8999999999999999. So `==` finds a change in 11 of the 66 ways to share 10 faces among three
   actions. Rounding to the same die restored all 5,476 mixes that were tried. On another die a tie can
   go the other way, as in the first review's gap 1: 0, 0.65 and 0.35 get 0, 7 and 3 of 10 faces before
   saving, and 0, 6 and 4 after.
3. **An importer can't pass the package's failures on to Python.** An `export fn` that lists
   `Refusal | BadDie | Mismatch` is refused by `--lib python`, since "it fails with a type that isn't
   pub, or that's in a private module". Catching them first works, and JavaScript and Wasm take them as
   they are. Nothing promises this.

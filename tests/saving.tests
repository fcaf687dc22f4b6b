// A strategy that's saved, and built again with its probabilities as the weights.

import hidden_strategies { Game, Strategy }
import json
import ./plain { Table }
import ./rounding { picker, picking, shares }

// This is README.md's way to do it.
pub fn reloaded(game: Game, strategy: Strategy) -> Strategy {
  saved = json.decode<Table>(json.encode(strategy.mixes()))
  Strategy.new(game, strategy.player, (view, action) => saved[view][action])
}

test "weights that are already probabilities stay as they are" {
  given = each([0.3, 0.3, 0.4], [0.0, 0.1, 0.9])
  expect shares(picker(given), "pick") == given
}

test "weights that only nearly add up to 1 are played in proportion" {
  expect shares(picker([0.333; 3]), "pick").all(share => share.is_near(1.0 / 3.0, 1e-15))
  expect shares(picker([each(0.5 - 1e-14, 0.5 + 1e-14); 2]), "pick") == [0.5, 0.5]
}

test "every way to share 10 faces among three actions comes back exactly" {
  for a in 0..=10 {
    for b in 0..=10 - a {
      rounded = picker([F64(a), F64(b), F64(10 - a - b)]).rounded(10)
      expect reloaded(picking(3), rounded).mixes() == rounded.mixes()
    }
  }
}

test "saving a strategy doesn't change how it's rounded" {
  twenty = picker([0.0, 13.0, 7.0]).rounded(20)
  expect shares(each(twenty, reloaded(picking(3), twenty)).rounded(10), "pick") == [0.0, 0.7, 0.3]
}

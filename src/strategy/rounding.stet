// Rounds a strategy to the faces of a die, one view at a time.

part of strategy

// Returns a strategy that one roll of this die can play at each view. Each action gets its whole
// faces, and the spare ones go to the largest leftovers. In a tie, the earlier action has the face.
pub fn Strategy.rounded(self, faces: Int) -> Strategy fails BadDie {
  claim if 1 <= faces <= 1_000_000 {
    succeeds and result.is_rounding_of(self, faces)
  } else {
    fails BadDie { faces: given } and given == faces
  }

  checked_faces = Faces.of(faces) else fail BadDie { faces }
  var probabilities = copy @probabilities
  situations = @game.side(@player).situations
  for index in 0..situations.size {
    invariant every move in first_move(situations, index)..probabilities.size {
      identical(probabilities[move], @probabilities[move])
    }

    invariant every i in 0..index {
      done = situations.value_at(i)
      weights.is_distribution(done.part_of(probabilities))
        and die.is_rounding(
          done.part_of(probabilities),
          done.part_of(@probabilities),
          checked_faces,
        )
    }

    situation = situations.value_at(index)
    spec before = probabilities
    prove identical(situation.part_of(probabilities), situation.part_of(@probabilities))
    die.round(edit probabilities[situation.first..situation.end()], checked_faces)
    prove every i in 0..index {
      identical(
        situations.value_at(i).part_of(probabilities),
        situations.value_at(i).part_of(before),
      )
    }
  }

  Strategy { game: @game, player: @player, probabilities }
}

// It's for the same player and game, and every view is rounded.
internal spec fn Strategy.is_rounding_of(self, original: Strategy, faces: Faces) -> Bool {
  situations = @game.side(@player).situations
  @player == original.player and @is_for(original.game) and every i in 0..situations.size {
    situation = situations.value_at(i)
    die.is_rounding(
      situation.part_of(@probabilities),
      situation.part_of(original.probabilities),
      faces,
    )
  }
}

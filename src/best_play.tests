import ../tests/helpers/trees { Tree }

test "best play values every move, even one that it doesn't make" {
  later = Tree.ask(:first, "later", [("blunder", :pay(-9.0)), ("escape", :pay(-1.0))])
  game = Tree.ask(:first, "start", [("stop", :pay(2.0)), ("on", later)]).game()
  best = best_play(game.side(:first), game.final_gains(:first, [1.0]))
  expect best.probabilities == [1.0, 1.0, 0.0, 0.0, 1.0]
  expect best.values == [2.0, 2.0, -1.0, -9.0, -1.0]
}

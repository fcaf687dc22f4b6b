import ../tests/helpers/trees { Tree, coin, idle }

test "plays with the same last moves are merged, weighted by chance" {
  game = Tree.draw([(1.0, :pay(8.0)), (3.0, coin(:pay(-8.0), :pay(16.0)))]).game()
  expect game.endings.value == [Ending { moves: [no_move; 2], payoff: 5.0 }]
}

test "a view is arrived at by chance and the opponent's play, even if nothing is paid after it" {
  later = Tree.ask(:second, "y", [("on", coin(idle(:second, "z", ["a"]), :pay(0.0)))])
  asked = Tree.ask(:second, "x", [("on", coin(later, :pay(0.0))), ("stop", :pay(0.0))])
  opening = Tree.ask(:first, "start", [("on", asked), ("stop", :pay(0.0))])
  game = Tree.draw([(1.0, opening), (1.0, asked), (2.0, :pay(0.0))]).game()
  expect game.views(:second) == ["x", "y", "z"]
  expect game.arrivals(:second, [1.0, 0.5, 0.5]) == [0.375, 0.1875, 0.09375]
  expect game.arrivals(:first, [1.0, 0.5, 0.5, 0.5, 0.5]) == [0.25]
}

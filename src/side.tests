test "each new view gets moves of its own" {
  var side = Side.new()
  expect side.meet("jack", ["check", "bet"], no_move) == [1, 2]
  expect side.meet("king", ["check", "bet"], no_move) == [3, 4]
  expect side.meet("jack, raised", ["fold", "call", "raise"], 1) == [5, 6, 7]
  expect side.move_count == 8
}

test "look-alike situations share their moves, in whatever order they list them" {
  var side = Side.new()
  expect side.meet("jack", ["check", "bet"], no_move) == [1, 2]
  expect side.meet("jack", ["bet", "check"], no_move) == [2, 1]
  expect side.situations.size == 1 and side.move_count == 3
}

test "a look-alike situation with fewer, more or other actions is refused" {
  var side = Side.new()
  _ = side.meet("jack", ["check", "bet"], no_move)
  actions: List<Text> = each(["check"], ["check", "bet", "fold"], ["check", "Bet"])
  expect side.meet("jack", actions, no_move) fails :different_actions(["check", "bet"])
}

test "a look-alike situation after a different move is refused" {
  var side = Side.new()
  _ = side.meet("start", ["left", "right"], no_move)
  _ = side.meet("later", ["stop"], 1)
  expect side.meet("later", ["stop"], each(0, 2)) fails :forgotten_move
}

test "a decision needs actions, with different names" {
  var side = Side.new()
  expect side.meet("jack", [], no_move) fails :no_actions
  expect side.meet("jack", ["bet", "check", "bet"], no_move) fails :repeated_action("bet")
  expect side.situations.is_empty()
}

// What Game.new asks the rules, and which views it finds.

import hidden_strategies { Game, Player, solve }
import ./helpers/games { pennies }
import ./helpers/plain { Stop, depth_first }
import ./helpers/random_games { random_game }
import ./helpers/strategies { average_of }
import ./helpers/trees { Tree, coin, idle, turn }

test "positions that look alike are one situation" {
  game = pennies(1.0).game()
  expect game.views(:first) == ["hide"] and game.views(:second) == ["guess"]
}

test "the two players' views are kept apart" {
  game = coin(idle(:first, "x", ["a"]), idle(:second, "x", ["b"])).game()
  expect game.views(:first) == ["x"] and game.views(:second) == ["x"]
}

test "an outcome that can't happen isn't explored" {
  game = Tree.draw([(0.0, idle(:first, "x", [])), (1.0, :pay(1.0))]).game()
  expect game.views(:first).is_empty()
}

test "the rules are asked about each position once, in depth-first order" (seed: u32) {
  tree = random_game(seed)
  var asked = List<Tree>()
  _ = Game.new(tree, state => {
    asked.push(state)
    turn(state)
  })

  expect asked == depth_first(Stop { tree }).map(stop => stop.tree)
}

test "views and actions are listed in the order that a depth-first walk finds them" (
  seed: u32,
  player: Player,
) {
  tree = random_game(seed)
  var views = List<Text>(), menus = List<List<Text>>()
  for stop in depth_first(Stop { tree }) {
    if stop.tree is :ask(who, view, branches) and who == player and not views.has(view) {
      views.push(view)
      menus.push(branches.map(branch => branch.0))
    }
  }

  game = tree.game()
  report = solve(game, 3)
  strategy = each(
    average_of(report, player),
    if player is :first { report.against_second.strategy } else { report.against_first.strategy },
  )
  expect game.views(player) == views and strategy.views() == views
  expect strategy.mixes().keys() == views
  expect strategy.mixes().values().map(mix => mix.keys()) == menus
}

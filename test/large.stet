// Solves games that are large, deep and wide, makes their matchups, rounds their strategies, and
// prints how long each took.

import hidden_strategies {
  Action, Decision, Game, Matchup, Outcome, Player, Refusal, Report, Strategy, Turn, solve,
}

// Liar's dice, with one die each. A bid says that at least one, or both, of the dice show some
// face, and the highest face is wild. The players take turns to bid higher or call the last bid a
// lie.
data Dice { faces: Int, rolls: List<Int> = [], bids: List<Int> = [], is_called: Bool = false }

fn liars_dice(dice: Dice) -> Turn<Dice> {
  if dice.rolls.size < 2 {
    return :chance(List.filled_by(dice.faces, face => Outcome {
      next: Dice { ..dice, rolls: dice.rolls + [face] },
    }))
  }

  player = Player.all[dice.bids.size % 2]
  last_bid = dice.bids.last() else -1
  if dice.is_called {
    matches = dice.rolls.count(roll => roll == last_bid % dice.faces or roll == dice.faces - 1)
    was_lie = matches <= last_bid / dice.faces
    return :payoff(if was_lie == (player is :first) { 1.0 } else { -1.0 })
  }

  var actions = List<Action<Dice>>()
  if last_bid >= 0 {
    actions.push(Action { name: "liar", next: Dice { ..dice, is_called: true } })
  }

  for bid in last_bid + 1..2 * dice.faces {
    actions.push(Action { name: "bid {bid}", next: Dice { ..dice, bids: dice.bids + [bid] } })
  }

  :decision(Decision { player, view: "{dice.rolls[Int(player)]} {dice.bids}", actions })
}

const length = 200_000

// The first player wins 1 by passing every time, and otherwise nothing.
fn corridor(at: Int) -> Turn<Int> {
  if at < 0 { return :payoff(0.0) }
  if at == length { return :payoff(1.0) }

  var actions: List<Action<Int>> = [Action { name: "pass", next: at + 1 }]
  if at % 50_000 == 0 { actions.push(Action { name: "stop", next: -1 }) }
  :decision(Decision { player: :first, view: "{at}", actions })
}

// The first player can only pass.
fn tunnel(at: Int) -> Turn<Int> {
  if at == length { return :payoff(1.0) }

  actions: List<Action<Int>> = [Action { name: "pass", next: at + 1 }]
  :decision(Decision { player: :first, view: "{at}", actions })
}

// The second player picks one of many prices to pay, and the least is 1.
fn market(price: Int) -> Turn<Int> {
  if price > 0 { return :payoff(F64(price)) }

  actions = List.filled_by(length, index => Action { name: "pay {index + 1}", next: index + 1 })
  :decision(Decision { player: :second, view: "prices", actions })
}

fn timed(name: Str, build: fn() -> Game fails Refusal) -> Report {
  start = Clock.monotonic()
  game = build()
  built = Clock.monotonic()
  report = solve(game, 300)
  Console.print("{name}: built in {built - start}, 300 iterations in {Clock.monotonic() - built}")
  Console.print("  value {report.value}, gap {report.gap}")
  report
}

// Makes the report's matchup and reads every view, which has to take under 10 s.
fn leaks_add_up(name: Str, report: Report) -> Bool {
  start = Clock.monotonic()
  matchup = Matchup.new(report.first, report.second) catch _ { return false }
  var leaks = 0.0
  for player in Player.all {
    for ranked in matchup.ranking(player) {
      found = matchup.at(player, ranked.view) else return false
      leaks += found.leak
    }
  }

  took = Clock.monotonic() - start
  Console.print("{name}: matchup in {took}, with leaks of {leaks}")
  took < 10s and matchup.value == report.value and leaks.is_near(report.gap, 1e-9)
}

// Builds a wide and a deep strategy, rounds them and reads them, which has to take under 10 s.
fn rounds_in_time() -> Bool {
  start = Clock.monotonic()
  wide = Strategy.new(Game.new(0, market), :second, (_, _) => 1.0)
  deep = Strategy.new(Game.new(0, tunnel, max_depth: length), :first, (_, _) => 1.0)
  fives = wide.rounded(1_000_000).mixes()["prices"].values()
  passes = deep.rounded(1_000_000).mixes().map((_, mix) => mix["pass"])

  // Here the nearest faces are 100,000 too many, and then 99,999 too few.
  fewer = wide.rounded(300_000).mixes()["prices"].values()
  more = wide.rounded(99_999).mixes()["prices"].values()

  took = Clock.monotonic() - start
  Console.print("market and tunnel: built and rounded in {took}")
  took < 10s
    and fives == List.filled(length, 0.000005)
    and passes == List.filled(length, 1.0)
    and fewer == List.filled_by(length, at => (if at < 100_000 { 2.0 } else { 1.0 }) / 300_000.0)
    and more == List.filled_by(length, at => if at < 99_999 { 1.0 / 99_999.0 } else { 0.0 })
}

// The first player has 2,000,001 actions, which all pay nothing.
fn crowd(is_over: Bool) -> Turn<Bool> {
  if is_over { return :payoff(0.0) }

  actions = List.filled_by(2_000_001, index => Action { name: "{index}", next: true })
  :decision(Decision { player: :first, view: "crowd", actions })
}

// Each action but the first has under a millionth of the one face, and the first has none of it.
fn unplayed_stays_unplayed() -> Bool {
  weighted = Strategy.new(Game.new(false, crowd), :first, (_, action) => {
    if action == "0" { 0.0 } else { 1.0 }
  })

  rounded = weighted.rounded(1)
  rounded.probability("crowd", "0") == 0.0 and rounded.probability("crowd", "1") == 1.0
}

fn main() -> u8 {
  dice = timed("liar's dice", () => Game.new(Dice { faces: 6 }, liars_dice))
  deep = timed("corridor", () => Game.new(0, corridor, max_depth: length))
  wide = timed("market", () => Game.new(0, market))

  checks = [
    dice.first.views().size + dice.second.views().size == 24_576,
    dice.value.is_near(-0.027, 1e-3) and dice.gap.is_near(0.0, 5e-3),
    deep.value == 1.0 and deep.gap == 0.0,
    // So many actions take far longer to settle. This price is from a separate CFR+ in Python.
    wide.value.is_near(1257.773054, 1e-5) and wide.against_first.value == -1.0,
    leaks_add_up("liar's dice", dice),
    leaks_add_up("corridor", deep),
    leaks_add_up("market", wide),
    rounds_in_time(),
    unplayed_stays_unplayed(),
  ]

  failed = checks.find(false) else return 0
  Log.line("check {failed} failed")
  1
}

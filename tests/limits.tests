// max_positions and max_depth are there to stop a game before it fills memory.

import hidden_strategies {
  Action, Decision, Game, Matchup, Outcome, Player, Problem, Refusal, Step, Turn, solve,
}
import sim
import tasks
import ./helpers/games { passing, pennies }
import ./helpers/random_games { random_game }
import ./helpers/trees { Tree, turn }

test "max_positions stops an endless game, and lets one of that size through" {
  expect Game.new(0, n => Turn.chance([Outcome { next: n }]), max_positions: 100) fails Refusal {
    problem: :too_many_positions,
    ..,
  }

  expect Game.new(pennies(1.0), turn, max_positions: 6) fails Refusal {
    problem: :too_many_positions,
    ..,
  }

  expect Game.new(pennies(1.0), turn, max_positions: 7).views(:first) == ["hide"]
}

const prices = 100

// The players take turns to name a price, and never agree.
fn haggle(round: Int) -> Turn<Int> {
  actions = List.filled_by(prices, price => Action { name: "offer {price}", next: round + 1 })
  :decision(Decision { player: Player.all[round % 2], view: "round {round}", actions })
}

test "a wide, endless game is stopped once it has offered max_positions positions" {
  var offered = 0
  expect Game.new(0, max_positions: 1000, rules: round => {
    offered += prices
    haggle(round)
  }) fails Refusal { problem: :too_many_positions, .. }

  expect offered == 1000
}

fn successors(tree: Tree) -> List<Tree> {
  match tree {
    :pay(_) => []
    :draw(branches) => branches.filter(branch => branch.0 > 0.0).map(branch => branch.1)
    :ask(_, _, branches) => branches.map(branch => branch.1)
  }
}

fn positions(tree: Tree) -> Int { 1 + successors(tree).sum(next => positions(next)) }

test "the rules aren't asked again once they have named more than max_positions" (
  seed: u32,
  limit: u8,
) {
  var named = 1
  _ = Game.new(random_game(seed), max_positions: limit, rules: tree => {
    expect named <= limit
    named += successors(tree).size
    turn(tree)
  }) catch refusal {
    expect refusal.problem == :too_many_positions and named > limit
  }
}

test "a game fits a limit of just its own size" (seed: u32) {
  tree = random_game(seed)
  size = positions(tree)
  expect Game.new(tree, turn, max_positions: size) succeeds
  expect Game.new(tree, turn, max_positions: size - 1) fails Refusal {
    problem: :too_many_positions,
    ..,
  }
}

fn longest_play(tree: Tree) -> Int {
  successors(tree).map(next => 1 + longest_play(next)).max() else 0
}

test "a game fits a max_depth of just its longest play, and any that fits gives one result" (
  seed: u32,
) {
  tree = random_game(seed)
  longest = longest_play(tree)
  expected = solve(tree.game(), 3)
  for max_depth in [longest, Int.max_value()] {
    expect solve(Game.new(tree, turn, max_depth: max_depth), 3) == expected
  }

  for max_depth in 0..longest {
    expect Game.new(tree, turn, max_depth: max_depth) fails Refusal { problem: :too_deep, path }
      and path.size == max_depth + 1
  }
}

type Bargain = offers(Size) | over(F64) | opening(Box<Turn<Bargain>>)

// The players take turns to accept or counter, and there's no last round.
fn bargain(state: Bargain) -> Turn<Bargain> {
  match state {
    :offers(count) => :decision(Decision {
      player: Player.all[count % 2],
      view: "counter ".repeat(count),
      actions: [
        Action { name: "accept", next: :over(1.0) },
        Action { name: "counter", next: :offers(count + 1) },
      ],
    })
    :over(payoff) => :payoff(payoff)
    :opening(turn) => turn.value
  }
}

fn accepted_after(counters: Size) -> List<Step> {
  List.filled(counters, Step.action("counter")) + [Step.action("accept")]
}

const complaint = "a play has more steps than max_depth allows, starting with "

test "an endless play is refused after 1,000 steps" {
  max_positions: Size? = each(none, 1_000_000)
  expect Game.new(Bargain.offers(0), max_positions: max_positions, rules: state => {
    // This stops a walk that would otherwise go on until memory is full.
    if state is :offers(count) { expect count <= 1000 }
    bargain(state)
  }) fails refusal
    and refusal == Refusal { problem: :too_deep, path: accepted_after(1000) }
    and "{refusal}" == complaint + "'counter', ".repeat(9) + "'counter'"
}

test "the rules aren't asked about a position that's too deep" {
  var asked = 0
  expect Game.new(Bargain.offers(0), max_depth: 3, rules: state => {
    asked += 1
    bargain(state)
  }) fails refusal and "{refusal}" == complaint + "'counter', 'counter', 'counter', 'accept'"

  expect asked == 7
}

test "a position that passes both limits is one too many" {
  (limit, problem) = each((8, Problem.too_many_positions), (9, Problem.too_deep))
  expect Game.new(Bargain.offers(0), bargain, max_positions: limit, max_depth: 3) fails refusal
    and refusal == Refusal { problem, path: accepted_after(3) }
}

test "a play may have 1,000 steps, and no more" {
  expect Game.new(1000, passing) succeeds
  expect Game.new(1001, passing) fails refusal
    and refusal == Refusal { problem: :too_deep, path: List.filled(1001, Step.action("pass")) }
}

test "a larger max_depth lets a longer play through" {
  report = solve(Game.new(200_000, passing, max_depth: 200_000), 1)
  expect report.value == 1.0 and report.gap == 0.0
}

expect Game.new(0, passing, max_depth: 0) succeeds

test "with room for no positions, the rules are never asked" {
  var asked = 0
  expect Game.new(Tree.pay(5.0), max_positions: 0, rules: tree => {
    asked += 1
    turn(tree)
  }) fails refusal and refusal == Refusal { problem: :too_many_positions, path: [] }

  expect asked == 0
}

test "a game that pays at its start fits one position and no steps" {
  report = solve(Game.new(Tree.pay(5.0), turn, max_positions: 1, max_depth: 0), each(0, 10))
  matchup = Matchup.new(report.first, report.second)
  expect matchup.value == 5.0 and Player.all.all(player => matchup.ranking(player).is_empty())
}

test "a negative max_depth panics" {
  sim.allow_panics(1)

  // A refusal is caught, so only a panic can stop the task.
  expect tasks.isolated(() => {
    _ = Game.new(Tree.pay(5.0), turn, max_depth: -1) catch _ {}
  }) fails _
}

test "an outcome is a step, and nothing counts after one of weight 0" {
  start = Bargain.opening(Box.of(Turn.chance([
    Outcome { next: Bargain.offers(0), weight: 0.0 },
    Outcome { next: Bargain.over(2.0), weight: 1.0 },
  ])))
  expect Game.new(start, bargain, max_depth: 0) fails refusal
    and refusal == Refusal { problem: :too_deep, path: [:outcome(1)] }
    and "{refusal}" == complaint + "outcome 1"
  expect solve(Game.new(start, bargain, max_depth: 1), 0).value == 2.0
}

fn pick(actions: List<Action<Bargain>>) -> Bargain {
  :opening(Box.of(Turn.decision(Decision { player: :first, view: "opening", actions })))
}

test "of a bad payoff and an endless play, the one that's listed first is reported" {
  bad = Action { name: "bad", next: Bargain.over(0.0 / 0.0) }
  talk = Action { name: "talk", next: Bargain.offers(0) }
  expect Game.new(pick([bad, talk]), bargain) fails Refusal { problem: :bad_payoff(_), path }
    and path == [Step.action("bad")]
  expect Game.new(pick([talk, bad]), bargain) fails refusal
    and refusal == Refusal { problem: :too_deep, path: [Step.action("talk")] + accepted_after(999) }
}

// A play that never ends has to be refused before its views fill memory.

import hidden_strategies {
  Action, Decision, Game, Matchup, Outcome, Player, Problem, Refusal, Step, Turn, solve,
}
import ./helpers/trees { turn }

type Bargain = offers(Size) | over(F64) | opening(Box<Turn<Bargain>>)

// The players take turns to accept or counter, and there's no last round.
fn bargain(state: Bargain) -> Turn<Bargain> {
  match state {
    :offers(count) => :decision(Decision {
      player: Player.all[count % 2],
      view: "counter ".repeat(count),
      actions: [
        Action { name: "accept", next: :over(1.0) },
        Action { name: "counter", next: :offers(count + 1) },
      ],
    })
    :over(payoff) => :payoff(payoff)
    :opening(turn) => turn.value
  }
}

fn accepted_after(counters: Size) -> List<Step> {
  List.filled(counters, Step.action("counter")) + [Step.action("accept")]
}

const complaint = "a play has more steps than max_depth allows, starting with "

test "an endless play is refused after 1,000 steps" {
  max_positions: Size? = each(none, 1_000_000)
  expect Game.new(Bargain.offers(0), max_positions: max_positions, rules: state => {
    // This stops a walk that would otherwise go on until memory is full.
    if state is :offers(count) { expect count <= 1000 }
    bargain(state)
  }) fails refusal
    and refusal == Refusal { problem: :too_deep, path: accepted_after(1000) }
    and "{refusal}" == complaint + "'counter', ".repeat(9) + "'counter'"
}

test "the rules aren't asked about a position that's too deep" {
  var asked = 0
  expect Game.new(Bargain.offers(0), max_depth: 3, rules: state => {
    asked += 1
    bargain(state)
  }) fails refusal and "{refusal}" == complaint + "'counter', 'counter', 'counter', 'accept'"

  expect asked == 7
}

test "a position that passes both limits is one too many" {
  (limit, problem) = each((8, Problem.too_many_positions), (9, Problem.too_deep))
  expect Game.new(Bargain.offers(0), bargain, max_positions: limit, max_depth: 3) fails refusal
    and refusal == Refusal { problem, path: accepted_after(3) }
}

// The first player can only pass, and wins 1 when no passes are left.
fn passing(left: Int) -> Turn<Int> {
  if left == 0 { return :payoff(1.0) }

  actions: List<Action<Int>> = [Action { name: "pass", next: left - 1 }]
  :decision(Decision { player: :first, view: "{left}", actions })
}

test "a play may have 1,000 steps, and no more" {
  expect Game.new(1000, passing) succeeds
  expect Game.new(1001, passing) fails refusal
    and refusal == Refusal { problem: :too_deep, path: List.filled(1001, Step.action("pass")) }
}

test "a larger max_depth lets a longer play through" {
  report = solve(Game.new(200_000, passing, max_depth: 200_000), 1)
  expect report.value == 1.0 and report.gap == 0.0
}

test "a matchup appraises every view of a long play" {
  report = solve(Game.new(200_000, passing, max_depth: 200_000), 0)
  matchup = Matchup.new(report.first, report.second)
  ranking = matchup.ranking(:first)
  expect ranking.size == 200_000 and ranking.map(found => found.view) == report.first.views()
  for found in ranking {
    expect found.frequency == 1.0 and found.leak == 0.0 and matchup.at(:first, found.view) == found
    expect found.worths["pass"] == 1.0 and found.best_worths["pass"] == 1.0
  }
}

expect Game.new(0, passing, max_depth: 0) succeeds

test "an outcome is a step, and nothing counts after one of weight 0" {
  start = Bargain.opening(Box.of(Turn.chance([
    Outcome { next: Bargain.offers(0), weight: 0.0 },
    Outcome { next: Bargain.over(2.0), weight: 1.0 },
  ])))
  expect Game.new(start, bargain, max_depth: 0) fails refusal
    and refusal == Refusal { problem: :too_deep, path: [:outcome(1)] }
    and "{refusal}" == complaint + "outcome 1"
  expect solve(Game.new(start, bargain, max_depth: 1), 0).value == 2.0
}

fn pick(actions: List<Action<Bargain>>) -> Bargain {
  :opening(Box.of(Turn.decision(Decision { player: :first, view: "opening", actions })))
}

test "of a bad payoff and an endless play, the one that's listed first is reported" {
  bad = Action { name: "bad", next: Bargain.over(0.0 / 0.0) }
  talk = Action { name: "talk", next: Bargain.offers(0) }
  expect Game.new(pick([bad, talk]), bargain) fails Refusal { problem: :bad_payoff(_), path }
    and path == [Step.action("bad")]
  expect Game.new(pick([talk, bad]), bargain) fails refusal
    and refusal == Refusal { problem: :too_deep, path: [Step.action("talk")] + accepted_after(999) }
}

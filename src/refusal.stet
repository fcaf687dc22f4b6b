// Why a game is refused, and where.

import ./rules { Player }
import ./side { Conflict }

// Regrets are sums of payoffs over every iteration and action. Up to this size they can't overflow.
pub const max_payoff = 1e270

// One step of a play: an action's name, or an outcome's index in its list.
pub type Step = action(Text) | outcome(Size)

pub data BadDecision { player: Player, view: Text, conflict: Conflict }

pub type Problem =
  | bad_payoff(F64)
  | bad_weights
  | bad_decision(BadDecision)
  | too_many_positions
  | too_deep

// The path leads from the start of the game to the position that has the problem.
pub data Refusal { problem: Problem, path: List<Step> }

Refusal is Shown {
  fn text(self) -> Text {
    steps = @path.map(step => step_text(step))
    place = if steps.is_empty() { "at the start" } else { "after {steps.join(", ")}" }

    match @problem {
      :bad_payoff(payoff) => "{place}: the payoff {payoff} isn't within {max_payoff} of 0"
      :bad_weights => "{place}: chance needs finite weights, none below 0 and one above 0"
      :bad_decision(BadDecision { player, view, conflict }) =>
        "{place}: the {player.name} player, who sees '{view}', {conflict_text(conflict)}"
      // The path of an endless game is long, and no one position is at fault.
      :too_many_positions => "the game has more positions than max_positions allows"
      :too_deep => {
        opening = steps.first_items(10).join(", ")
        "a play has more steps than max_depth allows, starting with {opening}"
      }
    }
  }
}

fn step_text(step: Step) -> Text {
  match step {
    :action(name) => "'{name}'"
    :outcome(index) => "outcome {index}"
  }
}

fn conflict_text(conflict: Conflict) -> Text {
  match conflict {
    :no_actions => "has no actions"
    :repeated_action(name) => "is offered '{name}' twice"
    :different_actions(names) =>
      "is offered other actions in a look-alike situation: '{names.join("', '")}'"
    :forgotten_move => "has forgotten something: a view has to tell apart all that they saw and did"
  }
}

// Solves Kuhn poker, and prints how to play it.

import hidden_strategies { Solver, Strategy }
import ./kuhn

fn print_strategy(strategy: Strategy) {
  Console.print("\nThe {strategy.player.name} player:")
  for (view, mix) in strategy.mixes().into_list().sorted_by(entry => entry.0) {
    parts = mix.map((action, probability) => "{action.pad_end(5)} {probability.to_fixed(2)}")
    Console.print("  {view.pad_end(16)} {parts.join("   ")}")
  }
}

fn main() {
  var solver = Solver.new(kuhn.game())
  for batch in [0, 10, 90, 900, 9000] {
    solver.run(batch)
    Console.print(
      "After {solver.iterations} iterations, the gap is {solver.report().gap.to_fixed(5)}"
    )
  }

  report = solver.report()
  print_strategy(report.first)
  print_strategy(report.second)
  Console.print("\nThe first player wins {report.value.to_fixed(4)} a hand.")
  Console.print("A perfect opponent wins {report.against_first.value.to_fixed(4)} from the first,")
  Console.print("and {report.against_second.value.to_fixed(4)} from the second.")
}

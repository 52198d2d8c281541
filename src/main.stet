must only panic explicitly

import cli
import io
import terminal
import ./notebook { Notebook }
import ./prompt
import ./race { Race }

// Race three bluffing dung beetles uphill, bidding pieces of your own ball.
data Options {
  seed: u64?,  // replay a race: the same seed and answers give the same result
}

Options is cli.Cli { seed as "--seed N" }

fn main() -> u8 {
  options = cli.read<Options>("boast-and-shove") catch e { return cli.report(e) }
  seed = options.seed else u64(Random.below(1_000_000))
  var game = Race.new(seed, terminal.palette(:output)), input = io.stdin(), notes = Notebook.new()

  Console.print("BOAST AND SHOVE\n")
  Console.print(prompt.rules)
  game.play(edit input, edit notes) catch e {
    match e {
      prompt.Left(_) => Console.print("You roll your ball off home.")
      io.Error(reason) => return io.report(1, "boast-and-shove: {reason}")
    }
  }

  Console.print("To run this race again, use --seed {seed}")
  0
}

must only panic explicitly

import cli
import io
import terminal
import ./notebook { Notebook }
import ./prompt
import ./race { Race }
import ./tally { Tally }

// Race three bluffing dung beetles uphill, bidding pieces of your own ball.
data Options {
  seed: u64?,  // replay a race: the same seed and answers give the same result
}

Options is cli.Cli { seed as "--seed N" }

// Runs one race, and returns whether the player wants another.
fn hold_race(seed: u64, edit input: io.Reader, edit notes: Notebook, edit wins: Tally) -> Bool {
  var game = Race.new(seed, terminal.palette(:output))
  winner = game.play(edit input, edit notes) catch prompt.Left(_) {
    Console.print("You roll your ball off home.")
    return false
  }

  wins.add(winner)
  Console.print(wins.line())
  prompt.ask_to_race_again(edit input, notes)
}

fn hold_races(first_seed: u64) {
  var seed = first_seed, input = io.stdin(), notes = Notebook.new(), wins = Tally.new()
  loop {
    wants_another = hold_race(seed, edit input, edit notes, edit wins)
    Console.print("To run this race again, use --seed {seed}")
    if not wants_another { return }

    seed = seed +% 1  // 0 follows the largest seed.
    Console.print("\nRace {wins.races() + 1}")
  }
}

fn main() -> u8 {
  options = cli.read<Options>("boast-and-shove") catch e { return cli.report(e) }
  seed = options.seed else u64(Random.below(1_000_000))

  Console.print("BOAST AND SHOVE\n")
  Console.print(prompt.rules)
  hold_races(seed) catch e { return io.report(1, "boast-and-shove: {e}") }
  0
}

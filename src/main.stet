must only panic explicitly

import cli
import io
import terminal
import ./hill { Beetle }
import ./notebook { Notebook }
import ./prompt
import ./race { Race }
import ./tally { Tally }

// Race three bluffing dung beetles uphill, bidding pieces of your own ball.
data Options {
  seed: u64?,  // replay a race: the same seed and answers give the same result
}

Options is cli.Cli { seed as "--seed N" }

spec fn has_shown(seed: u64) -> Bool { Console.print("This race's seed is {seed}.") called }

// Runs one race, and returns whether the player wants another.
fn hold_race(seed: u64, edit input: io.Reader, edit notes: Notebook, edit wins: Tally) -> Bool {
  // The race starts from its seed and nothing else.
  claim Race.play.calls.size <= 1
  claim before Race.play(game, _, _) {
    last Race.new(from_seed, _) returned fresh and from_seed == seed and identical(game, fresh)
  }

  // You're shown that seed before you're asked anything, so it isn't lost however you leave.
  claim before prompt.ask_amount { has_shown(seed) }
  claim before prompt.ask_to_race_again { has_shown(seed) }
  claim never uses Stdin except [prompt.ask_amount, prompt.ask_to_race_again]

  // Unless you left in mid-race, your answer to "Race again?" decides whether there's another.
  claim if succeeds and result { last prompt.ask_to_race_again returned true }
  claim if succeeds and not result {
    Race.play failed prompt.Left(_) or last prompt.ask_to_race_again returned false
  }

  // Its winner gains one win, and a race that was left counts for nobody.
  claim every beetle: Beetle {
    wins.won_by(beetle) == (old wins).won_by(beetle) + if Race.play returned beetle { 1 } else { 0 }
  }

  Console.print("This race's seed is {seed}.")
  var game = Race.new(seed, terminal.palette(:output))
  winner = game.play(edit input, edit notes) catch prompt.Left(_) {
    Console.print("You roll your ball off home.")
    return false
  }

  wins.add(winner)
  Console.print(wins.line())
  prompt.ask_to_race_again(edit input, notes)
}

fn hold_races(first_seed: u64) {
  // There's only another race if you ask for it, and its seed is one more than the last.
  claim before hold_race(next_seed, _, _, _) {
    if hold_race never called {
      next_seed == first_seed
    } else {
      last hold_race(last_seed, _, _, _) returned true
        and next_seed == if last_seed == u64.max_value() { 0 } else { last_seed + 1 }
    }
  }

  // The game goes on until you stop it, with the notebook and the tally that the last race left.
  claim if succeeds { last hold_race returned false }
  claim before hold_race(_, _, next_notes, next_wins) {
    hold_race never called
      or (last hold_race(_, _, last_notes, last_wins) returned _
        and identical(next_notes, last_notes)
        and next_wins == last_wins)
  }

  var seed = first_seed, input = io.stdin(), notes = Notebook.new(), wins = Tally.new()
  loop {
    wants_another = hold_race(seed, edit input, edit notes, edit wins)
    Console.print("To run this race again, use --seed {seed}")
    if not wants_another { return }

    seed = seed +% 1  // 0 follows the largest seed.
    Console.print("\nRace {wins.races() + 1}")
  }
}

fn main() -> u8 {
  options = cli.read<Options>("boast-and-shove") catch e { return cli.report(e) }
  seed = options.seed else u64(Random.below(1_000_000))

  Console.print("BOAST AND SHOVE\n")
  Console.print(prompt.rules)
  hold_races(seed) catch e { return io.report(1, "boast-and-shove: {e}") }
  0
}

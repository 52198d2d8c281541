// Helpers that run the game, and make up what to type. Call them inside `with_game`.
import random
import server/scenarios { run_command }
import ../referee
import ../voices

pub type Small = Int where 0 <= it <= 12

// All that the game prints when this input is piped into it.
pub fn printed(seed: u64, input: Str) -> Text {
  ended = run_command("--seed {seed}", input: input)
  expect ended.exit_code == 0 and ended.stderr == ""
  ended.stdout
}

pub const bruno_hint = voices.ending(:bruno).join("\n")

// The same as `printed`, once the referee has checked it.
pub fn refereed(seed: u64, input: Str) -> Text {
  output = printed(seed, input)
  referee.check_races(input, output, bruno_hint)
  output
}

// Mostly small amounts, since those tie with the rivals' bids. Some are more than the ball.
pub fn varied_answers(seed: Int) -> Text {
  var rng = random.new(seed)
  answers = ["0", "1", "1", "2", "2", "3", "3", "4", "4", "5", "6", "9", "20", "all"]
  List.filled_by(1000, _ => answers[rng.below(answers.size)]).join("\n")
}

// Puts a request for notes before about one line in three.
pub fn with_notes(input: Str, seed: Int) -> Text {
  var rng = random.new(seed)
  requests = ["notes", "notes Bruno", "notes Dot", "notes Vesper"]
  input.lines()
    .map(line => {
      if rng.below(3) == 0 { "{requests[rng.below(4)]}\n{line}\n" } else { "{line}\n" }
    })
    .join("")
}

// Puts "undo" before about one line in four, and sometimes twice.
pub fn with_undos(input: Str, seed: Int) -> Text {
  var rng = random.new(seed)
  input.lines().map(line => "undo\n".repeat(max(rng.below(8) - 5, 0)) + "{line}\n").join("")
}

// The lines of `input` that the race asked for, and then `extra` more.
pub fn answers_used(seed: u64, input: Str, extra: Size = 0) -> Text {
  asked = printed(seed, input).count("? (0-")
  input.lines()[..asked + extra].map(line => "{line}\n").join("")
}

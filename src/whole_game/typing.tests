// Helpers that run the game, and make up what to type. Call them inside `with_game`.
import random
import server/scenarios { run_command }
import ../referee
import ../voices
import ./reading { replies }

pub type Small = Int where 0 <= it <= 12

// All that the game prints when this input is piped into it.
pub fn printed(seed: u64, input: Str) -> Text {
  ended = run_command("--seed {seed}", input: input)
  expect ended.exit_code == 0 and ended.stderr == ""
  ended.stdout
}

pub const bruno_hint = voices.ending(:bruno).join("\n")

// The same as `printed`, once the referee has checked it.
pub fn refereed(seed: u64, input: Str) -> Text {
  output = printed(seed, input)
  referee.check_races(input, output, bruno_hint)
  output
}

// The answers that boast 0 and bid 0 for this many turns.
pub fn idle(turns: Size) -> Text { "0\n0\n".repeat(turns) }

pub const largest_seed = u64.max_value()

// The answers that play a whole race in that way, with none left over. These seeds were picked
// because such a race is short on them, or because they follow one that is.
pub fn idle_race(seed: u64) -> Text {
  match seed {
    36 => idle(turns: 10)                   // Dot wins.
    271 => idle(turns: 10)                  // Bruno wins.
    272 => idle(turns: 16)                  // Vesper wins.
    284 => idle(turns: 10)                  // Vesper wins.
    typing.largest_seed => idle(turns: 15)  // Vesper wins.
    0 => idle(turns: 20)                    // Bruno wins.
    else => panic("this seed isn't listed")
  }
}

// Lets a test put each line that it types beside the reply. Every look at the output runs the game
// afresh, with all that has been typed so far piped into it.
pub type Session { seed: u64, typed: Text }

pub fn Session.new(seed: u64, typed: Str = "") -> Session { Session { seed, typed } }

// A session that has come to its first "Race again?".
pub fn Session.after_idle_race(seed: u64) -> Session { Session(seed, idle_race(seed)) }

pub fn Session.output(self) -> Text { printed(@seed, @typed) }

pub fn Session.type_lines(edit self, lines: Str) { @typed.add(lines) }

// What's printed after the last line that was typed, up to the next question.
pub fn Session.last_reply(self) -> Text { replies(@output())[@typed.count("\n") - 1] }

pub fn Session.reply_to(edit self, line: Str) -> Text {
  @type_lines("{line}\n")
  @last_reply()
}

// What's printed if the input ends at the question that's now being asked.
pub fn Session.reply_to_end_of_input(self) -> Text {
  [reply] = replies(@output())[@typed.count("\n")..] else panic("one question should be open")
  reply
}

// Whether the last line that was typed ended the game, so that even a "yes" would change nothing.
pub fn Session.has_ended(self) -> Bool {
  output = @output()
  replies(output).size == @typed.count("\n") and printed(@seed, @typed + "yes\n") == output
}

// Mostly small amounts, since those tie with the rivals' bids. Some are more than the ball.
pub fn varied_answers(seed: Int) -> Text {
  var rng = random.new(seed)
  answers = ["0", "1", "1", "2", "2", "3", "3", "4", "4", "5", "6", "9", "20", "all"]
  List.filled_by(1000, _ => answers[rng.below(answers.size)]).join("\n")
}

// Puts a request for notes before about one line in three.
pub fn with_notes(input: Str, seed: Int) -> Text {
  var rng = random.new(seed)
  requests = ["notes", "notes Bruno", "notes Dot", "notes Vesper"]
  input.lines()
    .map(line => {
      if rng.below(3) == 0 { "{requests[rng.below(4)]}\n{line}\n" } else { "{line}\n" }
    })
    .join("")
}

// Puts "undo" before about one line in four, and sometimes twice.
pub fn with_undos(input: Str, seed: Int) -> Text {
  var rng = random.new(seed)
  input.lines().map(line => "undo\n".repeat(max(rng.below(8) - 5, 0)) + "{line}\n").join("")
}

// The lines of `input` that the race asked for, and then `extra` more.
pub fn answers_used(seed: u64, input: Str, extra: Size = 0) -> Text {
  asked = printed(seed, input).count("? (0-")
  input.lines()[..asked + extra].map(line => "{line}\n").join("")
}

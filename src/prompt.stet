// Asks the player for an amount, or whether to race again, a whole line at a time.
import io
import ./hill { Dung, summit }
import ./notebook { Notebook, Scene }
import ./rivals { Rival }

// The player quit, or the input ended.
pub data Left {}

pub const rules = """
  Each turn has one good line up the slope. First to the top, {summit} ledges up, wins.
    * Everyone BOASTS how much of their ball they'll spend, then BIDS in secret.
    * The highest bidder climbs a ledge, and is the only one who pays.
    * The payment sticks to the nearest beetle below. If it rolls past everyone,
      it waits in a heap. The next beetle to end a later turn alone in last place
      scoops it up, unless she won that turn's bid.
    * Bid under your boast, and you slip a ledge if anyone's bid equals yours.
    * A tie goes to the loudest boast that was kept, then to the lower beetle,
      then to whoever boasted first.
  Your rivals seal their bids before you make yours, and they all have habits.
  Type a number or "all". You can also type "notes", "help" or "quit".
  To take back a mistyped boast, type "undo" when you're asked for your bid.
  """

// Case and surrounding spaces don't matter at any question.
fn cleaned(line: [u8]) -> Text { line.trim().lower_ascii().utf8_lossy() }

// What can be typed at any question.
type Command = notes(about: List<Rival>) | help | quit

fn command_in(typed: Str) -> Command? {
  match typed.words().list()[..] {
    ["notes"] => :notes(copy Rival.all[..])
    ["notes", name] => :notes([try Rival.from_name(name)])
    ["help" | "h" | "?"] => :help
    ["quit" | "q"] => :quit
    else => none
  }
}

fn obey(command: Command, notes: Notebook, scene: Scene) {
  match command {
    :notes(about) => Console.print(notes.lines(about, scene).join("\n"))
    :help => Console.print(rules)
    :quit => fail Left {}
  }
}

// The answers that end a question about a boast or a bid.
pub type TurnAnswer = amount(Dung) | undo

// A number may have a sign here, so `+3` is an amount, though it isn't one at "Race again?".
fn turn_answer_in(typed: Str, ball: Dung, limit: Dung) -> TurnAnswer? {
  if typed == "undo" { return :undo }
  if typed == "all" { return :amount(ball) }
  if typed.to_int() is some(number) and 0 <= number <= limit { :amount(number) } else { none }
}

spec fn spells_undo(line: [u8]) -> Bool { line.trim().lower_ascii().utf8_lossy() == "undo" }

spec fn spells(line: [u8], ball: Dung, amount: Int) -> Bool {
  word = line.trim().lower_ascii().utf8_lossy()
  if word == "all" { amount == ball } else { word.to_int() == amount }
}

spec fn has_replied(ball: Dung, limit: Dung) -> Bool {
  last io.Reader.read_line returned some(line)
    and (spells_undo(line) or any amount in 0..=limit { spells(line, ball, amount) })
}

// Asks until it gets a number from 0 to `limit`, `all`, which stands for `ball`, or `undo`.
pub fn ask_amount(
  edit input: io.Reader,
  question: Str,
  ball: Dung,
  limit: Dung,
  notes: Notebook,
  scene: Scene,
) -> TurnAnswer {
  require ball <= limit
  claim if succeeds and result is :amount(amount) { amount <= limit }
  claim if succeeds {
    last io.Reader.read_line returned some(line) and match result {
      :amount(amount) => spells(line, ball, amount)
      :undo => spells_undo(line)
    }
  }

  // The first line that gives an amount or `undo` is the answer. It's never dropped or asked for
  // again.
  claim before io.Reader.read_line { not has_replied(ball, limit) }
  claim if not succeeds { not has_replied(ball, limit) }

  loop {
    Console.print("{question} (0-{limit})")
    line = input.read_line() else fail Left {}
    typed = cleaned(line)
    if turn_answer_in(typed, ball, limit) is some(answer) { return answer }

    match command_in(typed) {
      some(command) => obey(command, notes, scene)
      none => Console.print("Type a whole number from 0 to {limit}, or all, notes, help or quit.")
    }
  }
}

// At "Race again?", an amount is most likely a slip. But piped races are given more amounts than
// they need, and still have to end.
const amounts_to_stop = 3

// The answers that count at "Race again?".
type RaceAgainAnswer = yes | no | stray_amount

// Unlike an amount during a race, a stray one may be of any size, and can't have a sign. That's
// meant: `+3` is asked for again here, and doesn't count toward stopping.
fn race_again_answer_in(typed: Str) -> RaceAgainAnswer? {
  if typed is "yes" | "y" { return :yes }
  if typed is "no" | "n" { return :no }
  is_digits = not typed.is_empty() and typed.bytes.all(byte => byte.is_digit())
  if typed == "all" or is_digits { :stray_amount } else { none }
}

spec fn spells_yes(line: [u8]) -> Bool { line.trim().lower_ascii().utf8_lossy() is "yes" | "y" }

// No amount counts as `quit`, whatever `command_in` makes of it.
spec fn spells_stop(line: [u8]) -> Bool {
  word = line.trim().lower_ascii().utf8_lossy()
  (word is "no" | "n") or (not spells_amount(line) and command_in(word) is some(:quit))
}

spec fn spells_amount(line: [u8]) -> Bool {
  word = line.trim().lower_ascii().utf8_lossy()
  word == "all" or (word.size > 0 and every byte in word.bytes { '0' <= byte <= '9' })
}

spec fn amounts_typed() -> Int {
  io.Reader.read_line.calls.count(call => call.result is some(some(line)) and spells_amount(line))
}

spec fn has_said_yes() -> Bool {
  last io.Reader.read_line returned some(line) and spells_yes(line)
}

spec fn has_asked_to_stop() -> Bool {
  amounts_typed() >= 3
    or last io.Reader.read_line returned none
    or (last io.Reader.read_line returned some(line) and spells_stop(line))
}

pub fn ask_to_race_again(edit input: io.Reader, notes: Notebook) -> Bool {
  // Stopping costs you your notebook and your tally, so one or two stray amounts never do it.
  claim if succeeds {
    if result { has_said_yes() } else { has_asked_to_stop() }
  }

  claim if fails { io.Reader.read_line failed }

  // Nothing is read once you've decided, so an endless supply of amounts stops the game.
  claim before io.Reader.read_line { not has_said_yes() and not has_asked_to_stop() }

  var amounts = 0
  loop {
    invariant amounts == amounts_typed() and 0 <= amounts < amounts_to_stop

    Console.print("Race again? (yes or no)")
    line = input.read_line() else return false
    typed = cleaned(line)
    match race_again_answer_in(typed) {
      some(:yes) => return true
      some(:no) => return false
      some(:stray_amount) => {
        amounts += 1
        if amounts == amounts_to_stop { return false }
        Console.print("The race is over. Type yes to race again, or no to stop.")
      }
      none => match command_in(typed) {
        some(command) => obey(command, notes, :between_races) catch Left(_) { return false }
        none => Console.print("Type yes, no, notes, help or quit.")
      }
    }
  }
}

fn turn_answer(line: [u8], ball: Dung = 12, limit: Dung = 12) -> TurnAnswer? {
  turn_answer_in(cleaned(line), ball, limit)
}

fn race_again_answer(line: [u8]) -> RaceAgainAnswer? { race_again_answer_in(cleaned(line)) }

// An answer is looked for first, so a command has to be none of those.
fn command(line: [u8]) -> Command? {
  expect turn_answer(line) is none and race_again_answer(line) is none
  command_in(cleaned(line))
}

fn is_unusable_in_a_turn(line: [u8], limit: Dung = 12) -> Bool {
  turn_answer(line, ball: limit, limit: limit) is none and command_in(cleaned(line)) is none
}

fn is_unusable_after_a_race(line: [u8]) -> Bool {
  race_again_answer(line) is none and command_in(cleaned(line)) is none
}

test "every amount can be typed, and is refused only above the limit" {
  for limit in 0..=48 {
    for amount in 0..=48 {
      if amount <= limit {
        expect turn_answer("{amount}", ball: limit, limit: limit) == :amount(amount)
      } else {
        expect is_unusable_in_a_turn("{amount}", limit)
      }
    }
  }
}

expect turn_answer(" 7 ") == :amount(7)
expect turn_answer("+3") == :amount(3)
expect turn_answer("ALL", ball: 0, limit: 1) == :amount(0)
expect turn_answer("1", ball: 0, limit: 1) == :amount(1)
expect turn_answer(each("undo", " UNDO\t")) == :undo
expect is_unusable_in_a_turn(each("13", "-1", "", "2.5", "three", "99999999999999999999"))
expect is_unusable_in_a_turn(each("u", "undo 1", "undoo"))
expect is_unusable_in_a_turn([0xff])

expect command(each("notes", " Notes\t")) == :notes([:bruno, :dot, :vesper])
expect command(" NOTES  Vesper ") == :notes([:vesper])
expect is_unusable_in_a_turn(each("notes you", "notes d", "notes dot bruno", "notesdot"))

expect race_again_answer(each("yes", "y", " YES ")) == :yes
expect race_again_answer(each("no", "N")) == :no
expect race_again_answer(each("All", "0", " 007 ", "99999999999999999999")) == :stray_amount

expect is_unusable_after_a_race(
  each("", " ", "maybe", "yes please", "-1", "+3", "2.5", "1 2", "notes you", "undo")
)

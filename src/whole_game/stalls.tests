// Races that drag on, and how Bruno ends them.
import server/scenarios { becomes_true, start_command }
import ../main { with_game }
import ../referee
import ./reading { printed_turn, printed_turns }
import ./typing { bruno_hint, refereed }

// Gives the same boast and bid each turn, or the most that's allowed if that's less. A race
// that's won is shown to the referee, who otherwise sees hardly any long ones. This doesn't use
// test/simulation.stet, because it types at the real game, and goes by the limits that are printed.
fn is_won_within(turns: Int, seed: Int, boast: Int, bid: Int) -> Bool {
  game = start_command("--seed {seed}")
  var seen = 0, typed = List<Text>()
  for _ in 0..turns {
    for amount in [boast, bid] {
      expect becomes_true(1s, () => game.stdout().size > seen)
      output = game.stdout()
      if output.contains(" WIN") {
        referee.check_races(typed.join(""), output, bruno_hint)
        return true
      }

      seen = output.size
      (_, some(range)) = output.cut_last('-') else panic("a question ends with its range")
      limit = range.trim_suffix(")\n").to_int() else panic("a range ends with a number")
      answer = "{min(amount, limit)}\n"
      game.type_text(answer)
      typed.push(answer)
    }
  }

  false
}

// The turns on which Bruno boasted 0, by their numbers.
fn turns_with_no_boast(output: Str) -> List<Int> {
  var numbers = List<Int>()
  for at, turn in printed_turns(output) {
    if turn.contains("Bruno  boasts 0.") { numbers.push(at + 1) }
  }

  numbers
}

test "a rich rival gets past an empty-handed leader, and the race ends" with scenarios {
  with_game(() => { expect is_won_within(100, seed: 733, boast: 3, bid: 2) })
}

test "a race ends even if you and Bruno keep blocking Vesper at the last ledge" with scenarios {
  with_game(() => {
    expect is_won_within(100, seed: 17185, boast: 1, bid: 48)
    expect is_won_within(100, seed: 1896, boast: 3, bid: 16)
    expect is_won_within(100, seed: 425352, boast: 2, bid: 48)
    expect is_won_within(100, seed: 388766, boast: 1, bid: 9)
  })
}

test "a race ends even if you and Bruno keep catching each other below the last ledge"
    with scenarios {
  with_game(() => {
    expect is_won_within(200, seed: 14888992, boast: 3, bid: 48)
    expect is_won_within(200, seed: 58296087, boast: 48, bid: 48)
    expect is_won_within(200, seed: 42230051, boast: 5, bid: 46)
  })
}

test "a race ends even if it goes round in a circle before anyone has reached the last ledge"
    with scenarios {
  with_game(() => {
    expect is_won_within(200, seed: 159586630, boast: 5, bid: 46)
    expect is_won_within(200, seed: 201171652, boast: 2, bid: 46)
  })
}

test "a race that's only slow is hurried too, and ends on turn 107" with scenarios {
  with_game(() => {
    expect is_won_within(108, seed: 943571, boast: 4, bid: 3)
    expect not is_won_within(107, seed: 943571, boast: 4, bid: 3)
  })
}

test "the referee counts a long standoff to the same turn as Bruno does" with scenarios {
  with_game(() => {
    output = refereed(17185, "1\nall\n".repeat(100))
    expect turns_with_no_boast(output) == [71, 72]
    expect printed_turn(output, 72).contains("VESPER WINS")
  })
}

test "Bruno boasts 0 from turn 101 until the race is over" with scenarios {
  with_game(() => {
    output = refereed(943571, "4\n3\n".repeat(107))
    expect turns_with_no_boast(output) == [101, 102, 103, 104, 105, 106, 107]
    expect printed_turn(output, 107).contains("BRUNO WINS")
  })
}

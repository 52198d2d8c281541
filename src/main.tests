// These tests run the real main on a simulated machine.
import server/scenarios { CommandResult, becomes_true, run_command, start_command }
import ./referee
import ./whole_game/reading {
  poster_row, printed_turn, printed_turns, replies, rival_bids, without_notes,
}
import ./whole_game/typing {
  Small, answers_used, bruno_hint, printed, refereed, varied_answers, with_notes, with_undos,
}

pub fn with_game(scene: fn()) { scenarios.run(main, autostart: false, scene) }

test "the rivals' tells and bids are the same whatever you bid" (seed: u8, boast: Small, bid: Small)
    with scenarios {
  with_game(() => {
    expect rival_bids(printed(seed, "{boast}\n{bid}\n"))
      == rival_bids(printed(seed, "{boast}\n0\n"))
  })
}

test "each question is printed before its answer is read" with scenarios {
  with_game(() => {
    game = start_command("--seed 1")
    expect becomes_true(1s, () => game.stdout().ends_with("What do you boast? (0-12)\n"))
    game.type_text("4\n")
    expect becomes_true(1s, () => {
      game.stdout().ends_with("You boasted 4. What do you really bid? (0-12)\n")
    })

    game.type_text("quit\n")
    expect game.wait_for_exit(1s) == 0
  })
}

test "a mistake or a call for help asks again, and changes nothing" with scenarios {
  with_game(() => {
    complaint = "Type a whole number from 0 to 12, or all, notes, help or quit.\n"
    again = "What do you boast? (0-12)\n"
    muddled = printed(1, "13\n\nhelp\n3\r\n3\n")
    expect muddled.replace(complaint + again, "").replace(prompt.rules + "\n" + again, "")
      == printed(1, "3\n3\n")
    expect muddled.count(complaint) == 2
  })
}

test "quitting, or the end of the input, leaves the race" with scenarios {
  with_game(() => {
    expect printed(5, each("", "3\n", "q\n3\n", "3\nquit\n"))
      .ends_with("You roll your ball off home.\nTo run this race again, use --seed 5\n")
  })
}

test "color is for terminals, unless NO_COLOR is set" with scenarios {
  with_game(() => {
    expect not printed(1, "3\n3\n").contains("\u{1b}")
    expect run_command("", input: "3\n3\nq\n", has_terminal: true).stdout.contains("\u{1b}[95m")
    expect not run_command("NO_COLOR=1", input: "3\n3\nq\n", has_terminal: true).stdout
      .contains("\u{1b}")
  })
}

test "a bad option is refused" with scenarios {
  with_game(() => {
    expect run_command("--seed dung").exit_code == 2
    expect run_command("--help").stdout.contains("--seed")
  })
}

// Reads the hills back from the output, as a player would see them.
test "every hill that's shown has 48 dung, and the beetle at the top is named the winner" (
  seed: u16,
  answer: Small,
) with scenarios {
  with_game(() => {
    output = printed(seed, "{answer}\nall\n0\n".repeat(300))
    expect output.lines().all(line => line.char_count() <= 80)

    hills = output.split_text("  TOP ").list()[1..].map(rest => rest.lines()[..6].join(" "))
    for shown in hills { expect dung_in(shown) == 48 }

    on_top = hills.map(shown => shown.words().list()[1])
    expect on_top[..on_top.size - 1].all(word => word == "4")
    expect output.contains("\n{on_top[on_top.size - 1].upper_ascii()} WIN")
  })
}

fn dung_in(shown: Str) -> Int {
  marked = shown.replace("·", "#").replace("•", "#").replace("●", "#").replace("heap: ", "#")
  marked.replace(")", "").split('#').list()[1..].sum(rest => {
    rest.cut(' ').0.to_int() else panic("a number follows each mark")
  })
}

test "the tells that are printed agree with the posters, all through a race" (
  seed: u16,
  answer: Small,
) with scenarios {
  with_game(() => {
    var vesper_was_passed = false
    for turn in printed_turns(printed(seed, "{answer}\nall\n0\n".repeat(300))) {
      expect turn.contains("dances on her ball") == (poster_row(turn, "Dot").1 >= 5)

      (vesper_boast, vesper_bid) = poster_row(turn, "Vesper")
      expect (vesper_bid < vesper_boast) == vesper_was_passed

      (bruno_boast, bruno_bid) = poster_row(turn, "Bruno")
      if turn.contains("lowers his horn") {
        expect bruno_bid > poster_row(turn, "Dot").0
      } else {
        expect bruno_bid == max(bruno_boast - 1, 0)
      }

      vesper_was_passed =
        turn.lines().any(line => line.starts_with("Just passed:") and line.contains("Vesper"))
    }
  })
}

test "the rivals remember that you broke your word" with scenarios {
  with_game(() => {
    output = printed(4, "12\n0\n12\n0\n")
    expect not printed_turn(output, 1).contains("lowers his horn")
    expect printed_turn(output, 2).contains("lowers his horn")
  })
}

// The rivals' boasts on the last turn that's printed, in their speaking order.
fn last_boasts(output: Str) -> List<Text> {
  boasts = output.lines().filter(line => line.contains(" boasts "))
  boasts.last_items(3).map(line => line.words().list()[..3].join(" "))
}

test "a rich Vesper keeps trying when a poor beetle nears the top" with scenarios {
  with_game(() => {
    // You have nothing, and she has 15.
    expect last_boasts(printed(2963, "3\n".repeat(8)))
      == ["Bruno boasts 4.", "Dot boasts 2.", "Vesper boasts 4."]

    // Bruno has 1, and she has 17.
    expect last_boasts(printed(747, "0\n".repeat(8)))
      == ["Bruno boasts 1.", "Dot boasts 4.", "Vesper boasts 5."]

    // Bruno has 2, and she has 18.
    expect last_boasts(printed(2418, "0\n".repeat(10)))
      == ["Bruno boasts 2.", "Dot boasts 4.", "Vesper boasts 5."]
  })
}

test "Vesper tops the leader's ball by one, but not if hers only equals it" with scenarios {
  with_game(() => {
    // Bruno has 4, and she has 15.
    expect last_boasts(printed(1964, "0\n".repeat(10)))
      == ["Bruno boasts 3.", "Dot boasts 4.", "Vesper boasts 5."]

    // You both have 11.
    expect last_boasts(printed(2711, "3\n".repeat(16)))
      == ["Bruno boasts 3.", "Dot boasts 2.", "Vesper boasts 4."]
  })
}

// Gives the same boast and bid each turn, or the most that's allowed if that's less. A race
// that's won is shown to the referee, who otherwise sees hardly any long ones.
fn is_won_within(turns: Int, seed: Int, boast: Int, bid: Int) -> Bool {
  game = start_command("--seed {seed}")
  var seen = 0, typed = List<Text>()
  for _ in 0..turns {
    for amount in [boast, bid] {
      expect becomes_true(1s, () => game.stdout().size > seen)
      output = game.stdout()
      if output.contains(" WIN") {
        referee.check_races(typed.join(""), output, bruno_hint)
        return true
      }

      seen = output.size
      (_, some(range)) = output.cut_last('-') else panic("a question ends with its range")
      limit = range.trim_suffix(")\n").to_int() else panic("a range ends with a number")
      answer = "{min(amount, limit)}\n"
      game.type_text(answer)
      typed.push(answer)
    }
  }

  false
}

test "a rich rival gets past an empty-handed leader, and the race ends" with scenarios {
  with_game(() => { expect is_won_within(100, seed: 733, boast: 3, bid: 2) })
}

test "a race ends even if you and Bruno keep blocking Vesper at the last ledge" with scenarios {
  with_game(() => {
    expect is_won_within(100, seed: 17185, boast: 1, bid: 48)
    expect is_won_within(100, seed: 1896, boast: 3, bid: 16)
    expect is_won_within(100, seed: 425352, boast: 2, bid: 48)
    expect is_won_within(100, seed: 388766, boast: 1, bid: 9)
  })
}

test "a race ends even if you and Bruno keep catching each other below the last ledge"
    with scenarios {
  with_game(() => {
    expect is_won_within(200, seed: 14888992, boast: 3, bid: 48)
    expect is_won_within(200, seed: 58296087, boast: 48, bid: 48)
    expect is_won_within(200, seed: 42230051, boast: 5, bid: 46)
  })
}

test "a race ends even if it goes round in a circle before anyone has reached the last ledge"
    with scenarios {
  with_game(() => {
    expect is_won_within(200, seed: 159586630, boast: 5, bid: 46)
    expect is_won_within(200, seed: 201171652, boast: 2, bid: 46)
  })
}

test "a race that's only slow is hurried too, and ends on turn 107" with scenarios {
  with_game(() => {
    expect is_won_within(108, seed: 943571, boast: 4, bid: 3)
    expect not is_won_within(107, seed: 943571, boast: 4, bid: 3)
  })
}

test "a referee agrees with all that's printed in a race" (seed: u32, answers: u16) with scenarios {
  with_game(() => { _ = refereed(seed, varied_answers(answers)) })
}

test "the referee sees ties, heaps, slips and every winner" with scenarios {
  with_game(() => {
    var told = List.filled_by(100, seed => refereed(u64(seed), varied_answers(seed))).join("")

    // Varied answers seldom give a free climb, or win.
    told.add(refereed(44, "0\n".repeat(200)))
    told.add(refereed(5, "3\n3\n0\n".repeat(200)))

    events = [
      ", winning the tie",
      "It costs nothing",
      "sticks to you",
      "rolls past everyone",
      "(heap: ",
      "You scoop",
      "scoops",
      "You skid",
      "skids",
      "You slip",
      "slips",
      " bluff",
      "Type a whole number",
      "YOU ·0",
      "YOU WIN",
      "BRUNO WINS",
      "DOT WINS",
      "VESPER WINS",
    ]

    expect events.filter(event => not told.contains(event)).is_empty()
  })
}

test "the referee counts a long standoff to the same turn as Bruno does" with scenarios {
  with_game(() => {
    turns = printed_turns(refereed(17185, "1\nall\n".repeat(100)))
    expect turns.first_where(turn => turn.contains("Bruno  boasts 0."))?.starts_with("71\n") == true
  })
}

const heap_rule: List<Text> = [
  "  * The payment sticks to the nearest beetle below. If it rolls past everyone,",
  "    it waits in a heap. The next beetle to end a later turn alone in last place",
  "    scoops it up, unless she won that turn's bid.",
]

test "a climber who is still alone in last place misses the heap, as the rules say" with scenarios {
  with_game(() => {
    output = printed(1293, "3\n2\n".repeat(15))
    expect printed_turn(output, 15).contains("YOU ●39  (heap: 2)\n")
    expect printed_turn(output, 15).contains("You climb to ledge 1.\n")
    expect printed_turn(output, 16).contains(`▒\__ YOU ●37` + "\n    0 ")
    expect printed_turn(output, 16).contains(`▒\__ (heap: 4)`)
    expect output.contains(heap_rule.join("\n"))
  })
}

test "dung that has just rolled down waits for a later turn, as the rules say" with scenarios {
  with_game(() => {
    output = printed(1, "4\n".repeat(8))
    expect printed_turn(output, 4).contains("The payment of 4 rolls past everyone")
    expect printed_turn(output, 5).contains(`▒\__ Bruno ●11  (heap: 4)`)
    expect output.contains(heap_rule.join("\n"))
  })
}

test "the rule about the heap is printed at the start, and for help at either question"
    with scenarios {
  with_game(() => {
    expect printed(4, "help\n3\nhelp\nquit\n").count("\n{heap_rule.join("\n")}\n  * ") == 3
  })
}

test "Bruno tops a bid that nobody boasted, and the fly says so when he wins" with scenarios {
  with_game(() => {
    output = printed(35, "0\n4\n".repeat(12))
    turn = printed_turn(output, 4)
    expect ["Bruno", "Dot", "Vesper", "You"].map(name => poster_row(turn, name).0) == [2, 3, 2, 0]
    expect turn.contains("lowers his horn") and poster_row(turn, "Bruno").1 == 5
    expect output.lines().last_items(8).map(line => Text(line)) == [
      "BRUNO WINS. \"Smaller hill than I'm used to.\"",
      "  A fly whispers: horn down, he bids one over the loudest boast but his own.",
      "  If you didn't bid your boast last turn, he takes that bid for your boast now.",
      "  He counts no boast as more than its ball.",
      "  Horn up, he bids one under his own boast, but never below 0.",
      "Races won: Bruno 1, Dot 0, Vesper 0, you 0.",
      "Race again? (yes or no)",
      "To run this race again, use --seed 35",
    ]
  })
}

test "Bruno doesn't top his own boast, or one of yours that follows a lie" with scenarios {
  with_game(() => {
    turn = printed_turn(printed(1391, "3\n2\n".repeat(9)), 6)
    expect ["Bruno", "Dot", "Vesper", "You"].map(name => poster_row(turn, name).0) == [4, 1, 1, 3]
    expect turn.contains("lowers his horn") and poster_row(turn, "Bruno").1 == 3
  })
}

test "the fly gives Vesper's whole habit when she wins" with scenarios {
  with_game(() => {
    expect refereed(284, "0\n".repeat(20)).contains(
      [
        "VESPER WINS. \"I never doubted me.\"",
        "  A fly whispers: she bids her boast, or half (rounded down) if just passed.\n",
      ].join("\n")
    )
  })
}

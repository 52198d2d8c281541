// These tests run the real main on a simulated machine.
import server/scenarios { CommandResult, becomes_true, run_command, start_command }
import ./whole_game/reading {
  poster_row, printed_turn, printed_turns, replies, rival_bids, without_notes,
}
import ./whole_game/typing {
  Small, answers_used, bruno_hint, printed, refereed, varied_answers, with_notes, with_undos,
}

pub fn with_game(scene: fn()) { scenarios.run(main, autostart: false, scene) }

test "each question is printed before its answer is read" with scenarios {
  with_game(() => {
    game = start_command("--seed 1")
    expect becomes_true(1s, () => game.stdout().ends_with("What do you boast? (0-12)\n"))
    game.type_text("4\n")
    expect becomes_true(1s, () => {
      game.stdout().ends_with("You boasted 4. What do you really bid? (0-12)\n")
    })

    game.type_text("quit\n")
    expect game.wait_for_exit(1s) == 0
  })
}

test "a mistake or a call for help asks again, and changes nothing" with scenarios {
  with_game(() => {
    complaint = "Type a whole number from 0 to 12, or all, notes, help or quit.\n"
    again = "What do you boast? (0-12)\n"
    muddled = printed(1, "13\n\nhelp\n3\r\n3\n")
    expect muddled.replace(complaint + again, "").replace(prompt.rules + "\n" + again, "")
      == printed(1, "3\n3\n")
    expect muddled.count(complaint) == 2
  })
}

test "quitting, or the end of the input, leaves the race" with scenarios {
  with_game(() => {
    expect printed(5, each("", "3\n", "q\n3\n", "3\nquit\n"))
      .ends_with("You roll your ball off home.\nTo run this race again, use --seed 5\n")
  })
}

test "color is for terminals, unless NO_COLOR is set" with scenarios {
  with_game(() => {
    expect not printed(1, "3\n3\n").contains("\u{1b}")
    expect run_command("", input: "3\n3\nq\n", has_terminal: true).stdout.contains("\u{1b}[95m")
    expect not run_command("NO_COLOR=1", input: "3\n3\nq\n", has_terminal: true).stdout
      .contains("\u{1b}")
  })
}

test "a bad option is refused" with scenarios {
  with_game(() => {
    expect run_command("--seed dung").exit_code == 2
    expect run_command("--help").stdout.contains("--seed")
  })
}

// Reads the hills back from the output, as a player would see them.
test "every hill that's shown has 48 dung, and the beetle at the top is named the winner" (
  seed: u16,
  answer: Small,
) with scenarios {
  with_game(() => {
    output = printed(seed, "{answer}\nall\n0\n".repeat(300))
    expect output.lines().all(line => line.char_count() <= 80)

    hills = output.split_text("  TOP ").list()[1..].map(rest => rest.lines()[..6].join(" "))
    for shown in hills { expect dung_in(shown) == 48 }

    on_top = hills.map(shown => shown.words().list()[1])
    expect on_top[..on_top.size - 1].all(word => word == "4")
    expect output.contains("\n{on_top[on_top.size - 1].upper_ascii()} WIN")
  })
}

fn dung_in(shown: Str) -> Int {
  marked = shown.replace("·", "#").replace("•", "#").replace("●", "#").replace("heap: ", "#")
  marked.replace(")", "").split('#').list()[1..].sum(rest => {
    rest.cut(' ').0.to_int() else panic("a number follows each mark")
  })
}

test "a referee agrees with all that's printed in a race" (seed: u32, answers: u16) with scenarios {
  with_game(() => { _ = refereed(seed, varied_answers(answers)) })
}

test "the referee sees ties, heaps, slips and every winner" with scenarios {
  with_game(() => {
    var told = List.filled_by(100, seed => refereed(u64(seed), varied_answers(seed))).join("")

    // Varied answers seldom give a free climb, or win.
    told.add(refereed(44, "0\n".repeat(200)))
    told.add(refereed(5, "3\n3\n0\n".repeat(200)))

    events = [
      ", winning the tie",
      "It costs nothing",
      "sticks to you",
      "rolls past everyone",
      "(heap: ",
      "You scoop",
      "scoops",
      "You skid",
      "skids",
      "You slip",
      "slips",
      " bluff",
      "Type a whole number",
      "YOU ·0",
      "YOU WIN",
      "BRUNO WINS",
      "DOT WINS",
      "VESPER WINS",
    ]

    expect events.filter(event => not told.contains(event)).is_empty()
  })
}

const heap_rule: List<Text> = [
  "  * The payment sticks to the nearest beetle below. If it rolls past everyone,",
  "    it waits in a heap. The next beetle to end a later turn alone in last place",
  "    scoops it up, unless she won that turn's bid.",
]

test "a climber who is still alone in last place misses the heap, as the rules say" with scenarios {
  with_game(() => {
    output = printed(1293, "3\n2\n".repeat(15))
    expect printed_turn(output, 15).contains("YOU ●39  (heap: 2)\n")
    expect printed_turn(output, 15).contains("You climb to ledge 1.\n")
    expect printed_turn(output, 16).contains(`▒\__ YOU ●37` + "\n    0 ")
    expect printed_turn(output, 16).contains(`▒\__ (heap: 4)`)
    expect output.contains(heap_rule.join("\n"))
  })
}

test "dung that has just rolled down waits for a later turn, as the rules say" with scenarios {
  with_game(() => {
    output = printed(1, "4\n".repeat(8))
    expect printed_turn(output, 4).contains("The payment of 4 rolls past everyone")
    expect printed_turn(output, 5).contains(`▒\__ Bruno ●11  (heap: 4)`)
    expect output.contains(heap_rule.join("\n"))
  })
}

test "the rule about the heap is printed at the start, and for help at either question"
    with scenarios {
  with_game(() => {
    expect printed(4, "help\n3\nhelp\nquit\n").count("\n{heap_rule.join("\n")}\n  * ") == 3
  })
}

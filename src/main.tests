// The game as a command: its options, and how it reads its input and leaves.
//
// These tests run the real main on a simulated machine. So do those in src/whole_game, which has a
// file for each other subject.
import server/scenarios { becomes_true, run_command, start_command }
import ./whole_game/typing { printed }

pub fn with_game(scene: fn()) { scenarios.run(main, autostart: false, scene) }

test "each question is printed before its answer is read" with scenarios {
  with_game(() => {
    game = start_command("--seed 1")
    expect becomes_true(1s, () => game.stdout().ends_with("What do you boast? (0-12)\n"))
    game.type_text("4\n")
    expect becomes_true(1s, () => {
      game.stdout().ends_with("You boasted 4. What do you really bid? (0-12)\n")
    })

    game.type_text("quit\n")
    expect game.wait_for_exit(1s) == 0
  })
}

test "a mistake or a call for help asks again, and changes nothing" with scenarios {
  with_game(() => {
    complaint = "Type a whole number from 0 to 12, or all, notes, help or quit.\n"
    again = "What do you boast? (0-12)\n"
    muddled = printed(1, "13\n\nhelp\n3\r\n3\n")
    expect muddled.replace(complaint + again, "").replace(prompt.rules + "\n" + again, "")
      == printed(1, "3\n3\n")
    expect muddled.count(complaint) == 2
  })
}

test "an answer may have a sign or a leading zero, and end in CR LF or in nothing" with scenarios {
  with_game(() => {
    expect printed(4, "?\r\n+3\r\n010") == printed(4, "help\n3\n10\n")
  })
}

test "quitting, or the end of the input, leaves the race" with scenarios {
  with_game(() => {
    expect printed(5, each("", "3\n", "q\n3\n", "3\nquit\n"))
      .ends_with("You roll your ball off home.\nTo run this race again, use --seed 5\n")
  })
}

test "color is for terminals, unless NO_COLOR is set" with scenarios {
  with_game(() => {
    expect not printed(1, "3\n3\n").contains("\u{1b}")
    expect run_command("", input: "3\n3\nq\n", has_terminal: true).stdout.contains("\u{1b}[95m")
    expect not run_command("NO_COLOR=1", input: "3\n3\nq\n", has_terminal: true).stdout
      .contains("\u{1b}")
  })
}

test "a bad option is refused" with scenarios {
  with_game(() => {
    expect run_command("--seed dung").exit_code == 2
    expect run_command("--help").stdout.contains("--seed")
  })
}

test "a seed that's too large is refused" with scenarios {
  with_game(() => {
    ended = run_command("--seed 18446744073709551616")
    expect ended.exit_code == 2 and ended.stdout == "" and ended.stderr.contains("--seed")
  })
}

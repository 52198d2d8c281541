// What can be typed at "Race again?", and what carries over into the next race.
import server/scenarios { run_command }
import ../helpers { legend }
import ../main { with_game }
import ../prompt
import ./reading { marked_rows, replies }
import ./typing { Session, idle, idle_race, largest_seed, printed }

const race_again = "Race again? (yes or no)\n"
const race_is_over = "The race is over. Type yes to race again, or no to stop."
const complaint = "Type yes, no, notes, help or quit."

test "after a race, help and notes work, and other words are asked for again" with scenarios {
  with_game(() => {
    var game = Session.after_idle_race(284)
    expect game.output()
      .contains("passed.\nRaces won: Bruno 0, Dot 0, Vesper 1, you 0.\n{race_again}")
    expect game.reply_to("maybe") == complaint
    expect game.reply_to("help") == prompt.rules
    expect game.reply_to("notes vesper") == """
      Vesper                       seen   bids  under  topped  latest boast/bid
        shoos a fly                   3    1-3      2       0  3/1 3/3 6/3
        sniffs the wind               2      3      1       1  3/3 7/3
        cleans an antenna             1     10      0       1  10/10
        counts legs, and gets six     1      3      0       0  3/3
        hums                          1      4      0       1  4/4
        pats down a loose crumb       1      2      0       0  2/2
        snorts                        1      3      0       0  3/3
        just passed                   3    1-3      3       0  3/1 7/3 6/3
        not just passed               7   2-10      0       3  4/4 3/3 10/10
      {legend}
      """
    expect game.reply_to("no") == "To run this race again, use --seed 284"
    expect game.has_ended()
  })
}

test "after a race undo can't be used, and h and q can" with scenarios {
  with_game(() => {
    // Even a boast that's taken back on the last turn leaves nothing to undo.
    var game = Session(271, idle(turns: 9) + "0\n")
    expect game.reply_to("undo") == "You take back your boast of 0."
    game.type_lines(idle(turns: 1))

    expect game.reply_to("undo") == complaint
    expect game.reply_to("h") == prompt.rules
    expect game.reply_to("q") == "To run this race again, use --seed 271"
    expect game.has_ended()
  })
}

test "no, quit, a third amount or the end of the input stops after a race" with scenarios {
  with_game(() => {
    (stop, reminders) = each(
      ("", 0),
      ("no\nyes\n", 0),
      ("n\nyes\n", 0),
      ("quit\nyes\n", 0),
      ("q\nyes\n", 0),
      ("3\n", 1),
      ("3\nall\nquit\nyes\n", 2),
      ("all\nall\nall\nyes\n", 2),
      ("3\n3\n3\nyes\n", 2),
    )

    expect printed(271, idle_race(271) + stop).ends_with(
      "below 0.\nRaces won: Bruno 1, Dot 0, Vesper 0, you 0.\n{race_again}"
        + "{race_is_over}\n{race_again}".repeat(reminders)
        + "To run this race again, use --seed 271\n"
    )
  })
}

test "one number too many after a race costs neither the notebook nor the session" with scenarios {
  with_game(() => {
    var game = Session.after_idle_race(271)
    expect game.reply_to("0") == race_is_over
    expect game.reply_to("yes")
      .starts_with("To run this race again, use --seed 271\n\nRace 2\nThis race's seed is 272.\n")

    expect game.reply_to("notes bruno") == """
      Bruno                        seen   bids  under  topped  latest boast/bid
        lowers his horn               6    3-7      1       6  4/5 3/3 4/7
        cleans an antenna             1      1      1       0  2/1
        counts legs, and gets six     1      1      1       0  2/1
        hums                          1      1      1       0  2/1
        squints at the summit         1      3      1       0  4/3
        just passed                   2    1-5      1       1  2/1 2/5
      > not just passed               8    1-7      4       5  2/1 3/3 4/7
      {legend}
      """
    expect game.reply_to("quit")
      == "You roll your ball off home.\nTo run this race again, use --seed 272"
    expect game.has_ended()
  })
}

test "after two stray amounts, the notebook can still be read" with scenarios {
  with_game(() => {
    var careful = Session.after_idle_race(284), game = Session.after_idle_race(284)
    expect game.reply_to(" ALL ") == race_is_over
    expect game.reply_to("007") == race_is_over
    expect game.reply_to("notes vesper") == careful.reply_to("notes vesper")
    expect game.reply_to("no") == "To run this race again, use --seed 284"
    expect game.has_ended()
  })
}

test "the third amount stops the game, at a terminal as in a pipe" with scenarios {
  with_game(() => {
    race = "all\nall\n".repeat(24)  // That's how many turns it takes on this seed.
    input = race + "all\nall\nall\nyes\n"
    ended = run_command("--seed 2", input: input, has_terminal: each(false, true))
    expect ended.exit_code == 0
    expect replies(ended.stdout)[race.count("\n")..]
      == [race_is_over, race_is_over, "To run this race again, use --seed 2"]
  })
}

test "other answers neither add to the count of amounts nor clear it" with scenarios {
  with_game(() => {
    var game = Session.after_idle_race(36)
    expect game.reply_to("3") == race_is_over
    for unusable in ["maybe", "", "+3", "undo"] { expect game.reply_to(unusable) == complaint }

    expect game.reply_to("99999999999999999999") == race_is_over
    expect game.reply_to("help") == prompt.rules
    page = game.reply_to("notes dot")
    expect page.starts_with("Dot ") and page.ends_with(legend)

    expect game.reply_to("0") == "To run this race again, use --seed 36"
    expect game.has_ended()
  })
}

test "the count of amounts starts afresh after each race, and the tally is kept" with scenarios {
  with_game(() => {
    var game = Session.after_idle_race(271)
    expect game.reply_to("0") == race_is_over
    expect game.reply_to("0") == race_is_over

    game.type_lines("y\n" + idle_race(272))
    expect game.last_reply().ends_with("Races won: Bruno 1, Dot 0, Vesper 1, you 0.")
    expect game.reply_to("0") == race_is_over
    expect game.reply_to("0") == race_is_over
    expect game.reply_to("y")
      .starts_with("To run this race again, use --seed 272\n\nRace 3\nThis race's seed is 273.\n")
  })
}

test "the next race has the next seed and the same notebook, and no rules" with scenarios {
  with_game(() => {
    var game = Session.after_idle_race(36)
    game.type_lines("y\n")
    expect game.output().contains(
      "Races won: Bruno 0, Dot 1, Vesper 0, you 0.\n{race_again}"
        + "To run this race again, use --seed 36\n\nRace 2\nThis race's seed is 37.\n\nTurn 1\n"
    )

    expect game.reply_to("notes dot") == """
      Dot                          seen   bids  under  topped  latest boast/bid
        shoos a fly                   3    1-3      2       0  4/1 3/2 3/3
        hums                          2      3      0       0  1/3 3/3
        squints at the summit         2    0-3      2       1  1/0 4/3
        counts legs, and gets six     1      3      0       0  1/3
        dances on her ball            1      5      0       1  1/5
        pats down a loose crumb       1      3      0       0  2/3
        just passed                   2    0-2      2       0  3/2 1/0
      > not just passed               8    1-5      2       2  1/3 3/3 3/3
      {legend}
      """

    game.type_lines("0\n")
    expect marked_rows(game.reply_to("notes")) == """
      > snorts                        1      1      1       0  2/1
      > not just passed               7    1-5      5       3  4/5 2/5 3/2
      > dances on her ball            1      5      0       1  1/5
      > not just passed               8    1-5      2       2  1/3 3/3 3/3
      > snorts                        2    3-4      0       1  3/3 4/4
      > not just passed               8    1-4      0       1  1/1 4/4 4/4
      """

    game.type_lines("0\n")
    expect game.reply_to("quit")
      == "You roll your ball off home.\nTo run this race again, use --seed 37"
  })
}

test "your win is tallied, and the notebook goes on filling in the next race" with scenarios {
  with_game(() => {
    winning_bids = [0, 0, 0, 0, 2, 1, 3, 0, 3, 2, 1, 2, 6]  // Each follows a boast of 1.
    var game = Session(161, winning_bids.map(bid => "1\n{bid}\n").join(""))
    expect game.output().contains("Races won: Bruno 0, Dot 0, Vesper 0, you 1.\n")

    game.type_lines("YES\n" + idle(turns: 1))
    expect game.reply_to("notes bruno") == """
      Bruno                        seen   bids  under  topped  latest boast/bid
        lowers his horn               8    2-5      1       8  4/2 2/5 4/4
        snorts                        2    1-2      2       0  2/1 3/2
        counts legs, and gets six     1      1      1       0  2/1
        hums                          1      1      1       0  2/1
        pats down a loose crumb       1      2      1       0  3/2
        sniffs the wind               1      1      1       0  2/1
        just passed                   6    2-5      2       4  3/2 2/3 2/5
      > not just passed               8    1-4      5       4  2/1 4/2 4/4
      {legend}
      """
    expect game.reply_to_end_of_input()
      == "You roll your ball off home.\nTo run this race again, use --seed 162"
  })
}

test "0 follows the largest seed, and the tally adds up" with scenarios {
  with_game(() => {
    races = idle_race(largest_seed) + "yes\n" + idle_race(0)
    output = printed(largest_seed, races + "all\nall\nall\nyes\n")
    expect output.contains("use --seed 18446744073709551615\n\nRace 2\n")
    expect output.ends_with(
      "Races won: Bruno 1, Dot 0, Vesper 1, you 0.\n{race_again}"
        + "{race_is_over}\n{race_again}".repeat(2)
        + "To run this race again, use --seed 0\n"
    )
  })
}

test "a later race's seed follows its number, even after the largest seed" with scenarios {
  with_game(() => {
    var game = Session.after_idle_race(largest_seed)
    expect game.output().contains("bid.\nThis race's seed is 18446744073709551615.\n\nTurn 1\n")
    expect game.reply_to("1") == race_is_over
    expect game.reply_to("yes").contains("\n\nRace 2\nThis race's seed is 0.\n\nTurn 1\n")
    expect game.reply_to("help") == prompt.rules
    expect game.reply_to_end_of_input()
      == "You roll your ball off home.\nTo run this race again, use --seed 0"
  })
}

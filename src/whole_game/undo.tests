// Taking back a boast.
import server/scenarios
import ../helpers { legend }
import ../main { with_game }
import ./reading { marked_rows, poster_row, printed_turn, rival_bids }
import ./typing {
  Session, answers_used, idle, printed, refereed, varied_answers, with_notes, with_undos,
}

test "undo takes back a boast, and nothing else is printed again" with scenarios {
  with_game(() => {
    output = printed(3, "4\nundo\n1\n1\n")
    expect output.contains(
      [
        "  Vesper counts legs, and gets six.",
        "You boasted 4. What do you really bid? (0-12)",
        "You take back your boast of 4.",
        "What do you boast? (0-12)",
        "You boasted 1. What do you really bid? (0-12)",
        "",
        "  Bruno  boast  2 ",
      ].join("\n")
    )

    expect poster_row(output, "You") == (1, 1)
    expect output.contains("Caught by Dot and you! Bruno skids") and not output.contains("You skid")
  })
}

test "the rivals' bids stand, though the new boast would have changed them" with scenarios {
  with_game(() => {
    expect rival_bids(printed(4, "12\nundo\n3\n3\n")) == rival_bids(printed(4, "12\n3\n"))
    expect rival_bids(printed(4, "12\n3\n")).1 != rival_bids(printed(4, "3\n3\n")).1
  })
}

test "a boast that's taken back can still decide the turn" with scenarios {
  with_game(() => {
    expect printed(4, "2\n2\n").contains("Dot climbs to ledge 1.\n")

    // The 12 scares Dot off.
    bluffed = printed(4, "12\nundo\n2\n2\n")
    expect ["Bruno", "Dot", "Vesper", "You"].map(name => poster_row(bluffed, name))
      == [(3, 2), (4, 0), (2, 2), (2, 2)]
    expect bluffed.contains("Vesper climbs to ledge 1, winning the tie.\n")
  })
}

test "the new boast wins a tie, and is the one that the notebook counts" with scenarios {
  with_game(() => {
    var game = Session(8, "0\n UNDO \n4\n")
    expect game.reply_to("5").contains("You climb to ledge 1, winning the tie.\n")
    expect game.reply_to("notes vesper") == """
      Vesper                       seen   bids  under  topped  latest boast/bid
        hums                          1      4      0       0  4/4
        not just passed               1      4      0       0  4/4
      {legend}
      """
  })
}

test "the new boast is the one that the rivals remember" with scenarios {
  with_game(() => {
    // You kept your word, so Bruno believes your next boast.
    turn = printed_turn(printed(7, "3\nundo\n1\n1\n5\n5\n"), 2)
    expect turn.contains("lowers his horn") and poster_row(turn, "Bruno") == (2, 6)
  })
}

test "a bid under the new boast can be caught" with scenarios {
  with_game(() => {
    turn = printed_turn(printed(5, "0\n7\n2\nundo\n3\n2\n"), 2)
    expect poster_row(turn, "You") == (3, 2)
    expect turn.contains("Caught by Bruno! You slip back to ledge 0.\n")
  })
}

test "there's no boast to take back when you're asked for one, and other words work as usual"
    with scenarios {
  with_game(() => {
    no_boast = "There's no boast to take back."
    var game = Session(4)
    expect game.reply_to("undo") == no_boast

    // Nor is there at the start of turn 2, or once its boast has been taken back.
    game.type_lines("3\n3\n")
    expect game.reply_to("undo") == no_boast
    game.type_lines("2\nundo\n")
    expect game.reply_to("undo") == no_boast

    expect game.reply_to("13") == "Type a whole number from 0 to 12, or all, notes, help or quit."
    page = game.reply_to("notes bruno")
    expect page.starts_with("Bruno ") and page.ends_with(legend)
    expect game.reply_to("help").ends_with(
      "\"quit\".\nTo take back a mistyped boast, type \"undo\" when you're asked for your bid."
    )

    expect game.reply_to("2") == ""
    expect game.reply_to("undo") == "You take back your boast of 2."
    expect game.reply_to("1") == ""
    expect game.reply_to("undo") == "You take back your boast of 1."
    expect game.reply_to("quit")
      == "You roll your ball off home.\nTo run this race again, use --seed 4"
    expect game.has_ended()
  })
}

test "with an empty ball, the new boast may still be 1, and all is 0" with scenarios {
  with_game(() => {
    output = printed(2, "0\nall\n1\nundo\nall\n0\n1\nundo\n")
    again = "You take back your boast of 1.\nWhat do you boast? (0-1)\n"
    expect output.contains("{again}You boasted 0. What do you really bid? (0-0)\n")
    expect output.contains("{again}You roll your ball off home.\n")
  })
}

test "the notebook marks the gestures when a boast is asked for again" with scenarios {
  with_game(() => {
    var game = Session(20, idle(turns: 5) + "1\nundo\n")
    expect marked_rows(game.reply_to("notes")) == """
      > pats down a loose crumb       1      3      1       0  4/3
      > not just passed               3    2-5      2       1  3/2 4/5 3/2
      > not just passed               3    0-6      2       1  1/0 4/6 4/2
      > pats down a loose crumb       3    3-4      0       1  4/4 4/4 3/3
      > just passed                   1      3      1       0  6/3
      """

    game.type_lines(idle(turns: 1))
    expect game.last_reply().contains("\nTurn 7\n")
  })
}

test "the fly says which boast Bruno went by, only when a new one would misread his horn"
    with scenarios {
  with_game(() => {
    warning = "  A fly whispers: Bruno still goes by your first boast, of 0."

    // The rivals boast 3, 3 and 2, and Bruno lowers his horn.
    var game = Session(5, "0\n")
    for (new_boast, reply) in [("6", warning), ("3", ""), ("4", warning)] {
      game.type_lines("undo\n")
      expect game.reply_to(new_boast) == reply
    }

    game.type_lines("4\n")
    expect poster_row(game.output(), "Bruno") == (3, 4)
  })
}

test "a referee agrees with all that's printed when boasts are taken back" (
  seed: u32,
  answers: u16,
  undos: u16,
  reads: u16,
) with scenarios {
  with_game(() => {
    input = with_notes(with_undos(varied_answers(answers), undos), reads)
    _ = refereed(seed, answers_used(seed, input))
  })
}

test "the referee sees boasts taken back in every way" with scenarios {
  with_game(() => {
    told = List
      .filled_by(20, seed => {
        refereed(u64(seed), answers_used(u64(seed), with_undos(varied_answers(seed), seed)))
      })
      .join("")

    events = ["You take back", "no boast to take back", "Bruno still goes by"]
    expect events.filter(event => not told.contains(event)).is_empty()
  })
}

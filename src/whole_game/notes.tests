// What `notes` prints in the course of a race.
import server/scenarios
import ../helpers { legend }
import ../main { with_game }
import ./reading { without_notes }
import ./typing { Session, idle, printed, refereed, varied_answers, with_notes }

test "the notebook is empty until bids are shown, and then has a page on each rival"
    with scenarios {
  with_game(() => {
    var game = Session(4)
    expect game.output()
      .contains(`Type a number or "all". You can also type "notes", "help" or "quit".`)

    empty = "Your notebook is empty. It fills as bids are shown."
    expect game.reply_to("notes") == empty
    game.type_lines("3\n")
    expect game.reply_to("notes dot") == empty
    game.type_lines("3\n")
    expect game.reply_to("notes") == """
      Bruno                        seen   bids  under  topped  latest boast/bid
        squints at the summit         1      2      1       0  3/2
        not just passed               1      2      1       0  3/2
      Dot                          seen   bids  under  topped  latest boast/bid
        dances on her ball            1      5      0       1  4/5
      > not just passed               1      5      0       1  4/5
      Vesper                       seen   bids  under  topped  latest boast/bid
        shoos a fly                   1      2      0       0  2/2
        not just passed               1      2      0       0  2/2
      {legend}
      """

    game.type_lines("4\n")
    expect game.reply_to("notes vesper") == """
      Vesper                       seen   bids  under  topped  latest boast/bid
        shoos a fly                   1      2      0       0  2/2
        not just passed               1      2      0       0  2/2
      {legend}
      """
  })
}

test "a rival's page marks her gesture once you're asked for your bid" with scenarios {
  with_game(() => {
    var game = Session(20, idle(turns: 5))
    expect game.reply_to("notes dot") == """
      Dot                          seen   bids  under  topped  latest boast/bid
        dances on her ball            2      6      0       2  4/6 4/6
        hums                          1      2      1       0  4/2
        snorts                        1      2      1       0  3/2
        squints at the summit         1      0      1       0  1/0
        just passed                   2    2-6      1       1  3/2 4/6
      > not just passed               3    0-6      2       1  1/0 4/6 4/2
      {legend}
      """

    game.type_lines("2\n")
    expect game.reply_to(" NOTES  Bruno ") == """
      Bruno                        seen   bids  under  topped  latest boast/bid
        lowers his horn               2      5      0       2  2/5 4/5
      > pats down a loose crumb       1      3      1       0  4/3
        shoos a fly                   1      2      1       0  3/2
        snorts                        1      2      1       0  3/2
        just passed                   2    3-5      1       1  2/5 4/3
      > not just passed               3    2-5      2       1  3/2 4/5 3/2
      {legend}
      """
    expect game.reply_to("notes you")
      == "Type a whole number from 0 to 18, or all, notes, help or quit."
    expect game.reply_to("2").contains("\nTurn 7\n")
  })
}

test "a referee agrees with every page of the notebook" (seed: u32, answers: u16, reads: u16)
    with scenarios {
  with_game(() => {
    _ = refereed(seed, with_notes(varied_answers(answers), reads))
  })
}

test "reading the notebook changes nothing else that's printed" (
  seed: u32,
  answers: u16,
  reads: u16,
) with scenarios {
  with_game(() => {
    input = varied_answers(answers)
    expect without_notes(printed(seed, with_notes(input, reads))) == printed(seed, input)
  })
}

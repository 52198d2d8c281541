// The rivals' habits and tells, as a player sees them.
import server/scenarios
import ../main { with_game }
import ./reading { poster_row, printed_turn, printed_turns, rival_bids }
import ./typing { Small, idle, idle_race, printed, refereed }

// The rivals' boasts on the last turn that's printed.
fn last_boasts(output: Str) -> List<Text> {
  boasts = output.lines().filter(line => line.contains(" boasts "))
  boasts.last_items(3).map(line => line.words().list()[..3].join(" "))
}

test "the rivals' tells and bids are the same whatever you bid" (seed: u8, boast: Small, bid: Small)
    with scenarios {
  with_game(() => {
    expect rival_bids(printed(seed, "{boast}\n{bid}\n"))
      == rival_bids(printed(seed, "{boast}\n0\n"))
  })
}

test "the tells that are printed agree with the posters, all through a race" (
  seed: u16,
  answer: Small,
) with scenarios {
  with_game(() => {
    var vesper_was_passed = false
    for turn in printed_turns(printed(seed, "{answer}\nall\n0\n".repeat(300))) {
      expect turn.contains("dances on her ball") == (poster_row(turn, "Dot").1 >= 5)

      (vesper_boast, vesper_bid) = poster_row(turn, "Vesper")
      expect (vesper_bid < vesper_boast) == vesper_was_passed

      (bruno_boast, bruno_bid) = poster_row(turn, "Bruno")
      if turn.contains("lowers his horn") {
        expect bruno_bid > poster_row(turn, "Dot").0
      } else {
        expect bruno_bid == max(bruno_boast - 1, 0)
      }

      vesper_was_passed =
        turn.lines().any(line => line.starts_with("Just passed:") and line.contains("Vesper"))
    }
  })
}

test "the rivals remember that you broke your word" with scenarios {
  with_game(() => {
    output = printed(4, "12\n0\n12\n0\n")
    expect not printed_turn(output, 1).contains("lowers his horn")
    expect printed_turn(output, 2).contains("lowers his horn")
  })
}

test "Bruno tops a bid that nobody boasted, and the fly says so when he wins" with scenarios {
  with_game(() => {
    output = printed(35, "0\n4\n".repeat(12))
    turn = printed_turn(output, 4)
    expect ["Bruno", "Dot", "Vesper", "You"].map(name => poster_row(turn, name).0) == [2, 3, 2, 0]
    expect turn.contains("lowers his horn") and poster_row(turn, "Bruno").1 == 5
    expect output.lines().last_items(8).map(line => Text(line)) == [
      "BRUNO WINS. \"Smaller hill than I'm used to.\"",
      "  A fly whispers: horn down, he bids one over the loudest boast but his own.",
      "  If you didn't bid your boast last turn, he takes that bid for your boast now.",
      "  He counts no boast as more than its ball.",
      "  Horn up, he bids one under his own boast, but never below 0.",
      "Races won: Bruno 1, Dot 0, Vesper 0, you 0.",
      "Race again? (yes or no)",
      "To run this race again, use --seed 35",
    ]
  })
}

test "Bruno doesn't top his own boast, or one of yours that follows a lie" with scenarios {
  with_game(() => {
    turn = printed_turn(printed(1391, "3\n2\n".repeat(9)), 6)
    expect ["Bruno", "Dot", "Vesper", "You"].map(name => poster_row(turn, name).0) == [4, 1, 1, 3]
    expect turn.contains("lowers his horn") and poster_row(turn, "Bruno").1 == 3
  })
}

test "a rich Vesper keeps trying when a poor beetle nears the top" with scenarios {
  with_game(() => {
    // You have nothing, and she has 15.
    expect last_boasts(printed(2963, "3\n3\n".repeat(4)))
      == ["Bruno boasts 4.", "Dot boasts 2.", "Vesper boasts 4."]

    // Bruno has 1, and she has 17.
    expect last_boasts(printed(747, idle(turns: 4)))
      == ["Bruno boasts 1.", "Dot boasts 4.", "Vesper boasts 5."]

    // Bruno has 2, and she has 18.
    expect last_boasts(printed(2418, idle(turns: 5)))
      == ["Bruno boasts 2.", "Dot boasts 4.", "Vesper boasts 5."]
  })
}

test "Vesper tops the leader's ball by one, but not if hers only equals it" with scenarios {
  with_game(() => {
    // Bruno has 4, and she has 15.
    expect last_boasts(printed(1964, idle(turns: 5)))
      == ["Bruno boasts 3.", "Dot boasts 4.", "Vesper boasts 5."]

    // You both have 11.
    expect last_boasts(printed(2711, "3\n3\n".repeat(8)))
      == ["Bruno boasts 3.", "Dot boasts 2.", "Vesper boasts 4."]
  })
}

test "the fly gives Vesper's whole habit when she wins" with scenarios {
  with_game(() => {
    expect refereed(284, idle_race(284)).contains(
      [
        "VESPER WINS. \"I never doubted me.\"",
        "  A fly whispers: she bids her boast, or half (rounded down) if just passed.\n",
      ].join("\n")
    )
  })
}

// How turns are settled and shown, all through a race.
import server/scenarios
import ../main { with_game }
import ./reading { printed_turn }
import ./typing { Small, idle, printed, refereed, varied_answers }

const heap_rule: List<Text> = [
  "  * The payment sticks to the nearest beetle below. If it rolls past everyone,",
  "    it waits in a heap. The next beetle to end a later turn alone in last place",
  "    scoops it up, unless she won that turn's bid.",
]

fn dung_in(shown: Str) -> Int {
  marked = shown.replace("·", "#").replace("•", "#").replace("●", "#").replace("heap: ", "#")
  marked.replace(")", "").split('#').list()[1..].sum(rest => {
    rest.cut(' ').0.to_int() else panic("a number follows each mark")
  })
}

// Reads the hills back from the output, as a player would see them.
test "every hill that's shown has 48 dung, and the beetle at the top is named the winner" (
  seed: u16,
  answer: Small,
) with scenarios {
  with_game(() => {
    output = printed(seed, "{answer}\nall\n0\n".repeat(300))
    expect output.lines().all(line => line.char_count() <= 80)

    hills = output.split_text("  TOP ").list()[1..].map(rest => rest.lines()[..6].join(" "))
    for shown in hills { expect dung_in(shown) == 48 }

    on_top = hills.map(shown => shown.words().list()[1])
    expect on_top[..on_top.size - 1].all(word => word == "4")
    expect output.contains("\n{on_top[on_top.size - 1].upper_ascii()} WIN")
  })
}

test "a referee agrees with all that's printed in a race" (seed: u32, answers: u16) with scenarios {
  with_game(() => { _ = refereed(seed, varied_answers(answers)) })
}

test "the referee sees ties, heaps, slips and every winner" with scenarios {
  with_game(() => {
    var told = List.filled_by(100, seed => refereed(u64(seed), varied_answers(seed))).join("")

    // Varied answers seldom give a free climb, or win.
    told.add(refereed(44, idle(turns: 100)))
    told.add(refereed(5, "3\n3\n0\n".repeat(200)))

    events = [
      ", winning the tie",
      "It costs nothing",
      "sticks to you",
      "rolls past everyone",
      "(heap: ",
      "You scoop",
      "scoops",
      "You skid",
      "skids",
      "You slip",
      "slips",
      " bluff",
      "Type a whole number",
      "YOU ·0",
      "YOU WIN",
      "BRUNO WINS",
      "DOT WINS",
      "VESPER WINS",
    ]

    expect events.filter(event => not told.contains(event)).is_empty()
  })
}

test "a climber who is caught at the top slips back, and the race goes on" with scenarios {
  with_game(() => {
    bids = [0, 0, 0, 2, 0, 0, 0, 0, 3, 1, 1, 1, 1, 1, 1, 1, 3, 5, 7]  // Each follows a boast of 1.
    output = printed(2459, bids.map(bid => "1\n{bid}\n").join("") + "27\n2\n")
    expect printed_turn(output, 20).ends_with("""
      Bruno climbs to the top, winning the tie.
      The payment of 2 tumbles down and sticks to Dot.
      Caught by you! Bruno slips back to ledge 4.
      Caught by Bruno! You slip back to ledge 3.
      You scoop up the heap of 15, as the straggler.
      Just passed: you.

      """)
    expect printed_turn(output, 21).contains(`    4 ▒▒▒\__ Bruno •4  Dot •2  Vesper ·0`)
    expect not output.contains(" WIN")
  })
}

test "the poster gives each piece three columns, then two, then one, as amounts grow"
    with scenarios {
  with_game(() => {
    output = printed(348, "12\n0\n12\n0\n14\n0\n19\n0\n25\n0\n")
    (turn, boast, columns) = each((3, 14, 3), (4, 19, 2), (5, 25, 1))
    expect printed_turn(output, turn)
      .contains("  You    boast {boast} {"░".repeat(boast * columns)} bluff\n")
  })
}

test "a climber who is still alone in last place misses the heap, as the rules say" with scenarios {
  with_game(() => {
    output = printed(1293, "3\n2\n".repeat(15))
    expect printed_turn(output, 15).contains("YOU ●39  (heap: 2)\n")
    expect printed_turn(output, 15).contains("You climb to ledge 1.\n")
    expect printed_turn(output, 16).contains(`▒\__ YOU ●37` + "\n    0 ")
    expect printed_turn(output, 16).contains(`▒\__ (heap: 4)`)
    expect output.contains(heap_rule.join("\n"))
  })
}

test "dung that has just rolled down waits for a later turn, as the rules say" with scenarios {
  with_game(() => {
    output = printed(1, "4\n4\n".repeat(4))
    expect printed_turn(output, 4).contains("The payment of 4 rolls past everyone")
    expect printed_turn(output, 5).contains(`▒\__ Bruno ●11  (heap: 4)`)
    expect output.contains(heap_rule.join("\n"))
  })
}

test "the rule about the heap is printed at the start, and for help at either question"
    with scenarios {
  with_game(() => {
    expect printed(4, "help\n3\nhelp\nquit\n").count("\n{heap_rule.join("\n")}\n  * ") == 3
  })
}

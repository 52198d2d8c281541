import ./helpers { hill_after, honest, plays }

fn told(before: Hill, revealed: Plays) -> List<Text> {
  turn_lines(before, revealed, before.settle(revealed))
}

test "the hill shows each beetle's ledge and ball" {
  expect hill_lines(hill_after([[0, 12, 0, 0], [1, 0, 0, 0], [0, 0, 0, 5], [0, 0, 0, 3]])) == [
    `  TOP ⚑__`,
    `    4 ▒▒▒\__`,
    `    3 ▒▒▒▒▒▒\__`,
    `    2 ▒▒▒▒▒▒▒▒▒\__ YOU •4`,
    `    1 ▒▒▒▒▒▒▒▒▒▒▒▒\__ Bruno ●23  Dot •3`,
    `    0 ▒▒▒▒▒▒▒▒▒▒▒▒▒▒▒\__ Vesper ●18`,
  ]
}

test "a climb, and whom it feeds and passes" {
  expect told(Hill.new(), honest([0, 4, 0, 0])) == [
    "Dot climbs to ledge 1.",
    "The payment of 4 tumbles down and sticks to Bruno.",
    "Just passed: Bruno, Vesper and you.",
  ]
}

test "a tie, and liars who are caught" {
  expect told(hill_after([[0, 0, 0, 1]]), plays([0, 0, 2, 3], [0, 0, 0, 0])) == [
    "Bruno climbs to ledge 1, winning the tie.",
    "It costs nothing at all.",
    "Caught by Bruno, Dot and you! Vesper skids about at the bottom.",
    "Caught by Bruno, Dot and Vesper! You slip back to ledge 0.",
    "Just passed: Dot, Vesper and you.",
  ]
}

// This takes two liars who are both one ledge from the top, which whole races hardly ever have.
test "a climber who is caught at the top is told to have slipped back" {
  both = hill_after(List.filled_by(8, turn => if turn < 4 { [0, 0, 0, 1] } else { [0, 1, 0, 0] }))
  expect told(both, plays([0, 5, 0, 5], [0, 2, 0, 2])) == [
    "Dot climbs to the top, winning the tie.",
    "The payment of 2 tumbles down and sticks to you.",
    "Caught by you! Dot slips back to ledge 4.",
    "Caught by Dot! You slip back to ledge 3.",
    "Just passed: you.",
  ]
}

test "dung rolls to the bottom, and a straggler picks it up" {
  behind = hill_after([[0, 1, 0, 0], [0, 0, 1, 0], [1, 0, 0, 0]])
  expect told(behind, honest([0, 0, 0, 4]))
    == ["You climb to ledge 1.", "The payment of 4 rolls past everyone, and waits at the bottom."]

  waiting = behind.settle(honest([0, 0, 0, 4])).hill
  expect hill_lines(waiting)[5].ends_with(`\__ (heap: 4)`)
  expect told(waiting, plays([0, 3, 2, 1], [0, 1, 2, 1]))
    .has("Dot scoops up the heap of 4, as the straggler.")
}

test "every hill fits in 80 columns" (now: Hill) {
  expect hill_lines(now).all(line => line.char_count() <= 80)
}

// Arrays list the beetles in the order Bruno, Dot, Vesper, you.
import random { Rng }
import ./helpers { honest, plays }

fn Hill.passed(self) -> List<Beetle> { Beetle.all.filter(beetle => @was_passed(beetle)) }

// A hill on which one ball, or the heap, has nearly all of the dung. The others have so little that
// chance hardly moves their bids, which is what lets a race go round in a circle. It's for
// balance.tests, which can't set a hill's fields.
pub fn lopsided_hill(edit rng: Rng) -> Hill {
  var ledges: [Ledge; 4] = [0; 4], balls: [Dung; 4] = [0; 4]

  // This order means nothing, but any other would change the hill that each seed gives.
  drawn = [Beetle.you, :dot, :vesper, :bruno]
  for beetle in drawn {
    ledges[Int(beetle)] = rng.below(summit)
    balls[Int(beetle)] = rng.below(4)
  }

  var heap = rng.below(4)
  rest = total_dung - balls.sum() - heap
  if drawn.get(rng.below(5)) is some(hoarder) { balls[Int(hoarder)] += rest } else { heap += rest }
  Hill { ledges, balls, heap, earlier_ledges: ledges }
}

test "the highest bidder climbs and pays, and the others keep their bids" {
  outcome = Hill.new().settle(honest([3, 2, 7, 1]))
  expect outcome.climber == :vesper
  expect outcome.hill.ledges == [0, 0, 1, 0]
  expect outcome.hill.balls == [19, 12, 5, 12]
}

test "the payment skips those above, and sticks to the nearest beetle below" {
  outcome = Hill { ledges: [4, 3, 1, 0] }.settle(honest([2, 5, 1, 0]))
  expect outcome.fed == :vesper
  expect outcome.hill.ledges == [4, 4, 1, 0]
  expect outcome.hill.balls == [12, 7, 17, 12]
}

test "on a shared ledge, the payment sticks to the smallest ball" {
  hill = Hill { ledges: [0, 1, 1, 2], balls: [0, 15, 13, 20] }
  expect hill.settle(honest([0, 0, 0, 4])).fed == :vesper
}

test "a payment with nobody below it rolls to the bottom" {
  outcome = Hill { ledges: [2, 1, 1, 0] }.settle(honest([3, 1, 2, 5]))
  expect outcome.fed is none
  expect outcome.hill.ledges == [2, 1, 1, 1]
  expect outcome.hill.balls == [12, 12, 12, 7]
  expect outcome.hill.heap == 5
}

test "a tie goes to the loudest boast that was kept, then the lower ledge, then the earlier speaker" {
  hill = Hill { ledges: [0, 2, 0, 1] }
  expect hill.settle(plays([0, 4, 9, 3], [4, 4, 4, 4])).climber == :dot
  expect hill.settle(plays([9, 9, 9, 0], [4, 4, 4, 4])).climber == :you
  expect hill.settle(honest([0, 4, 4, 4])).climber == :vesper
  expect hill.settle(honest([0, 0, 0, 0])).climber == :bruno
  expect Hill.new().settle(honest([0, 0, 3, 3])).climber == :vesper
}

test "the first beetle to the top wins" {
  hill = Hill { ledges: [4, 4, 3, 4] }
  expect hill.winner() is none
  expect hill.settle(honest([0, 2, 3, 1])).hill.winner() is none
  expect hill.settle(honest([4, 2, 3, 1])).hill.winner() == :bruno
}

test "a bid under its boast slips only if another bid equals it" {
  hill = Hill { ledges: [2, 2, 2, 2] }
  expect hill.settle(plays([6, 2, 1, 5], [6, 2, 1, 2])).hill.ledges == [3, 2, 2, 1]
  expect hill.settle(plays([6, 5, 1, 5], [6, 5, 1, 2])).hill.ledges == [3, 2, 2, 2]
  expect hill.settle(plays([6, 2, 1, 0], [6, 2, 1, 2])).hill.ledges == [3, 2, 2, 2]
}

test "liars catch each other, and nobody slips below the bottom" {
  outcome = Hill { ledges: [0, 0, 1, 2] }.settle(plays([6, 5, 5, 5], [6, 2, 2, 2]))
  expect outcome.hill.ledges == [1, 0, 0, 1]
}

test "a climber who is caught pays, and slips back off the top" {
  outcome = Hill { ledges: [0, 4, 0, 4] }.settle(plays([0, 9, 0, 9], [0, 6, 0, 6]))
  expect outcome.climber == :dot
  expect outcome.hill.ledges == [0, 4, 0, 3]
  expect outcome.hill.balls == [12, 6, 12, 18]
  expect outcome.hill.winner() is none
}

test "the heap waits until someone other than the climber is alone in last place" {
  start = Hill { ledges: [2, 2, 2, 0] }
  alone = start.settle(honest([0, 0, 0, 5])).hill
  expect alone.heap == 5

  level = alone.settle(honest([0, 0, 0, 2])).hill
  expect level.heap == 7

  shared = level.settle(honest([0, 1, 0, 0])).hill
  expect shared.heap == 7

  outcome = shared.settle(plays([4, 1, 0, 0], [0, 1, 0, 0]))
  expect outcome.straggler == :bruno
  expect outcome.hill.ball(:bruno) == 19
  expect outcome.hill.heap == 0
}

test "a payment that has just reached the bottom isn't picked up with the old heap" {
  hill = Hill { ledges: [2, 1, 1, 0], balls: [12, 12, 12, 9], heap: 3 }
  outcome = hill.settle(plays([2, 4, 1, 5], [2, 1, 1, 5]))
  expect outcome.straggler == :dot
  expect outcome.hill.balls == [12, 15, 12, 4]
  expect outcome.hill.heap == 5
}

test "a beetle is passed when one climbs from her ledge, or she slips below one" {
  hill = Hill { ledges: [2, 1, 0, 1] }
  expect hill.settle(honest([0, 0, 0, 5])).hill.passed() == [:dot]
  expect hill.settle(honest([0, 0, 5, 0])).hill.passed().is_empty()
  expect hill.settle(plays([5, 1, 0, 4], [5, 1, 0, 1])).hill.passed() == [:you]
}

test "a standoff is long from its 50th turn, and is over once nobody is one from the top" {
  hill = Hill { ledges: [0, 1, 0, 4], standoff: 48 }
  once = hill.settle(honest([0, 1, 0, 0])).hill
  twice = once.settle(honest([0, 1, 0, 0])).hill
  expect not once.has_dragged_on() and twice.has_dragged_on()
  expect twice.settle(honest([0, 1, 0, 0])).hill.has_dragged_on()
  expect twice.settle(plays([0, 0, 1, 1], [0, 0, 1, 0])).hill.standoff == 0
}

test "a race has dragged on for good after 100 turns, wherever the beetles stand" {
  once = Hill { turns: 98 }.settle(honest([0, 1, 0, 0])).hill
  twice = once.settle(honest([0, 1, 0, 0])).hill
  expect not once.has_dragged_on() and twice.has_dragged_on()
  expect twice.settle(plays([0, 1, 1, 0], [0, 0, 1, 0])).hill.has_dragged_on()
}

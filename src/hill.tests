// Arrays list the beetles in the order you, Dot, Vesper, Bruno.
import arrays

fn plays(boasts: [Dung; 4], bids: [Dung; 4]) -> Plays {
  Plays { all: arrays.map([0, 1, 2, 3], seat => Play { boast: boasts[seat], bid: bids[seat] }) }
}

fn honest(bids: [Dung; 4]) -> Plays { plays(bids, bids) }

test "the highest bidder climbs and pays, and the others keep their bids" {
  outcome = Hill.new().settle(honest([1, 2, 7, 3]))
  expect outcome.climber == :vesper
  expect outcome.hill == Hill { ledges: [0, 0, 1, 0], balls: [19, 12, 5, 12] }
}

test "the payment skips those above, and sticks to the nearest beetle below" {
  outcome = Hill { ledges: [0, 3, 1, 4] }.settle(honest([0, 5, 1, 2]))
  expect outcome.fed == :vesper
  expect outcome.hill == Hill { ledges: [0, 4, 1, 4], balls: [12, 7, 17, 12] }
}

test "on a shared ledge, the payment sticks to the smallest ball" {
  hill = Hill { ledges: [2, 1, 1, 0], balls: [20, 15, 13, 0] }
  expect hill.settle(honest([4, 0, 0, 0])).fed == :vesper
}

test "a payment with nobody below it rolls to the bottom" {
  outcome = Hill { ledges: [0, 1, 1, 2] }.settle(honest([5, 1, 2, 3]))
  expect outcome.fed is none
  expect outcome.hill == Hill { ledges: [1, 1, 1, 2], balls: [7, 12, 12, 12], heap: 5 }
}

test "a tie goes to the loudest boast that was kept, then the lower ledge, then the earlier seat" {
  hill = Hill { ledges: [1, 2, 0, 0] }
  expect hill.settle(plays([3, 4, 9, 0], [4, 4, 4, 4])).climber == :dot
  expect hill.settle(plays([0, 9, 9, 9], [4, 4, 4, 4])).climber == :you
  expect hill.settle(honest([4, 4, 0, 4])).climber == :bruno
  expect hill.settle(honest([0, 0, 0, 0])).climber == :vesper
}

test "the first beetle to the top wins" {
  hill = Hill { ledges: [4, 4, 3, 4] }
  expect hill.winner() is none
  expect hill.settle(honest([1, 2, 3, 0])).hill.winner() is none
  expect hill.settle(honest([1, 2, 3, 4])).hill.winner() == :bruno
}

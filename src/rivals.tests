import ./helpers { hill_after }

const quiet = Boasts { bruno: 2, dot: 1, vesper: 1 }
const idle = Play { boast: 0, bid: 0 }

test "Vesper keeps her word until she's passed, and then bids half" {
  var rng = random.new(1)
  boasts = Boasts { ..quiet, vesper: 7 }
  expect seal(Hill.new(), boasts, 0, none, edit rng).reveal(idle).by(:vesper).bid == 7
  expect seal(hill_after([[0, 0, 0, 3]]), boasts, 0, none, edit rng).reveal(idle).by(:vesper).bid
    == 3
}

test "Vesper lies after being passed even with an empty ball" {
  var rng = random.new(each(0..20))
  passed = hill_after([[0, 0, 12, 0], [0, 0, 0, 0], [0, 0, 0, 0], [0, 0, 0, 0], [0, 0, 0, 0]])
  expect passed.ball(:vesper) == 0
  plays = seal(passed, boast(passed, edit rng), 0, none, edit rng).reveal(idle)
  expect plays.by(:vesper) == Play { boast: 1, bid: 0 }
}

test "a loud boast scares Dot and Bruno off" {
  var rng = random.new(each(0..20))
  bids = seal(Hill.new(), quiet, 10, none, edit rng)
  expect bids.tell(:dot) is none and bids.reveal(idle).by(:dot).bid <= 3
  expect bids.tell(:bruno) is none and bids.reveal(idle).by(:bruno).bid == 1
}

test "once you break your word, Bruno tops your last bid and not your boast" {
  var rng = random.new(each(0..20))
  bids = seal(Hill.new(), quiet, 10, Play { boast: 10, bid: 2 }, edit rng)
  expect bids.tell(:bruno) == :lowered_horn
  expect bids.reveal(idle).by(:bruno).bid == 3
}

test "one ledge from the top, Dot dances and bids her whole ball" {
  var rng = random.new(each(0..20))
  nearly = hill_after([[0, 1, 0, 0], [0, 1, 0, 0], [0, 1, 0, 0], [0, 1, 0, 0]])
  bids = seal(nearly, quiet, 0, none, edit rng)
  expect bids.tell(:dot) == :dance
  expect bids.reveal(idle).by(:dot).bid == 8
}

test "a richer rival outbids all that a beetle near the top could pay" {
  var rng = random.new(each(0..20))
  nearly = hill_after([[0, 0, 0, 1], [0, 0, 0, 1], [0, 0, 0, 1], [0, 0, 0, 1]])
  expect boast(nearly, edit rng).vesper == 9
}

test "all three rivals keep trying when the beetle near the top has nothing" {
  var rng = random.new(each(0..20))
  nearly = hill_after([[0, 0, 0, 3], [0, 0, 0, 3], [0, 0, 0, 3], [0, 0, 0, 3]])
  expect Beetle.all.map(beetle => nearly.ball(beetle)) == [18, 15, 15, 0]
  expect boast(nearly, edit rng).vesper == 4

  bids = seal(nearly, Boasts { ..quiet, vesper: 4 }, 0, none, edit rng)
  expect bids.tell(:dot) == :dance and 5 <= bids.reveal(idle).by(:dot).bid <= 6
  expect bids.tell(:bruno) == :lowered_horn and bids.reveal(idle).by(:bruno).bid == 5
}

test "after being passed, Vesper pads what she's ready to spend on a poor leader, and bids half" {
  var rng = random.new(each(0..20))
  passed = hill_after([[0, 0, 0, 3], [0, 0, 0, 3], [0, 0, 0, 3], [0, 0, 0, 3], [0, 0, 0, 0]])
  expect passed.ball(:you) == 0 and passed.ball(:vesper) == 15

  boasts = boast(passed, edit rng)
  expect 5 <= boasts.vesper <= 7
  expect seal(passed, boasts, 0, none, edit rng).reveal(idle).by(:vesper).bid == boasts.vesper / 2
}

test "Bruno only boasts 0 with an empty ball, or once the race has dragged on" (
  hill: Hill,
  seed: u16,
) {
  var rng = random.new(seed)
  expect (boast(hill, edit rng).bruno == 0) == (hill.ball(:bruno) == 0 or hill.has_dragged_on())
}

// The claims give the range of each amount that's left to chance, and not that all of it is used.
fn amounts_seen(amount: fn(edit Rng) -> Dung) -> List<Dung> {
  var rng = random.new(1), seen = List<Dung>()
  for _ in 0..300 { seen.push_unique(amount(edit rng)) }
  seen.sorted()
}

test "chance gives each boast that a rival might make" {
  expect amounts_seen((edit rng) => boast(Hill.new(), edit rng).dot) == [1, 2, 3, 4]
  expect amounts_seen((edit rng) => boast(Hill.new(), edit rng).bruno) == [2, 3, 4]
  expect amounts_seen((edit rng) => boast(Hill.new(), edit rng).vesper) == [2, 3, 4]

  passed = hill_after([[0, 0, 0, 0]])
  expect amounts_seen((edit rng) => boast(passed, edit rng).vesper) == [3, 4, 5, 6, 7]
}

test "chance gives each bid that Dot might make" {
  expect amounts_seen((edit rng) => dot_moves(Hill.new(), 4, edit rng).bid) == [0, 1, 2, 3, 5, 6]
}

// Counts the races that each beetle has won.
import ./hill { Beetle }
import ./story

pub type Tally { wins: [Size; 4] }

pub fn Tally.new() -> Tally {
  claim every beetle: Beetle { result.won_by(beetle) == 0 }

  Tally { wins: [0; 4] }
}

pub fn Tally.won_by(self, beetle: Beetle) -> Size { @wins[Int(beetle)] }

pub fn Tally.races(self) -> Int { @wins.sum() }

pub fn Tally.add(edit self, winner: Beetle) {
  claim every beetle: Beetle {
    @won_by(beetle) == (old self).won_by(beetle) + if beetle == winner { 1 } else { 0 }
  }

  @wins[Int(winner)] += 1
}

pub fn Tally.line(self) -> Text {
  counts = Beetle.all.map(beetle => "{story.object(beetle)} {@won_by(beetle)}")
  "Races won: {counts.join(", ")}."
}

test "the tally lists each beetle's wins, in the order of boasting" {
  var tally = Tally.new()
  for winner in [Beetle.dot, :you, :dot, :vesper, :you, :dot] { tally.add(winner) }
  expect tally.line() == "Races won: Bruno 0, Dot 3, Vesper 1, you 2." and tally.races() == 6
}

// The rules of the race: who climbs, who slips, and where the dung goes.

// The beetles, in the order in which they boast. Every array of them, and all that's printed, is in
// this order. It also settles dead heats. You have the last word, so you lose those.
pub table Beetle | title: Str {
  bruno          | "Bruno"
  dot            | "Dot"
  vesper         | "Vesper"
  you            | "You"
}

pub const summit = 5
pub const starting_ball = 12
pub const total_dung = 4 * starting_ball

pub type Ledge = Int where 0 <= it <= summit
pub type Dung = Int where 0 <= it <= total_dung

// A standoff is a run of turns that each leave a beetle one ledge from the top. It's counted until
// it's long, which hardly happens in a race that would end by itself.
const long_standoff = 50
type Standoff = Int where 0 <= it <= long_standoff

// A race can also go round in a circle lower down, so all of its turns are counted in the same way.
const long_race = 100
type Turns = Int where 0 <= it <= long_race

// What one beetle said that she'd spend, and what she really committed.
pub data Play { boast: Dung, bid: Dung }

pub fn Play.is_under_boast(self) -> Bool { @bid < @boast }

// One play for each beetle, in the order of `Beetle.all`.
pub data Plays { all: [Play; 4] }

pub fn Plays.by(self, beetle: Beetle) -> Play { @all[Int(beetle)] }

// The other beetles whose bids equal this one's.
pub fn Plays.matching(self, beetle: Beetle) -> List<Beetle> {
  Beetle.all.filter(other => other != beetle and @by(other).bid == @by(beetle).bid)
}

pub fn Plays.is_caught(self, beetle: Beetle) -> Bool {
  claim result
    == (@by(beetle).bid < @by(beetle).boast
      and any other: Beetle { other != beetle and @by(other).bid == @by(beetle).bid })

  @by(beetle).is_under_boast() and not @matching(beetle).is_empty()
}

pub type Hill {
  ledges: [Ledge; 4] = [0; 4],
  balls: [Dung; 4] = [starting_ball; 4],
  pub readonly heap: Dung = 0,          // what has rolled past everyone
  earlier_ledges: [Ledge; 4] = [0; 4],  // where the beetles stood before the last turn
  standoff: Standoff = 0,
  turns: Turns = 0,
}
  // The total amount of dung never changes.
  claim @balls.sum() + @heap == total_dung

// What happened in a turn, and the hill that it left.
pub data Outcome {
  hill: Hill,
  climber: Beetle,
  fed: Beetle?,        // whom the payment stuck to, or none if it rolled past everyone
  straggler: Beetle?,  // who picked up the heap that was waiting
}

pub fn Hill.new() -> Hill {
  claim every beetle: Beetle {
    result.ledge(beetle) == 0 and result.ball(beetle) == 12 and not result.was_passed(beetle)
  }

  claim result.standoff == 0 and result.turns == 0

  Hill {}
}

pub fn Hill.ledge(self, beetle: Beetle) -> Ledge { @ledges[Int(beetle)] }

pub fn Hill.ball(self, beetle: Beetle) -> Dung { @balls[Int(beetle)] }

// A beetle with an empty ball may still boast 1, so that a lie is always possible.
pub fn Hill.boast_limit(self, beetle: Beetle) -> Dung { max(@ball(beetle), 1) }

// Whether a beetle who was level with this one, or below her, ended the last turn above her.
pub fn Hill.was_passed(self, beetle: Beetle) -> Bool {
  Beetle.all.any(other => {
    @earlier_ledges[Int(other)] <= @earlier_ledges[Int(beetle)] and @ledge(other) > @ledge(beetle)
  })
}

pub fn Hill.has_dragged_on(self) -> Bool {
  claim result == (@standoff >= 50 or @turns >= 100)

  @standoff == long_standoff or @turns == long_race
}

pub fn Hill.winner(self) -> Beetle? {
  claim if result is some(beetle) { @ledge(beetle) == summit }
  claim if result is none {
    every beetle: Beetle { @ledge(beetle) < summit }
  }

  Beetle.all.first_where(beetle => @ledge(beetle) == summit)
}

// Equal bids go to the loudest boast that was kept, and then to the beetle who is lower on the
// hill.
fn Hill.highest_bidder(self, plays: Plays) -> Beetle {
  Beetle.all.max_by(beetle => {
    play = plays.by(beetle)
    kept_boast = if play.is_under_boast() { -1 } else { play.boast }
    (play.bid, kept_boast, -@ledge(beetle))
  }) else panic("there are four beetles")
}

// The payment falls after the climb, so the ledge that the climber has just left is below her. If
// several beetles share the nearest ledge, it sticks to the one with the smallest ball.
fn Hill.nearest_below(self, climber: Beetle) -> Beetle? {
  below = Beetle.all.filter(beetle => beetle != climber and @ledge(beetle) <= @ledge(climber))
  below.max_by(beetle => (@ledge(beetle), -@ball(beetle)))
}

fn alone_in_last_place(ledges: [Ledge; 4]) -> Beetle? {
  Beetle.all.first_where(beetle => {
    Beetle.all.all(other => other == beetle or ledges[Int(other)] > ledges[Int(beetle)])
  })
}

spec fn one_if(condition: Bool) -> Int {
  if condition { 1 } else { 0 }
}

// The tie-breaks as the rules give them. These don't use the order of `Beetle`, so they check it.
spec fn boasts_before(one: Beetle, other: Beetle) -> Bool {
  match one {
    :bruno => other != :bruno
    :dot => other is :vesper | :you
    :vesper => other == :you
    :you => false
  }
}

spec fn wins_tied_bid(hill: Hill, plays: Plays, one: Beetle, other: Beetle) -> Bool {
  hers = plays.by(one)
  theirs = plays.by(other)
  kept = hers.bid >= hers.boast
  if kept != (theirs.bid >= theirs.boast) { return kept }
  if kept and hers.boast != theirs.boast { return hers.boast > theirs.boast }
  if hill.ledge(one) != hill.ledge(other) { return hill.ledge(one) < hill.ledge(other) }
  boasts_before(one, other)
}

spec fn is_fed_first(hill: Hill, one: Beetle, other: Beetle) -> Bool {
  if hill.ball(one) != hill.ball(other) { return hill.ball(one) < hill.ball(other) }
  boasts_before(one, other)
}

// Plays out a turn in the spec's order: the climb, the payment, the slips and then the heap.
pub fn Hill.settle(self, plays: Plays) -> Outcome {
  proved require @winner() is none
  proved require every beetle: Beetle { plays.by(beetle).bid <= @ball(beetle) }

  // The highest bidder climbs one ledge, those who are caught slip one, and nobody else moves.
  claim every beetle: Beetle { plays.by(beetle).bid <= plays.by(result.climber).bid }
  claim every beetle: Beetle {
    result.hill.ledge(beetle)
      == max(0, @ledge(beetle) + one_if(beetle == result.climber) - one_if(plays.is_caught(beetle)))
  }

  // Equal bids go to the loudest boast that was kept, then the lower beetle, then the first to
  // boast.
  claim every beetle: Beetle {
    if beetle != result.climber and plays.by(beetle).bid == plays.by(result.climber).bid {
      wins_tied_bid(self, plays, result.climber, beetle)
    }
  }

  // The climber pays her bid, and a ball grows only by that payment or by the heap.
  spec paid = plays.by(result.climber).bid
  claim every beetle: Beetle {
    result.hill.ball(beetle)
      == @ball(beetle)
        - paid * one_if(beetle == result.climber)
        + paid * one_if(result.fed == beetle)
        + @heap * one_if(result.straggler == beetle)
  }

  // The payment sticks to the nearest beetle below the ledge that she climbed to, if there is one.
  spec reached = @ledge(result.climber) + 1
  claim if result.fed is some(fed) { fed != result.climber and @ledge(fed) < reached }
  claim every beetle: Beetle {
    if beetle != result.climber and @ledge(beetle) < reached {
      result.fed is some(fed) and @ledge(fed) >= @ledge(beetle)
    }
  }

  // On a shared ledge, it sticks to the smallest ball, and then to the first to boast.
  claim every beetle: Beetle {
    if result.fed is some(fed) and beetle != fed and beetle != result.climber {
      @ledge(beetle) != @ledge(fed) or is_fed_first(self, fed, beetle)
    }
  }

  // The heap goes to whoever ends the turn alone in last place, unless she's the climber.
  claim every beetle: Beetle {
    (result.straggler == beetle)
      == (@heap > 0 and beetle != result.climber and every other: Beetle {
        other == beetle or result.hill.ledge(other) > result.hill.ledge(beetle)
      })
  }

  // A beetle is passed when one who wasn't above her ends the turn above her.
  claim every beetle: Beetle {
    result.hill.was_passed(beetle) == any other: Beetle {
      @ledge(other) <= @ledge(beetle) and result.hill.ledge(other) > result.hill.ledge(beetle)
    }
  }

  // A turn that leaves anyone one ledge from the top adds to the standoff, and any other ends it.
  spec is_standoff = any beetle: Beetle { result.hill.ledge(beetle) == summit - 1 }
  claim result.hill.standoff == if is_standoff { min(@standoff + 1, 50) } else { 0 }

  // Every turn adds to the length of the race, and nothing starts that count again.
  claim result.hill.turns == min(@turns + 1, 100)

  // The harms: keeping your word never costs a ledge, being outbid never costs dung, nobody reaches
  // the top without winning the bid, and a liar never wins a tie with a beetle who kept her word.
  claim every beetle: Beetle {
    if plays.by(beetle).bid >= plays.by(beetle).boast {
      result.hill.ledge(beetle) >= @ledge(beetle)
    }
  }

  claim every beetle: Beetle, other: Beetle {
    if plays.by(beetle).bid < plays.by(other).bid { result.hill.ball(beetle) >= @ball(beetle) }
  }

  claim every beetle: Beetle {
    if result.hill.ledge(beetle) == summit { beetle == result.climber }
  }

  claim every beetle: Beetle {
    if plays.by(beetle).boast <= paid and plays.by(beetle).bid == paid {
      plays.by(result.climber).boast <= paid
    }
  }

  var ledges = @ledges, balls = @balls, heap = @heap

  climber = @highest_bidder(plays)
  payment = plays.by(climber).bid
  ledges[Int(climber)] += 1
  balls[Int(climber)] -= payment

  fed = @nearest_below(climber)
  if fed is some(beetle) { balls[Int(beetle)] += payment } else { heap += payment }

  for beetle in Beetle.all {
    if plays.is_caught(beetle) and ledges[Int(beetle)] > 0 { ledges[Int(beetle)] -= 1 }
  }

  // Only the dung that was already waiting is picked up. A payment that has just arrived stays.
  last = alone_in_last_place(ledges)
  straggler = if @heap > 0 and last != climber { last } else { none }
  if straggler is some(beetle) {
    balls[Int(beetle)] += @heap
    heap -= @heap
  }

  standoff = if ledges.has(summit - 1) { min(@standoff + 1, long_standoff) } else { 0 }
  turns = min(@turns + 1, long_race)
  hill = Hill { ledges, balls, heap, earlier_ledges: @ledges, standoff, turns }
  Outcome { hill, climber, fed, straggler }
}

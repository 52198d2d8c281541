// The rules of the race: who climbs, and where the dung goes.

pub table Beetle | title: Str {
  you            | "You"
  dot            | "Dot"
  vesper         | "Vesper"
  bruno          | "Bruno"
}

pub const summit = 5
pub const starting_ball = 12
pub const total_dung = 4 * starting_ball

pub type Ledge = Int where 0 <= it <= summit
pub type Dung = Int where 0 <= it <= total_dung

// What one beetle said that she'd spend, and what she really committed.
pub data Play { boast: Dung, bid: Dung }

// One play for each beetle, in the order of `Beetle.all`.
pub data Plays { all: [Play; 4] }

pub fn Plays.by(self, beetle: Beetle) -> Play { @all[Int(beetle)] }

pub type Hill {
  ledges: [Ledge; 4] = [0; 4],
  balls: [Dung; 4] = [starting_ball; 4],
  pub readonly heap: Dung = 0,  // what has rolled past everyone
}
  // The total amount of dung never changes.
  claim @balls.sum() + @heap == total_dung

// What happened in a turn, and the hill that it left.
pub data Outcome {
  hill: Hill,
  climber: Beetle,
  fed: Beetle?,  // whom the payment stuck to, or none if it rolled past everyone
}

pub fn Hill.new() -> Hill { Hill {} }

pub fn Hill.ledge(self, beetle: Beetle) -> Ledge { @ledges[Int(beetle)] }

pub fn Hill.ball(self, beetle: Beetle) -> Dung { @balls[Int(beetle)] }

pub fn Hill.winner(self) -> Beetle? {
  claim if result is some(beetle) { @ledge(beetle) == summit }
  claim if result is none {
    every beetle: Beetle { @ledge(beetle) < summit }
  }

  Beetle.all.first_where(beetle => @ledge(beetle) == summit)
}

// Equal bids go to the loudest boast that was kept, and then to the beetle who is lower on the
// hill.
fn Hill.highest_bidder(self, plays: Plays) -> Beetle {
  Beetle.all.max_by(beetle => {
    play = plays.by(beetle)
    kept_boast = if play.bid >= play.boast { play.boast } else { -1 }
    (play.bid, kept_boast, -@ledge(beetle))
  }) else panic("there are four beetles")
}

// The payment falls after the climb, so the ledge that the climber has just left is below her. If
// several beetles share the nearest ledge, it sticks to the one with the smallest ball.
fn Hill.nearest_below(self, climber: Beetle) -> Beetle? {
  below = Beetle.all.filter(beetle => beetle != climber and @ledge(beetle) <= @ledge(climber))
  below.max_by(beetle => (@ledge(beetle), -@ball(beetle)))
}

spec fn one_if(condition: Bool) -> Int {
  if condition { 1 } else { 0 }
}

pub fn Hill.settle(self, plays: Plays) -> Outcome {
  require @winner() is none
  require Beetle.all.all(beetle => plays.by(beetle).bid <= @ball(beetle))

  // The highest bidder climbs one ledge, and nobody else moves.
  claim every beetle: Beetle { plays.by(beetle).bid <= plays.by(result.climber).bid }
  claim every beetle: Beetle {
    result.hill.ledge(beetle) == @ledge(beetle) + one_if(beetle == result.climber)
  }

  // She pays her bid, and it sticks to the nearest beetle below the ledge that she climbed to.
  spec paid = plays.by(result.climber).bid
  spec reached = @ledge(result.climber) + 1
  claim every beetle: Beetle {
    result.hill.ball(beetle)
      == @ball(beetle) + paid * (one_if(result.fed == beetle) - one_if(beetle == result.climber))
  }

  claim if result.fed is some(fed) { fed != result.climber and @ledge(fed) < reached }
  claim every beetle: Beetle {
    if beetle != result.climber and @ledge(beetle) < reached {
      result.fed is some(fed) and @ledge(fed) >= @ledge(beetle)
    }
  }

  var ledges = @ledges, balls = @balls, heap = @heap

  climber = @highest_bidder(plays)
  payment = plays.by(climber).bid
  ledges[Int(climber)] += 1
  balls[Int(climber)] -= payment

  fed = @nearest_below(climber)
  if fed is some(beetle) { balls[Int(beetle)] += payment } else { heap += payment }

  Outcome { hill: Hill { ledges, balls, heap }, climber, fed }
}

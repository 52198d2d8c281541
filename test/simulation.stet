// Plays a race against the rivals without a terminal, for test/routines.stet and for the tests in
// src/balance.tests. It isn't a .tests file, because a script can't import one.
import random { Rng }
import /src/hill { Beetle, Dung, Hill, Play }
import /src/rivals { Boasts, Sealed }

// A race has stalled if it comes to this turn.
const stalled_at = 200

// What a player has to go on when she's asked for her bid.
pub data View { now: Hill, boasts: Boasts, your_boast: Dung, bids: Sealed, your_last: Play? }

// She may name any amount. One that's too much is cut to the most that's allowed.
pub trait Player {
  choose_boast(edit self, now: Hill) -> Dung
  choose_bid(edit self, view: View) -> Dung
}

// Gives the same boast and bid on every turn. With an empty ball, a player who types her limit
// boasts 1, and one who types `all` boasts 0. Either could stall a race.
pub data Routine { boast: Dung, bid: Dung, types_all: Bool = false }

pub Routine is Player {
  fn choose_boast(edit self, now: Hill) -> Dung {
    if @types_all { min(@boast, now.ball(:you)) } else { @boast }
  }

  fn choose_bid(edit self, _view: View) -> Dung { @bid }
}

pub data Finish {
  winner: Beetle,
  turns: Int,
  most_allowed: Dung,  // the most that was allowed at any question
}

// Returns none if the race stalls.
pub fn race(take player: any Player, start: Hill, edit luck: Rng) -> Finish? {
  proved require start.winner() is none

  var now = start, your_last: Play? = none, most_allowed: Dung = 0
  for turn in 1..stalled_at {
    most_allowed = max(most_allowed, now.boast_limit(:you))
    boasts = rivals.boast(now, edit luck)
    boast = min(player.choose_boast(now), now.boast_limit(:you))

    // allow(slow-guard): it only looks at four beetles
    bids = rivals.seal(now, boasts, boast, your_last, edit luck)
    view = View { now, boasts, your_boast: boast, bids, your_last }
    yours = Play { boast, bid: min(player.choose_bid(view), now.ball(:you)) }
    now = now.settle(bids.reveal(yours)).hill
    your_last = yours
    if now.winner() is some(winner) { return Finish { winner, turns: turn, most_allowed } }
  }

  none
}

// Plays the race that `--seed` gives, and panics if it stalls.
pub fn race_on_seed(take player: any Player, seed: Int) -> Finish {
  var luck = random.stream(seed, 0)
  race(player, Hill.new(), edit luck) else panic("the race with seed {seed} never ended")
}

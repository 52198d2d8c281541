// Plays whole races against the rivals, to check that they're short, close, and worth learning.
import random { Rng }
import /test/simulation { Finish, Player, Routine, View, race, race_on_seed }
import ./helpers { plays }
import ./hill { Beetle, Dung, Hill, lopsided_hill, summit, total_dung }
import ./rivals { big_bid }

// How good a position looks to the reader, who values a ledge at four pieces of dung.
fn standing(now: Hill) -> Int {
  if now.winner() is some(winner) {
    return if winner == :you { 300 } else { -300 }
  }

  Beetle.all.sum(rival => {
    4 * (now.ledge(:you) - now.ledge(rival)) + now.ball(:you) - now.ball(rival)
  })
}

// Works out the rivals' bids from what a player can see, and picks the best reply.
fn bid_from_tells(view: View) -> Dung {
  View { now, boasts, your_boast: boast, bids, your_last: last } = view
  expected = if last is some(play) and play.bid != play.boast { play.bid } else { boast }
  loudest = max(min(expected, now.ball(:you)), min(boasts.vesper, now.ball(:vesper)))
  vesper = if now.was_passed(:vesper) { boasts.vesper / 2 } else { boasts.vesper }
  bruno = if bids.tell(:bruno) == :lowered_horn {
    max(loudest, boasts.dot) + 1
  } else {
    max(boasts.bruno - 1, 0)
  }

  big = max(big_bid, loudest + 1)
  guesses: List<Int> = if bids.tell(:dot) == :dance { [big, big + 1] } else { [0, 1, 2, 3] }
  choices = List.filled_by(now.ball(:you) + 1, bid => bid)
  choices.max_by(bid => guesses.sum(guess => {
    dot = if now.ledge(:dot) == summit - 1 { now.ball(:dot) } else { min(guess, now.ball(:dot)) }
    imagined = plays([boasts.bruno, boasts.dot, boasts.vesper, boast], [bruno, dot, vesper, bid])
    standing(now.settle(imagined).hill)
  })) else panic("a bid of 0 is always possible")
}

// Boasts and bids at random.
type Wild { dice: Rng }

Wild is Player {
  fn choose_boast(edit self, now: Hill) -> Dung { @dice.between(0, now.ball(:you)) }
  fn choose_bid(edit self, view: View) -> Dung { @dice.between(0, view.now.ball(:you)) }
}

// Does the same every turn, and ignores the tells. Unlike a Routine, she's trying to win, so she
// never boasts more than her ball, and bids all of it with one ledge to go.
type Steady { boast: Dung, bid: Dung }

Steady is Player {
  fn choose_boast(edit self, now: Hill) -> Dung { min(@boast, now.ball(:you)) }

  fn choose_bid(edit self, view: View) -> Dung {
    if view.now.ledge(:you) == summit - 1 { view.now.ball(:you) } else { @bid }
  }
}

// Knows the tells.
type Reader {}

Reader is Player {
  fn choose_boast(edit self, now: Hill) -> Dung { min(1, now.ball(:you)) }
  fn choose_bid(edit self, view: View) -> Dung { bid_from_tells(view) }
}

const races = 200

fn finishes<P: Player + Copy>(player: P) -> List<Finish> {
  List.filled_by(races, seed => race_on_seed(player, seed))
}

// The wild player has new dice for each race.
fn wild_finishes() -> List<Finish> {
  List.filled_by(races, seed => race_on_seed(Wild { dice: random.stream(seed, 1) }, seed))
}

fn percent_won(results: [Finish], beetle: Beetle) -> Int {
  100 * results.count(finish => finish.winner == beetle) / races
}

// A turn takes a person about 15 seconds.
test "a race takes about twenty turns, and every rival wins some" {
  for results in [wild_finishes(), finishes(Steady { boast: 3, bid: 3 }), finishes(Reader {})] {
    expect 15 * races <= results.sum(finish => finish.turns) <= 25 * races
    expect results.all(finish => finish.turns <= 50)
    expect Beetle.all.all(beetle => percent_won(results, beetle) > 0)
  }
}

test "a player who has learned the tells wins most races" {
  expect percent_won(finishes(Reader {}), :you) >= 70
}

test "a player who ignores the tells loses most races" {
  expect percent_won(wild_finishes(), :you) < 10
  steady = Steady { boast: each(0, 3, 6), bid: each(0..=6) }
  expect percent_won(finishes(steady), :you) < 50
}

test "repeating one boast and one bid doesn't stall a race" {
  results = finishes(Routine { boast: each(0, 3, 48), bid: each(0, 1, 2, 3, 7, 16, 48) })
  expect results.count(finish => finish.turns > 100) == 0
}

// Seeds reach these hills too seldom for test/routines.stet to meet them, so this starts on them.
test "no fixed routine stalls a race, even from a lopsided hill" (seed: u64, types_all: Bool) {
  var rng = random.new(seed)
  for boast in 0..=total_dung {
    for bid in 0..=total_dung {
      start = lopsided_hill(edit rng)
      expect race(Routine { boast, bid, types_all }, start, edit rng) is not none
    }
  }
}

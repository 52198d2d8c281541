// Plays whole races against the rivals, to check that they're short, close, and worth learning.
import random { Rng }
import ./helpers { plays }
import ./hill { Beetle, Dung, Hill, Play, summit }
import ./rivals { Boasts, Sealed, big_bid }

type Style =
  | wild                              // boasts and bids at random
  | steady(boast: Dung, bid: Dung)    // does the same every turn, and ignores the tells
  | stubborn(boast: Dung, bid: Dung)  // the same, even with an empty ball or one ledge to go
  | reader                            // knows the tells

type Finish { winner: Beetle, turns: Int }

// How good a position looks to the reader, who values a ledge at four pieces of dung.
fn standing(now: Hill) -> Int {
  if now.winner() is some(winner) {
    return if winner == :you { 300 } else { -300 }
  }

  Beetle.all.sum(rival => {
    4 * (now.ledge(:you) - now.ledge(rival)) + now.ball(:you) - now.ball(rival)
  })
}

// Works out the rivals' bids from what a player can see, and picks the best reply.
fn bid_from_tells(now: Hill, boasts: Boasts, boast: Dung, bids: Sealed, last: Play?) -> Dung {
  expected = if last is some(play) and play.bid != play.boast { play.bid } else { boast }
  loudest = max(min(expected, now.ball(:you)), min(boasts.vesper, now.ball(:vesper)))
  vesper = if now.was_passed(:vesper) { boasts.vesper / 2 } else { boasts.vesper }
  bruno = if bids.tell(:bruno) == :lowered_horn {
    max(loudest, boasts.dot) + 1
  } else {
    max(boasts.bruno - 1, 0)
  }

  big = max(big_bid, loudest + 1)
  guesses: List<Int> = if bids.tell(:dot) == :dance { [big, big + 1] } else { [0, 1, 2, 3] }
  choices = List.filled_by(now.ball(:you) + 1, bid => bid)
  choices.max_by(bid => guesses.sum(guess => {
    dot = if now.ledge(:dot) == summit - 1 { now.ball(:dot) } else { min(guess, now.ball(:dot)) }
    imagined = plays([boasts.bruno, boasts.dot, boasts.vesper, boast], [bruno, dot, vesper, bid])
    standing(now.settle(imagined).hill)
  })) else panic("a bid of 0 is always possible")
}

fn race(style: Style, seed: Int) -> Finish {
  var rng = random.new(seed), dice = random.stream(seed, 1)
  var now = Hill.new(), your_last: Play? = none
  for turn in 1..=200 {
    ball = now.ball(:you)
    boasts = rivals.boast(now, edit rng)
    boast = match style {
      :wild => dice.between(0, ball)
      :steady(amount, _) => min(amount, ball)
      :stubborn(amount, _) => min(amount, now.boast_limit(:you))
      :reader => min(1, ball)
    }

    bids = rivals.seal(now, boasts, boast, your_last, edit rng)
    bid = match style {
      :wild => dice.between(0, ball)
      :steady(_, amount) => if now.ledge(:you) == summit - 1 { ball } else { min(amount, ball) }
      :stubborn(_, amount) => min(amount, ball)
      :reader => bid_from_tells(now, boasts, boast, bids, your_last)
    }

    now = now.settle(bids.reveal(Play { boast, bid })).hill
    your_last = Play { boast, bid }
    if now.winner() is some(winner) { return Finish { winner, turns: turn } }
  }

  panic("the race with seed {seed} never ended")
}

const races = 200

fn finishes(style: Style) -> List<Finish> { List.filled_by(races, seed => race(style, seed)) }

fn percent_won(results: [Finish], beetle: Beetle) -> Int {
  100 * results.count(finish => finish.winner == beetle) / races
}

// A turn takes a person about 15 seconds.
test "a race takes about twenty turns, and every rival wins some" {
  results = finishes(each(:wild, :steady(3, 3), :reader))
  expect 15 * races <= results.sum(finish => finish.turns) <= 25 * races
  expect results.all(finish => finish.turns <= 50)
  expect Beetle.all.all(beetle => percent_won(results, beetle) > 0)
}

test "a player who has learned the tells wins most races" {
  expect percent_won(finishes(:reader), :you) >= 70
}

test "a player who ignores the tells loses most races" {
  expect percent_won(finishes(:wild), :you) < 10
  expect percent_won(finishes(:steady(each(0, 3, 6), each(0..=6))), :you) < 50
}

test "repeating one boast and one bid doesn't stall a race" {
  results = finishes(:stubborn(each(0, 3, 48), each(0, 1, 2, 3, 7, 16, 48)))
  expect results.count(finish => finish.turns > 100) == 0
}

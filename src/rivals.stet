// How the three rivals boast and bid, and the habits that give them away.
//
// A turn goes `boast`, `seal`, `Sealed.reveal`. Your bid, and the boast that counts, are first
// given to the last of those, when the rivals have nothing left to decide.
import random { Rng }
import ./hill { Beetle, Dung, Hill, Play, Plays, summit }

pub const big_bid = 5

// On an ordinary turn, a rival is ready to spend an eighth of her ball, and from 1 to this much
// more.
const most_extra = 3

// The rivals, in the order of `Beetle`.
pub table Rival | beetle: Beetle {
  bruno         | :bruno
  dot           | :dot
  vesper        | :vesper
}

pub data Boasts { bruno: Dung, dot: Dung, vesper: Dung }

pub fn Boasts.by(self, rival: Rival) -> Dung {
  match rival {
    :bruno => @bruno
    :dot => @dot
    :vesper => @vesper
  }
}

// Vesper can only bid under a boast of at least 1. Any other boast has to be within its ball.
pub fn Boasts.are_possible(self, hill: Hill) -> Bool {
  @bruno <= hill.ball(:bruno)
    and @dot <= hill.ball(:dot)
    and if hill.was_passed(:vesper) {
      1 <= @vesper <= hill.boast_limit(:vesper)
    } else {
      @vesper <= hill.ball(:vesper)
    }
}

// What gives a rival's bid away as she seals it.
pub type Tell = dance | lowered_horn

type Move { bid: Dung, tell: Tell? = none }

// The rivals' bids, which other modules can only learn by committing yours.
pub type Sealed { boasts: Boasts, bruno: Move, dot: Move, vesper: Move }

fn is_one_from_the_top(hill: Hill, beetle: Beetle) -> Bool { hill.ledge(beetle) == summit - 1 }

// What this turn's climb is worth to a rival. Thrift wins races, since all that she pays feeds a
// pursuer, so she only spends heavily to finish or to stop someone else from finishing.
fn budget(hill: Hill, rival: Beetle, edit rng: Rng) -> Dung {
  claim result <= hill.ball(rival)

  // She stakes everything to finish. If she can outspend all who are about to, she's ready to, and
  // to spend the most that she would on an ordinary turn. Any other turn is an ordinary one.
  spec own = hill.ball(rival)
  spec leaders = Beetle.all.filter(beetle => hill.ledge(beetle) == summit - 1)
  claim if leaders.has(rival) {
    result == own
  } else if not leaders.is_empty() and leaders.all(leader => hill.ball(leader) < own) {
    leaders.all(leader => result > hill.ball(leader))
      and result >= min(own, own / 8 + 3)
      and (result <= own / 8 + 3 or leaders.any(leader => result == hill.ball(leader) + 1))
  } else {
    min(own, own / 8 + 1) <= result <= own / 8 + 3
  }

  ball = hill.ball(rival)
  if is_one_from_the_top(hill, rival) { return ball }

  threats = Beetle.all.filter(beetle => is_one_from_the_top(hill, beetle))
  if threats.map(beetle => hill.ball(beetle)).max() is some(richest) and richest < ball {
    return min(ball, max(richest + 1, ball / 8 + most_extra))
  }

  min(ball, ball / 8 + rng.between(1, most_extra))
}

// With the same ball and the same luck, a rival is ready to spend at least as much on any hill as
// she is when nobody is near the top. This is only here to be proved.
pub fn rivals_never_ease_off(hill: Hill, calm: Hill, rival: Rival, luck: Rng) -> Bool {
  require Beetle.all.all(beetle => calm.ledge(beetle) < summit - 1)
  require hill.ball(rival.beetle) == calm.ball(rival.beetle)
  claim result

  var rng = copy luck, same_rng = copy luck
  budget(hill, rival.beetle, edit rng) >= budget(calm, rival.beetle, edit same_rng)
}

pub fn boast(hill: Hill, edit rng: Rng) -> Boasts {
  claim result.are_possible(hill)

  // Vesper boasts what she's ready to spend, and pads it by 1 to 3 if she has been passed.
  spec most = max(hill.ball(:vesper), 1)
  claim last budget(hill, :vesper, _) returned worth
    and if hill.was_passed(:vesper) {
      min(most, worth + 1) <= result.vesper <= min(most, worth + 3)
    } else {
      result.vesper == worth
    }

  // The other two boast small amounts, whatever they're ready to spend.
  claim min(hill.ball(:dot), 1) <= result.dot <= 4
  claim hill.has_dragged_on() or min(hill.ball(:bruno), 2) <= result.bruno <= 4

  // Bruno boasts 0 while the race has dragged on, and otherwise only with an empty ball.
  claim (result.bruno == 0) == (hill.has_dragged_on() or hill.ball(:bruno) == 0)

  // Vesper draws on `rng` first, then Dot, then Bruno. Reordering them would change how seeds play.
  var vesper = budget(hill, :vesper, edit rng)
  if hill.was_passed(:vesper) {
    vesper = min(hill.boast_limit(:vesper), vesper + rng.between(1, 3))
  }

  dot = min(hill.ball(:dot), rng.between(1, 4))

  // Bruno's habits are so regular that a player who repeats herself can catch him again and again,
  // and the race goes round in a circle. Once it has dragged on he boasts 0, which can't be caught.
  bruno = if hill.has_dragged_on() { 0 } else { min(hill.ball(:bruno), rng.between(2, 4)) }
  Boasts { bruno, dot, vesper }
}

// The rivals take you at your word, unless you broke it last turn. Then they expect the same bid
// again.
fn expected_of_you(hill: Hill, your_boast: Dung, your_last: Play?) -> Dung {
  expected = if your_last is some(last) and last.bid != last.boast { last.bid } else { your_boast }
  min(expected, hill.ball(:you))
}

// The most that Dot and Bruno expect from you or Vesper.
fn you_or_vesper(hill: Hill, boasts: Boasts, your_boast: Dung, your_last: Play?) -> Dung {
  max(expected_of_you(hill, your_boast, your_last), min(boasts.vesper, hill.ball(:vesper)))
}

// Dot either bids big, over all that she has heard, or tosses in next to nothing.
fn dot_moves(hill: Hill, loudest: Dung, edit rng: Rng) -> Move {
  claim result.bid <= hill.ball(:dot)
  claim result.tell == if result.bid >= big_bid { :dance } else { none }

  ball = hill.ball(:dot)
  worth = budget(hill, :dot, edit rng)
  price = max(big_bid, loudest + 1)
  bid = if is_one_from_the_top(hill, :dot) {
    ball
  } else if price <= min(ball, worth + 1) {
    max(worth, min(ball, price + rng.between(0, 1)))
  } else {
    min(ball, rng.between(0, 3))
  }

  Move { bid, tell: if bid >= big_bid { :dance } else { none } }
}

// Vesper keeps her word exactly, unless she has just been passed.
fn vesper_moves(hill: Hill, boasted: Dung) -> Move {
  Move { bid: if hill.was_passed(:vesper) { boasted / 2 } else { boasted } }
}

// What Bruno's horn stands for: one more than the most that he expects from anyone else.
fn bruno_price(hill: Hill, boasts: Boasts, your_boast: Dung, your_last: Play?) -> Size {
  max(you_or_vesper(hill, boasts, your_boast, your_last), boasts.dot) + 1
}

// Bruno bids his price if that's cheap enough, and otherwise shaves one off his own boast.
fn bruno_moves(hill: Hill, boasted: Dung, price: Size, edit rng: Rng) -> Move {
  worth = budget(hill, :bruno, edit rng)
  if price <= min(hill.ball(:bruno), worth + 1) {
    Move { bid: price, tell: :lowered_horn }
  } else {
    Move { bid: max(boasted - 1, 0) }
  }
}

// Commits the rivals' bids, from the hill, this turn's boasts and what you revealed last turn.
pub fn seal(hill: Hill, boasts: Boasts, your_boast: Dung, your_last: Play?, edit rng: Rng) -> Sealed
    uses nothing {
  require boasts.are_possible(hill)

  // The rivals' plays are the same for any play of yours, as `rivals_never_peek` shows.
  spec plays = result.reveal(Play { boast: 0, bid: 0 })
  claim every rival: Rival { plays.by(rival.beetle).boast == boasts.by(rival) }
  claim every rival: Rival { plays.by(rival.beetle).bid <= hill.ball(rival.beetle) }

  // Nobody gives another's tell.
  claim every rival: Rival {
    (rival == :dot or result.tell(rival) != :dance)
      and (rival == :bruno or result.tell(rival) != :lowered_horn)
  }

  // Dot dances before every big bid, and at no other time.
  claim (result.tell(:dot) == :dance) == (plays.by(:dot).bid >= big_bid)

  // Vesper always lies after being passed, by half, and at no other time.
  claim (plays.by(:vesper).bid < boasts.vesper) == hill.was_passed(:vesper)
  claim plays.by(:vesper).bid == boasts.vesper / if hill.was_passed(:vesper) { 2 } else { 1 }

  // Bruno's horn means one more than the most that he expects from anyone else.
  spec broke_word = your_last is some(last) and last.bid != last.boast
  spec yours = if broke_word { your_last?.bid else 0 } else { your_boast }
  spec heard = max(min(yours, hill.ball(:you)), min(boasts.vesper, hill.ball(:vesper)))
  claim plays.by(:bruno).bid
    == if result.tell(:bruno) == :lowered_horn {
      1 + max(heard, boasts.dot)
    } else {
      max(boasts.bruno - 1, 0)
    }

  // He lowers it exactly when he has that much, and it's at most one over what he's ready to spend.
  claim last budget(hill, :bruno, _) returned worth
    and (result.tell(:bruno) == :lowered_horn)
      == (max(heard, boasts.dot) + 1 <= min(hill.ball(:bruno), worth + 1))

  // Dot stakes everything to finish. Otherwise her price is a big bid that tops what she expects.
  // On the same terms as Bruno, she bids that or one more, and no less than she's ready to spend.
  spec dot_bid = plays.by(:dot).bid
  spec price = max(5, max(heard, boasts.bruno) + 1)
  claim last budget(hill, :dot, _) returned worth
    and if hill.ledge(:dot) == summit - 1 {
      dot_bid == hill.ball(:dot)
    } else if price <= min(hill.ball(:dot), worth + 1) {
      max(worth, price) <= dot_bid <= max(worth, price + 1)
    } else {
      dot_bid <= 3
    }

  // Whatever you play, nobody can catch Bruno if he has boasted 0.
  claim every play: Play {
    if boasts.bruno == 0 { not result.reveal(play).is_caught(:bruno) }
  }

  // Dot draws on `rng` before Bruno does. Swapping them would change how seeds play.
  expected = you_or_vesper(hill, boasts, your_boast, your_last)
  dot = dot_moves(hill, max(expected, boasts.bruno), edit rng)
  his_price = bruno_price(hill, boasts, your_boast, your_last)
  bruno = bruno_moves(hill, boasts.bruno, his_price, edit rng)
  Sealed { boasts, bruno, dot, vesper: vesper_moves(hill, boasts.vesper) }
}

pub fn Sealed.tell(self, rival: Rival) -> Tell? {
  match rival {
    :bruno => @bruno.tell
    :dot => @dot.tell
    :vesper => @vesper.tell
  }
}

// Whether Bruno's horn would stand for another bid than his, if you read it by a boast that you
// made after he sealed. You could work that out from what you've seen, so it gives nothing away.
pub fn Sealed.would_horn_mislead(self, hill: Hill, new_boast: Dung, your_last: Play?) -> Bool {
  @bruno.tell == :lowered_horn and @bruno.bid != bruno_price(hill, @boasts, new_boast, your_last)
}

pub fn Sealed.reveal(self, yours: Play) -> Plays {
  claim result.by(:you) == yours

  bruno = Play { boast: @boasts.bruno, bid: @bruno.bid }
  dot = Play { boast: @boasts.dot, bid: @dot.bid }
  vesper = Play { boast: @boasts.vesper, bid: @vesper.bid }
  Plays { all: [bruno, dot, vesper, yours] }  // This is the order of `Beetle`.
}

pub proof fn rivals_never_peek(
  sealed_bids: Sealed,
  one_play: Play,
  another_play: Play,
  rival: Rival,
) {
  claim sealed_bids.reveal(one_play).by(rival.beetle)
    == sealed_bids.reveal(another_play).by(rival.beetle)
}

// Unless she has just been passed, Vesper lets nobody else win a turn that she begins with more
// dung than each of those who could. This is only here to be proved.
pub fn vesper_stops_poorer_leaders(
  hill: Hill,
  first_boast: Dung,
  yours: Play,
  your_last: Play?,
  luck: Rng,
) -> Bool {
  require hill.winner() is none and not hill.was_passed(:vesper)
  require yours.bid <= hill.ball(:you)
  require Beetle.all.all(beetle => {
    beetle == :vesper or hill.ledge(beetle) < summit - 1 or hill.ball(beetle) < hill.ball(:vesper)
  })

  claim result

  var rng = copy luck
  boasts = boast(hill, edit rng)
  plays = seal(hill, boasts, first_boast, your_last, edit rng).reveal(yours)
  hill.settle(plays).hill.winner() is none | some(:vesper)
}

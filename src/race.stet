// Runs a race at the terminal.
import colors { ColorSupport }
import io
import random { Rng }
import ./gestures { Gesture, Gestures }
import ./hill { Beetle, Dung, Hill, Play, Plays }
import ./notebook { Notebook, Scene }
import ./poster
import ./prompt { TurnAnswer }
import ./rivals { Boasts, Rival, Sealed }
import ./story
import ./voices

pub type Race {
  hill: Hill = Hill.new(),
  turn: Size = 1,
  your_last: Play? = none,
  // The wording has its own generator, so that adding a taunt doesn't change how a seed plays.
  decisions: Rng,
  wording: Rng,
  first_cue: u16,  // where the rivals start in their lists of taunts
  support: ColorSupport,
}

pub fn Race.new(seed: u64, support: ColorSupport) -> Race uses nothing {
  claim result.hill == Hill.new() and result.your_last is none and result.turn == 1

  decisions = random.stream(seed, 0)
  Race { decisions, wording: random.stream(seed, 1), first_cue: u16.wrap(seed), support }
}

fn print_lines(lines: [Text]) {
  for line in lines { Console.print(line) }
}

fn ask_boast(edit input: io.Reader, now: Hill, notes: Notebook, scene: Scene) -> Dung {
  // You may boast up to your ball, or 1 if it's empty.
  claim if succeeds {
    last prompt.ask_amount(_, _, now.ball(:you), max(now.ball(:you), 1)) returned :amount(typed)
      and result == typed
  }

  // The first amount that you give is your boast.
  claim before prompt.ask_amount { prompt.ask_amount never returned :amount(_) }

  limit = now.boast_limit(:you)
  loop {
    match prompt.ask_amount(edit input, "What do you boast?", now.ball(:you), limit, notes, scene) {
      :amount(boast) => return boast
      :undo => Console.print("There's no boast to take back.")
    }
  }
}

fn ask_bid(
  edit input: io.Reader,
  now: Hill,
  boast: Dung,
  notes: Notebook,
  scene: Scene,
) -> TurnAnswer {
  claim if succeeds and result is :amount(bid) { bid <= now.ball(:you) }
  claim if succeeds {
    last prompt.ask_amount(_, _, now.ball(:you), now.ball(:you)) returned typed and result == typed
  }

  claim prompt.ask_amount.calls.size <= 1

  question = "You boasted {boast}. What do you really bid?"
  ball = now.ball(:you)
  prompt.ask_amount(edit input, question, ball, ball, notes, scene)
}

spec fn is_last_boast(boast: Dung, first_boast: Dung) -> Bool {
  if ask_boast never called { boast == first_boast } else { last ask_boast returned boast }
}

// Asks for your bid, and for a new boast whenever you take one back.
fn Race.ask_play(
  self,
  edit input: io.Reader,
  first_boast: Dung,
  bids: Sealed,
  notes: Notebook,
  seen: Gestures,
) -> Play {
  // The proofs of `Race.play_turn` build on these.
  claim if succeeds { is_last_boast(result.boast, first_boast) }
  claim if succeeds { last ask_bid returned :amount(bid) and result.bid == bid }
  claim if succeeds { result.bid <= @hill.ball(:you) }

  scene = Scene.after_gestures(@hill, seen)
  var boast = first_boast
  loop {
    invariant is_last_boast(boast, first_boast)

    answer = ask_bid(edit input, @hill, boast, notes, scene)
    if answer is :amount(bid) { return Play { boast, bid } }

    Console.print("You take back your boast of {boast}.")
    boast = ask_boast(edit input, @hill, notes, scene)
    if bids.would_horn_mislead(@hill, boast, @your_last) {
      Console.print(voices.horn_warning(first_boast))
    }
  }
}

fn show_gesture(rival: Rival, bids: Sealed, edit wording: Rng) -> Gesture {
  gesture = Gesture(bids.tell(rival), edit wording)
  Console.print(gesture.line(rival, edit wording))
  gesture
}

fn show_gestures(bids: Sealed, edit wording: Rng) -> Gestures {
  // The notebook is given the result, so each gesture in it has to have been printed.
  claim every rival: Rival {
    any Gesture.line(gesture, maker, _) returned line {
      maker == rival and gesture == result[Int(rival)] and Console.print(line) called
    }
  }

  bruno = show_gesture(:bruno, bids, edit wording)
  dot = show_gesture(:dot, bids, edit wording)
  vesper = show_gesture(:vesper, bids, edit wording)
  [bruno, dot, vesper]
}

// These are the boasts that the rivals made, the luck that was left after that, and the only boast
// that you've given so far.
spec fn follows_boasts(theirs: Boasts, yours: Dung, luck: Rng) -> Bool {
  last rivals.boast returned theirs
    and every rivals.boast(_, left) returned _ { luck == left }
    and ask_boast.calls.size == 1
    and last ask_boast returned yours
}

// These are the plays that the rivals sealed, with your last boast and your bid.
spec fn were_committed(plays: Plays) -> Bool {
  last rivals.seal returned bids
    and last ask_boast returned boast
    and last ask_bid returned :amount(bid)
    and plays == bids.reveal(Play { boast, bid })
}

// These gestures and plays were shown, and the turn was settled on this hill with those plays.
spec fn was_shown_and_settled(now: Hill, seen: Gestures, plays: Plays) -> Bool {
  last show_gestures returned seen
    and last poster.lines(shown, _) returned _
    and last Hill.settle(settled_on, settled) returned _
    and plays == shown == settled
    and now == settled_on
}

fn Race.play_turn(edit self, edit input: io.Reader, edit notes: Notebook) {
  require @hill.winner() is none

  // You're asked for a boast and a bid by turns, within this hill's limits, and for nothing else.
  claim before ask_boast(_, now) {
    now == old @hill and ask_boast.calls.size == ask_bid.calls.size
  }

  claim before ask_bid(_, now) {
    now == old @hill and ask_boast.calls.size == ask_bid.calls.size + 1
  }

  claim never uses prompt.ask_amount except [ask_boast, ask_bid]
  claim never uses Stdin except [prompt.ask_amount]

  // Nothing is asked once you've bid or the bids are shown, so `undo` can't reach such a turn.
  claim before prompt.ask_amount {
    ask_bid never returned :amount(_) and poster.lines never called
  }

  // Rivals never peek: they seal their bids once, before you're asked for yours.
  claim rivals.seal.calls.size <= 1
  claim before ask_bid { rivals.seal returned _ }

  // They go by this hill, their boasts, your first boast and your last play. Only their own draws
  // change their luck, so it can't carry them a piped answer from the reader's buffer.
  claim before rivals.boast(now, luck) { now == old @hill and luck == old @decisions }
  claim before rivals.seal(now, boasts, boast, remembered, luck) {
    now == old @hill and remembered == old @your_last and follows_boasts(boasts, boast, luck)
  }

  claim if succeeds {
    every rivals.seal(_, _, _, _, left) returned _ { @decisions == left }
  }

  // The turn is settled once, on this hill, with the sealed bids, your last boast and your bid.
  claim Hill.settle.calls.size <= 1
  claim before Hill.settle(now, plays) { now == old @hill and were_committed(plays) }

  // The race keeps the hill that the turn left, and the play that you made.
  claim if succeeds {
    last Hill.settle(_, plays) returned outcome
      and @hill == outcome.hill
      and @your_last == plays.by(:you)
      and @turn == old @turn + 1
  }

  // The notebook never gives away a sealed bid: at every question it holds only earlier turns.
  claim before prompt.ask_amount(_, _, _, _, read_out, _) { identical(read_out, old notes) }

  // It gains this turn once, just as it was shown and settled, and nothing else.
  claim Notebook.enter.calls.size <= 1
  claim before Notebook.enter(earlier, now, seen, plays) {
    identical(earlier, old notes) and was_shown_and_settled(now, seen, plays)
  }

  claim if succeeds {
    last Notebook.enter(later, _, _, _) returned _ and identical(notes, later)
  }

  before = @hill
  Console.print("\nTurn {@turn}")
  print_lines(story.hill_lines(before))

  boasts = rivals.boast(before, edit @decisions)
  for rival in Rival.all {
    Console.print(voices.boast_line(before, rival, boasts.by(rival), @first_cue + @turn))
  }

  first_boast = ask_boast(edit input, before, notes, :before_gestures(before))
  bids = rivals.seal(before, boasts, first_boast, @your_last, edit @decisions)
  seen = show_gestures(bids, edit @wording)

  plays = bids.reveal(@ask_play(edit input, first_boast, bids, notes, seen))
  outcome = before.settle(plays)
  Console.print("")
  print_lines(poster.lines(plays, @support))
  print_lines(story.turn_lines(before, plays, outcome))

  notes.enter(before, seen, plays)
  @hill = outcome.hill
  @your_last = plays.by(:you)
  @turn += 1
}

fn print_finish(now: Hill, winner: Beetle) {
  Console.print("")
  print_lines(story.hill_lines(now))
  Console.print("")
  print_lines(voices.ending(winner))
}

// Returns the winner.
pub fn Race.play(edit self, edit input: io.Reader, edit notes: Notebook) -> Beetle {
  // The race stops as soon as a beetle is at the top, and she is named as the winner.
  claim before Race.play_turn(race, _) { race.hill.winner() is none }
  claim before print_finish(now, winner) { now.ledge(winner) == hill.summit }
  claim if succeeds { print_finish(now: @hill, winner: result) called }

  // Each turn starts from the hill that the one before it left, and the rivals remember the play
  // that you made there.
  claim before Hill.settle(now, _) {
    if Hill.settle never called {
      now == old @hill
    } else {
      last Hill.settle returned outcome and now == outcome.hill
    }
  }

  claim before rivals.seal(_, _, _, remembered, _) {
    if Hill.settle never called {
      remembered == old @your_last
    } else {
      last Hill.settle(_, plays) returned _ and remembered == plays.by(:you)
    }
  }

  // Nor does anything between turns change their luck.
  claim before Race.play_turn(race, _) {
    if Race.play_turn never called {
      race.decisions == old @decisions
    } else {
      last Race.play_turn(left, _) returned _ and race.decisions == left.decisions
    }
  }

  loop {
    invariant if Hill.settle never called {
      @hill == old @hill and @your_last == old @your_last
    } else {
      last Hill.settle(_, plays) returned outcome
        and @hill == outcome.hill
        and @your_last == plays.by(:you)
    }

    if @hill.winner() is some(winner) {
      print_finish(@hill, winner)
      return winner
    }

    @play_turn(edit input, edit notes)
  }
}

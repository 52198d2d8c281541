// Draws the hill, and tells what happened in a turn.
import ./hill { Beetle, Dung, Hill, Ledge, Outcome, Plays, summit }

table ball_glyph(ball: Dung) -> Str {
  0     => "·"
  1..=9 => "•"
  else  => "●"
}

fn ledge_line(now: Hill, ledge: Ledge) -> Text {
  label = if ledge == summit { "TOP" } else { "{ledge}" }
  slope = if ledge == summit { "⚑__" } else { "▒▒▒".repeat(summit - ledge) + `\__` }
  var line = "{label.pad_start(5)} {slope}"
  for beetle in Beetle.all.filter(beetle => now.ledge(beetle) == ledge) {
    name = if beetle == :you { "YOU" } else { beetle.title }
    line.add(" {name} {ball_glyph(now.ball(beetle))}{now.ball(beetle)} ")
  }

  if ledge == 0 and now.heap > 0 { line.add(" (heap: {now.heap})") }
  line.trim_end()
}

pub fn hill_lines(now: Hill) -> List<Text> {
  List.filled_by(summit + 1, down => ledge_line(now, summit - down))
}

// A beetle and a verb that agrees with her, as in "You climb" or "Dot climbs".
fn does(beetle: Beetle, verb: Str) -> Text {
  if beetle == :you { "You {verb}" } else { "{beetle.title} {verb}s" }
}

pub fn object(beetle: Beetle) -> Str {
  if beetle == :you { "you" } else { beetle.title }
}

// As in "Bruno, Dot and you".
fn listed(beetles: [Beetle]) -> Text {
  names = beetles.map(beetle => object(beetle))
  if names.size < 2 { return names.join("") }
  names[..names.size - 1].join(", ") + " and " + names[names.size - 1]
}

fn climb_line(before: Hill, plays: Plays, climber: Beetle) -> Text {
  ledge = before.ledge(climber) + 1
  place = if ledge == summit { "the top" } else { "ledge {ledge}" }
  tie = if plays.matching(climber).is_empty() { "" } else { ", winning the tie" }
  "{does(climber, "climb")} to {place}{tie}."
}

fn payment_line(payment: Dung, fed: Beetle?) -> Text {
  if payment == 0 { return "It costs nothing at all." }
  match fed {
    some(beetle) => "The payment of {payment} tumbles down and sticks to {object(beetle)}."
    none => "The payment of {payment} rolls past everyone, and waits at the bottom."
  }
}

fn slip_line(before: Hill, plays: Plays, outcome: Outcome, liar: Beetle) -> Text {
  fall = if before.ledge(liar) == 0 and liar != outcome.climber {
    "{does(liar, "skid")} about at the bottom"
  } else {
    "{does(liar, "slip")} back to ledge {outcome.hill.ledge(liar)}"
  }

  "Caught by {listed(plays.matching(liar))}! {fall}."
}

pub fn turn_lines(before: Hill, plays: Plays, outcome: Outcome) -> List<Text> {
  var told: List<Text> = [
    climb_line(before, plays, outcome.climber),
    payment_line(plays.by(outcome.climber).bid, outcome.fed),
  ]

  for liar in Beetle.all.filter(beetle => plays.is_caught(beetle)) {
    told.push(slip_line(before, plays, outcome, liar))
  }

  if outcome.straggler is some(beetle) {
    told.push("{does(beetle, "scoop")} up the heap of {before.heap}, as the straggler.")
  }

  passed = Beetle.all.filter(beetle => outcome.hill.was_passed(beetle))
  if not passed.is_empty() { told.push("Just passed: {listed(passed)}.") }
  told
}

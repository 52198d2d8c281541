// A referee, who follows races from what was typed and checks each line that was printed. It only
// takes the rivals' boasts and bids from the output, and works out the rest by the rules in
// README.md and NOTES.md. It imports nothing from the game, so that it can't share a mistake.
//
// For the heap it goes by the rules that the game printed, and for Bruno's bid by the fly's hint.
// It applies a condition only if the player is told of it, so the game fails here if it does more
// than it says, or less.
//
// It also keeps every turn that it was shown, and works out the notebook afresh from those whenever
// the player asks for it.

type Beetle {
  name: Text,
  ledge: Int = 0,
  ball: Int = 12,
  was_passed: Bool = false,
  boast: Int = 0,
  bid: Int = 0,
  taunt: Text = "",
  gesture: Text = "",
}

// Seats, in the order of boasting.
const bruno = 0
const dot = 1
const vesper = 2
const you = 3
const seats: List<Int> = [bruno, dot, vesper, you]

// A rival as she was when her bid was shown, and the loudest boast that the other three had spoken.
type Sighting { her: Beetle, loudest_other: Int }

// The question that's being asked.
type Question = boast | bid | new_boast | race_again

type Referee {
  unread: List<Text>,   // the lines that were printed, with the next one last
  answers: List<Text>,  // the lines that were typed, with the next one last
  rules: Text,          // what was printed before the first race, as one line
  hint: Text,           // what the fly whispers about Bruno, as one line
  beetles: List<Beetle> = [],
  heap: Int = 0,
  turns: Int = 0,          // how many have been played
  standoff: Int = 0,       // how many turns in a row have ended with a beetle on ledge 4
  surprise: Int? = none,   // your last bid, if it wasn't what you boasted
  whispered: Int? = none,  // the boast that the fly says Bruno goes by, in place of your last
  sightings: List<Sighting> = [],
  winners: List<Text> = [],
}

fn Referee.next_line(edit self) -> Text { @unread.pop() else panic("the output ended too soon") }

fn Referee.expect_line(edit self, line: Str) { expect @next_line() == line }

fn words(line: Str) -> List<Text> { line.words().map(word => Text(word)) }

fn number(word: Str) -> Int { word.to_int() else panic("a number was expected") }

fn Beetle.object(self) -> Text {
  if @name == "You" { "you" } else { @name }
}

fn Beetle.does(self, verb: Str) -> Text {
  if @name == "You" { "You {verb}" } else { "{@name} {verb}s" }
}

fn listed(beetles: [Beetle]) -> Text {
  match beetles.map(beetle => beetle.object())[..] {
    [one] => one
    [one, two] => "{one} and {two}"
    [one, two, three] => "{one}, {two} and {three}"
    else => panic("a list has from one to three beetles")
  }
}

fn Referee.catchers(self, seat: Int) -> List<Beetle> {
  liar = @beetles[seat]
  @beetles.filter(
    other => other.name != liar.name and liar.bid < liar.boast and other.bid == liar.bid
  )
}

fn Referee.check_hill(edit self) {
  for ledge in reverse 0..6 {
    var expected = ""
    for beetle in @beetles.filter(beetle => beetle.ledge == ledge) {
      expected.add(" {beetle.name.replace("You", "YOU")} {beetle.ball}")
    }

    if ledge == 0 and @heap > 0 { expected.add(" (heap: {@heap})") }

    shown = words(@next_line().replace("·", "").replace("•", "").replace("●", ""))
    expect shown[0] == if ledge == 5 { "TOP" } else { "{ledge}" }
    expect shown[2..] == words(expected)
  }
}

fn Referee.hear_boasts(edit self) {
  for seat in [bruno, dot, vesper] {
    heard = words(@next_line())
    expect heard[0] == @beetles[seat].name and heard[1] == "boasts"
    @beetles[seat].boast = number(heard[2].trim_suffix("."))
    @beetles[seat].taunt = heard[3..].join(" ")
    expect @beetles[seat].boast <= max(@beetles[seat].ball, 1)
  }
}

fn Beetle.gesture_row(self) -> Text {
  if @dances() { return "dances on her ball" }
  if @lowers_horn() { return "lowers his horn" }
  @gesture.trim().trim_prefix("{@name} ").trim_suffix(".")
}

fn Beetle.passed_row(self) -> Text {
  if @was_passed { "just passed" } else { "not just passed" }
}

fn Referee.check_row(edit self, name: Str, turns: [Sighting], is_marked: Bool) {
  bids = turns.map(turn => turn.her.bid).sorted()
  ends = [bids[0], bids[bids.size - 1]]
  range = if ends[0] == ends[1] { "{ends[0]}" } else { "{ends[0]}-{ends[1]}" }
  under = turns.count(turn => turn.her.bid < turn.her.boast)
  topped = turns.count(turn => turn.her.bid > turn.loudest_other)
  latest = turns.last_items(3).map(turn => "{turn.her.boast}/{turn.her.bid}").join(" ")
  mark = if is_marked { ">" } else { "" }
  expect words(@next_line())
    == words("{mark} {name} {turns.size} {range} {under} {topped} {latest}")
}

fn Referee.check_page(edit self, now: Beetle, asked: Question) {
  expect words(@next_line()).join(" ") == "{now.name} seen bids under topped latest boast/bid"

  hers = @sightings.filter(turn => turn.her.name == now.name)
  made = hers.map(turn => turn.her.gesture_row())
  alphabetical = Set.of(made).keys().sorted()
  for name in alphabetical.sorted_by(gesture => -made.count(other => other == gesture)) {
    turns = hers.filter(turn => turn.her.gesture_row() == name)
    @check_row(name, turns, (asked is :bid | :new_boast) and now.gesture_row() == name)
  }

  for name in ["just passed", "not just passed"] {
    turns = hers.filter(turn => turn.her.passed_row() == name)
    if not turns.is_empty() {
      @check_row(name, turns, asked != :race_again and now.passed_row() == name)
    }
  }
}

fn Referee.check_notes(edit self, request: Str, asked: Question) {
  if @sightings.is_empty() {
    return @expect_line("Your notebook is empty. It fills as bids are shown.")
  }

  for rival in copy @beetles[..you] {
    if request == "notes" or request == "notes {rival.name}" { @check_page(rival, asked) }
  }

  @expect_line("under: bid under own boast. topped: bid over all other boasts. > applies now.")
}

// Returns the first of your answers that isn't a request for notes, or none if they've run out.
fn Referee.hear_reply(edit self, question: Str, asked: Question) -> Text? {
  loop {
    @expect_line(question)
    answer = try @answers.pop()
    if not answer.starts_with("notes") { return answer }
    @check_notes(answer, asked)
  }
}

// Returns the first of your answers that's allowed, or none if that's "undo".
fn Referee.hear_answer(edit self, question: Str, asked: Question, limit: Int) -> Int? {
  loop {
    answer = @hear_reply("{question} (0-{limit})", asked)
      else panic("the answers ran out before anyone won")
    if answer == "undo" { return none }

    amount = if answer == "all" { @beetles[you].ball } else { number(answer) }
    if amount <= limit { return amount }
    @expect_line("Type a whole number from 0 to {limit}, or all, notes, help or quit.")
  }
}

fn Referee.hear_your_boast(edit self, asked: Question) {
  loop {
    if @hear_answer("What do you boast?", asked, max(@beetles[you].ball, 1)) is some(boast) {
      @beetles[you].boast = boast
      return
    }

    @expect_line("There's no boast to take back.")
  }
}

// The fly has to speak up exactly when your new boast changes the bid that her hint gives.
fn Referee.hear_fly(edit self, first_boast: Int) {
  @whispered = first_boast
  by_first_boast = @hinted_bid()
  @whispered = none
  if @hinted_bid() == by_first_boast { return }

  @expect_line("  A fly whispers: Bruno still goes by your first boast, of {first_boast}.")
  @whispered = first_boast
}

fn Referee.hear_your_bid(edit self) {
  first_boast = @beetles[you].boast
  @whispered = none
  loop {
    boast = @beetles[you].boast
    question = "You boasted {boast}. What do you really bid?"
    if @hear_answer(question, :bid, @beetles[you].ball) is some(bid) {
      @beetles[you].bid = bid
      return
    }

    @expect_line("You take back your boast of {boast}.")
    @hear_your_boast(:new_boast)
    @hear_fly(first_boast)
  }
}

fn Referee.watch_gestures(edit self) {
  for seat in [bruno, dot, vesper] {
    gesture = @next_line()
    expect words(gesture)[0] == @beetles[seat].name
    @beetles[seat].gesture = gesture
  }
}

fn Referee.read_poster(edit self) {
  var stamps = List<Text>()
  for seat in seats {
    upper = words(@next_line())
    expect upper[..3].join(" ") == "{@beetles[seat].name} boast {@beetles[seat].boast}"
    stamps.push(upper.filter(word => word == "CAUGHT" or word == "bluff").join(" "))

    lower = words(@next_line())
    expect lower[0] == "bid"
    if seat != you { @beetles[seat].bid = number(lower[1]) }
    expect number(lower[1]) == @beetles[seat].bid <= @beetles[seat].ball
  }

  for seat, beetle in @beetles {
    bluff = if beetle.bid < beetle.boast { "bluff" } else { "" }
    expect stamps[seat] == if @catchers(seat).is_empty() { bluff } else { "CAUGHT" }
  }
}

fn Referee.keep_sightings(edit self) {
  for seat in [bruno, dot, vesper] {
    others = seats.filter(other => other != seat).map(other => @beetles[other].boast)
    loudest_other = others.max() else panic("there are three others")
    @sightings.push(Sighting { her: @beetles[seat], loudest_other })
  }
}

fn Beetle.dances(self) -> Bool { @gesture.contains("dances on her ball") }

fn Beetle.lowers_horn(self) -> Bool { @gesture.contains("lowers his horn") }

fn Referee.check_dot(self) {
  her = @beetles[dot]
  expect her.dances() == (her.bid >= 5) and not her.lowers_horn()
}

fn Referee.check_vesper(self) {
  her = @beetles[vesper]
  expect her.bid == if her.was_passed { her.boast / 2 } else { her.boast }
  expect (her.bid < her.boast) == her.was_passed
  expect her.taunt.lower_ascii().contains("pass") == her.was_passed
  expect not her.dances() and not her.lowers_horn()
}

fn Referee.hinted_boast(self, seat: Int) -> Int {
  var boast = @beetles[seat].boast
  if seat == you { boast = @whispered else boast }
  if seat == you and @hint.contains("takes that bid for your boast") {
    boast = @surprise else boast
  }

  if @hint.contains("no boast as more than its ball") { boast = min(boast, @beetles[seat].ball) }
  boast
}

// What a player who follows the hint expects Bruno to bid.
fn Referee.hinted_bid(self) -> Int {
  him = @beetles[bruno]
  if him.lowers_horn() {
    expect @hint.contains("one over the loudest boast")
    heard = if @hint.contains("but his own") { seats.filter(seat => seat != bruno) } else { seats }
    loudest = heard.map(seat => @hinted_boast(seat)).max() else panic("there are three others")
    return loudest + 1
  }

  expect @hint.contains("one under his own")
  if @hint.contains("never below 0") { max(him.boast - 1, 0) } else { him.boast - 1 }
}

fn Referee.check_bruno(self) {
  him = @beetles[bruno]
  expect him.bid == @hinted_bid()
  expect (him.boast == 0) == (him.ball == 0 or @standoff >= 50 or @turns >= 100)
  expect not him.dances()
}

// Keeps those of the seats that have the highest score.
fn Referee.best(self, among: [Int], score: fn(Beetle) -> Int) -> List<Int> {
  among.filter(seat => among.all(other => score(@beetles[other]) <= score(@beetles[seat])))
}

fn Referee.climb(edit self) -> Int {
  highest = @best(seats, beetle => beetle.bid)
  kept = highest.filter(seat => @beetles[seat].bid >= @beetles[seat].boast)
  loudest = if kept.is_empty() { highest } else { @best(kept, beetle => beetle.boast) }
  climber = @best(loudest, beetle => -beetle.ledge)[0]
  @beetles[climber].ledge += 1

  place = if @beetles[climber].ledge == 5 { "the top" } else { "ledge {@beetles[climber].ledge}" }
  tie = if highest.size > 1 { ", winning the tie" } else { "" }
  @expect_line("{@beetles[climber].does("climb")} to {place}{tie}.")
  climber
}

fn Referee.pay(edit self, climber: Int) {
  payment = @beetles[climber].bid
  if payment == 0 { return @expect_line("It costs nothing at all.") }

  @beetles[climber].ball -= payment
  below = seats.filter(seat => @beetles[seat].ledge < @beetles[climber].ledge)
  if below.is_empty() {
    @heap += payment
    return @expect_line("The payment of {payment} rolls past everyone, and waits at the bottom.")
  }

  fed = @best(@best(below, beetle => beetle.ledge), beetle => -beetle.ball)[0]
  @beetles[fed].ball += payment
  @expect_line("The payment of {payment} tumbles down and sticks to {@beetles[fed].object()}.")
}

fn Referee.slip(edit self, seat: Int) {
  if @catchers(seat).is_empty() { return }

  edit liar = @beetles[seat]
  var fall = "{liar.does("skid")} about at the bottom"
  if liar.ledge > 0 {
    liar.ledge -= 1
    fall = "{liar.does("slip")} back to ledge {liar.ledge}"
  }

  @expect_line("Caught by {listed(@catchers(seat))}! {fall}.")
}

fn Referee.scoop(edit self, earlier_heap: Int, climber: Int) {
  expect @rules.contains("alone in last place")
  lowest = @best(seats, beetle => -beetle.ledge)
  waiting = if @rules.contains("end a later turn") { earlier_heap } else { @heap }
  if waiting == 0 or lowest.size > 1 { return }
  if @rules.contains("unless she won that turn's bid") and lowest[0] == climber { return }

  @heap -= waiting
  @beetles[lowest[0]].ball += waiting
  @expect_line("{@beetles[lowest[0]].does("scoop")} up the heap of {waiting}, as the straggler.")
}

fn Referee.note_passes(edit self, earlier: [Beetle]) {
  for seat in seats {
    @beetles[seat].was_passed = seats.any(other => {
      earlier[other].ledge <= earlier[seat].ledge and @beetles[other].ledge > @beetles[seat].ledge
    })
  }

  passed = @beetles.filter(beetle => beetle.was_passed)
  if not passed.is_empty() { @expect_line("Just passed: {listed(passed)}.") }
}

fn Referee.follow_turn(edit self) {
  @check_hill()
  @hear_boasts()
  @hear_your_boast(:boast)
  @watch_gestures()
  @hear_your_bid()
  @expect_line("")
  @read_poster()
  @keep_sightings()

  @check_dot()
  @check_vesper()
  @check_bruno()

  earlier = copy @beetles
  earlier_heap = @heap
  climber = @climb()
  @pay(climber)
  for seat in seats { @slip(seat) }
  @scoop(earlier_heap, climber)
  @note_passes(earlier)
  @expect_line("")

  @turns += 1
  @standoff = if @beetles.any(beetle => beetle.ledge == 4) { @standoff + 1 } else { 0 }
  yours = @beetles[you]
  @surprise = if yours.bid == yours.boast { none } else { yours.bid }
}

fn Referee.read_seed(edit self) -> Text {
  line = @next_line()
  seed = words(line)[4].trim_suffix(".")
  expect line == "This race's seed is {seed}."
  @expect_line("")
  seed
}

fn Referee.follow_race(edit self) {
  @beetles = ["Bruno", "Dot", "Vesper", "You"].map(name => Beetle { name })
  @heap = 0
  @turns = 0
  @standoff = 0
  @surprise = none
  while @beetles.all(beetle => beetle.ledge < 5) {
    @expect_line("Turn {@turns + 1}")
    @follow_turn()
  }

  @check_hill()
  @expect_line("")
  [winner] = @beetles.filter(beetle => beetle.ledge == 5) else panic("one beetle wins")
  expect @next_line().starts_with(winner.does("win").upper_ascii())
  @winners.push(winner.name)
}

fn Referee.check_tally(edit self) {
  var line = @next_line()
  while line.starts_with("  ") { line = @next_line() }  // These follow the winner's first line.

  wins = @beetles.map(beetle => "{beetle.object()} {@winners.count(name => name == beetle.name)}")
  expect line == "Races won: {wins.join(", ")}."
}

// Returns whether you said yes before your third amount, or the end of the input.
fn Referee.hear_decision(edit self) -> Bool {
  for amount in 1..=3 {
    reply = @hear_reply("Race again? (yes or no)", :race_again) else return false
    if reply == "yes" { return true }
    if amount < 3 {
      @expect_line("The race is over. Type yes to race again, or no to stop.")
    }
  }

  false
}

// Checks each race from its seed to its tally. Each line of the input is a number, "all",
// "undo", "yes", "notes", or "notes" and a rival's name with its capital. The hint is given, since
// it's only printed after a race that Bruno wins.
pub fn check_races(input: Str, output: Str, hint: Str) {
  start = output.find_bytes("This race's seed is ") else panic("the race never began")
  var referee = Referee {
    unread: output[start..].lines().map(line => Text(line)).reversed(),
    answers: input.lines().map(line => Text(line)).reversed(),
    rules: words(output[..start]).join(" "),
    hint: words(hint).join(" "),
  }

  loop {
    seed = referee.read_seed()
    referee.follow_race()
    referee.check_tally()
    if referee.answers.is_empty() { return }

    wants_another = referee.hear_decision()
    referee.expect_line("To run this race again, use --seed {seed}")
    if not wants_another { break }

    for line in ["", "Race {referee.winners.size + 1}"] { referee.expect_line(line) }
  }

  expect referee.unread.is_empty()
}

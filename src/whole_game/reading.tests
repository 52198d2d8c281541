// Helpers that pick out parts of what the game printed.

// Each turn that was printed, from its number to the start of the next.
pub fn printed_turns(output: Str) -> List<Text> {
  output.split_text("\nTurn ").list()[1..].map(turn => Text(turn))
}

// The first turn is turn 1.
pub fn printed_turn(output: Str, turn: Int) -> Text { printed_turns(output)[turn - 1] }

// The boast and the bid in a beetle's rows of one turn's poster.
pub fn poster_row(turn: Str, name: Str) -> (Int, Int) {
  lines = turn.lines()
  at = lines.find_where(line => line.starts_with("  {name.pad_end(7)}boast "))
    else panic("every beetle has a row")
  boast = lines[at].words().list()[2].to_int() else panic("a boast is a number")
  bid = lines[at + 1].words().list()[1].to_int() else panic("a bid is a number")
  (boast, bid)
}

// All that's printed before the first bid, and the amounts in the rivals' rows of the first poster.
pub fn rival_bids(output: Str) -> (Text, List<Text>) {
  (before, some(after)) = output.cut_text("really bid?") else panic("no bid was asked for")
  rows = after.lines().filter(line => line.trim().starts_with("bid "))
  (before, rows[..3].map(row => row.words().list()[1]))
}

// What was printed in reply to each line that was typed, leaving out the questions.
pub fn replies(output: Str) -> List<Text> {
  var found = List<Text>()
  for line in output.lines() {
    if line.contains("? (") {
      found.push("")
    } else if edit found.last() is some(reply) {
      reply.add(if reply.is_empty() { line } else { "\n{line}" })
    }
  }

  found
}

// The rows of the notebook that are marked as applying now.
pub fn marked_rows(pages: Str) -> Text {
  pages.lines().filter(line => line.starts_with(">")).join("\n")
}

// Leaves out each printing of the notebook, and the question that's asked again after it.
pub fn without_notes(output: Str) -> Text {
  var kept = List<Text>(), is_reading = false
  for line in output.lines() {
    if line.ends_with("latest boast/bid") or line.starts_with("Your notebook") { is_reading = true }
    if not is_reading { kept.push("{line}\n") }
    if line.contains("? (") { is_reading = false }
  }

  kept.join("")
}

// The player's notebook on the rivals. It's only ever given what has been printed.
import ./gestures { Gesture, Gestures }
import ./hill { Beetle, Dung, Hill, Play, Plays, total_dung }
import ./rivals { Rival }

const most_latest = 3

// What's in view as a question is asked, which decides the rows that are marked.
pub type Scene = between_races | before_gestures(Hill) | after_gestures(Hill, Gestures)

// One rival's part in one turn.
data Entry { play: Play, has_topped: Bool }

// A summary of some of her turns. It's kept up as they come, so a long session costs no more room.
type Row {
  seen: Size = 0,
  lowest: Dung = total_dung,
  highest: Dung = 0,
  under: Size = 0,
  topped: Size = 0,
  latest: List<Play> = [],
  entries: ProofOnly<List<Entry>> = proof_only([]),  // the turns that it sums up, oldest first
}
  claim @seen == @entries.size
  claim @under == @entries.count(entry => entry.play.bid < entry.play.boast)
  claim @topped == @entries.count(entry => entry.has_topped)
  claim every entry in @entries { @lowest <= entry.play.bid <= @highest }
  claim if @seen == 0 {
    @lowest == total_dung and @highest == 0
  } else {
    @entries.any(entry => entry.play.bid == @lowest)
      and @entries.any(entry => entry.play.bid == @highest)
  }

  claim @latest.size == min(@seen, 3)
  claim every at in 0..@latest.size { @latest[at] == @entries[@seen - @latest.size + at].play }

type Page {
  by_gesture: Map<Gesture, Row> = Map(),
  just_passed: Row = Row {},
  not_just_passed: Row = Row {},
}

pub type Notebook { pages: [Page; 3] }

pub fn Notebook.new() -> Notebook {
  claim every page in result.pages {
    page.by_gesture.is_empty() and page.just_passed.seen == 0 and page.not_just_passed.seen == 0
  }

  Notebook { pages: [Page {}, Page {}, Page {}] }
}

fn entry_for(rival: Rival, plays: Plays) -> Entry {
  claim result.play == plays.by(rival.beetle)
  claim result.has_topped == every other: Beetle {
    other == rival.beetle or plays.by(other).boast < result.play.bid
  }

  play = plays.by(rival.beetle)
  others = Beetle.all.filter(other => other != rival.beetle)
  Entry { play, has_topped: others.all(other => play.bid > plays.by(other).boast) }
}

fn Row.add(edit self, entry: Entry) {
  claim @entries == old @entries + [entry]

  @entries = proof_only(@entries + [entry])
  @seen += 1
  @lowest = min(@lowest, entry.play.bid)
  @highest = max(@highest, entry.play.bid)
  if entry.play.is_under_boast() { @under += 1 }
  if entry.has_topped { @topped += 1 }
  @latest.push(entry.play)
  if @latest.size > most_latest { _ = @latest.remove(0) }
}

spec fn Page.entries_for(self, gesture: Gesture) -> [Entry] {
  if @by_gesture.get(gesture) is some(row) { row.entries } else { [] }
}

// The entry has joined the row of its gesture and one of the passed rows, and no other row changed.
spec fn is_added(
  earlier: Page,
  later: Page,
  gesture: Gesture,
  was_passed: Bool,
  entry: Entry,
) -> Bool {
  later.entries_for(gesture) == earlier.entries_for(gesture) + [entry]
    and every other: Gesture {
      other == gesture or identical(later.by_gesture.get(other), earlier.by_gesture.get(other))
    }
    and if was_passed {
      later.just_passed.entries == earlier.just_passed.entries + [entry]
        and later.not_just_passed.entries == earlier.not_just_passed.entries
    } else {
      later.not_just_passed.entries == earlier.not_just_passed.entries + [entry]
        and later.just_passed.entries == earlier.just_passed.entries
    }
}

fn Page.add(edit self, gesture: Gesture, was_passed: Bool, entry: Entry) {
  claim is_added(old self, self, gesture, was_passed, entry)

  @by_gesture.get_or_insert(gesture, Row {}).add(entry)
  if was_passed { @just_passed.add(entry) } else { @not_just_passed.add(entry) }
}

// Enters a turn whose bids have been shown. `before` is the hill that it began with.
pub fn Notebook.enter(edit self, before: Hill, seen: Gestures, plays: Plays) {
  claim every rival: Rival {
    is_added(
      (old self).pages[Int(rival)],
      @pages[Int(rival)],
      seen[Int(rival)],
      before.was_passed(rival.beetle),
      entry_for(rival, plays),
    )
  }

  for rival in Rival.all {
    gesture = seen[Int(rival)]
    @pages[Int(rival)].add(gesture, before.was_passed(rival.beetle), entry_for(rival, plays))
  }
}

fn Scene.was_passed(self, rival: Rival) -> Bool? {
  match self {
    :between_races => none
    :before_gestures(now) | :after_gestures(now, _) => now.was_passed(rival.beetle)
  }
}

fn Scene.gesture(self, rival: Rival) -> Gesture? {
  match self {
    :between_races | :before_gestures(_) => none
    :after_gestures(_, seen) => seen[Int(rival)]
  }
}

fn columns(label: Str, seen: Str, bids: Str, under: Str, topped: Str, latest: Str) -> Text {
  counts = "{seen.pad_start(5)} {bids.pad_start(6)} {under.pad_start(6)} {topped.pad_start(7)}"
  "{label.pad_end(27)} {counts}  {latest}"
}

fn Row.line(self, name: Str, applies_now: Bool) -> Text {
  label = if applies_now { "> {name}" } else { "  {name}" }
  bids = if @lowest == @highest { "{@lowest}" } else { "{@lowest}-{@highest}" }
  latest = @latest.map(play => "{play.boast}/{play.bid}").join(" ")
  columns(label, "{@seen}", bids, "{@under}", "{@topped}", latest)
}

fn Page.is_empty(self) -> Bool { @by_gesture.is_empty() }

fn Page.lines(self, rival: Rival, scene: Scene) -> List<Text> {
  var lines: List<Text> = [
    columns(rival.beetle.title, "seen", "bids", "under", "topped", "latest boast/bid"),
  ]

  for row in @by_gesture.entry_list().sorted_by(row => (-row.value.seen, row.key.key_words())) {
    lines.push(row.value.line(row.key.key_words(), scene.gesture(rival) == row.key))
  }

  if @just_passed.seen > 0 {
    lines.push(@just_passed.line("just passed", scene.was_passed(rival) == true))
  }

  if @not_just_passed.seen > 0 {
    lines.push(@not_just_passed.line("not just passed", scene.was_passed(rival) == false))
  }

  lines
}

pub fn Notebook.lines(self, about: [Rival], scene: Scene) -> List<Text> {
  if @pages.all(page => page.is_empty()) {
    return ["Your notebook is empty. It fills as bids are shown."]
  }

  about.flat_map(rival => @pages[Int(rival)].lines(rival, scene))
    + ["under: bid under own boast. topped: bid over all other boasts. > applies now."]
}

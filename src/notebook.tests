import ./helpers { hill_after, honest, legend, plays }

const dance = Gesture.tell(:dance)
const hum = Gesture.fidget(:hum)
const snort = Gesture.fidget(:snort)

fn all_do(gesture: Gesture) -> Gestures { [gesture; 3] }

// Enters a turn in which the other three boast and bid 4.
fn Notebook.watch_dot(edit self, before: Hill, gesture: Gesture, boast: Dung, bid: Dung) {
  @enter(before, [hum, gesture, hum], plays([4, boast, 4, 4], [4, bid, 4, 4]))
}

fn Notebook.marked(self, scene: Scene) -> List<Text> {
  rows = @lines([:dot], scene).filter(line => line.starts_with(">"))
  rows.map(row => Text(row[2..27].trim()))
}

fn all_rivals_passed() -> Hill { hill_after([[0, 0, 0, 1]]) }

fn seven_turns() -> Notebook {
  var notes = Notebook.new()
  notes.enter(Hill.new(), all_do(dance), plays([4, 1, 4, 7], [4, 5, 4, 0]))
  notes.watch_dot(all_rivals_passed(), snort, 2, 0)
  notes.watch_dot(Hill.new(), dance, 3, 6)
  notes.watch_dot(all_rivals_passed(), dance, 4, 5)
  notes.watch_dot(Hill.new(), dance, 2, 13)
  notes.watch_dot(Hill.new(), dance, 2, 13)
  notes.watch_dot(Hill.new(), dance, 3, 12)
  notes
}

test "a page sums up a rival's turns by gesture, and by whether she was passed" {
  expect seven_turns().lines([:dot], :after_gestures(Hill.new(), all_do(dance))) == [
    "Dot                          seen   bids  under  topped  latest boast/bid",
    "> dances on her ball            6   5-13      0       5  2/13 2/13 3/12",
    "  snorts                        1      0      1       0  2/0",
    "  just passed                   2    0-5      1       1  2/0 4/5",
    "> not just passed               5   5-13      0       4  2/13 2/13 3/12",
    legend,
  ]
}

test "an empty notebook says only that" {
  expect Notebook.new().lines(Rival.all[..each(1, 3)], :before_gestures(Hill.new()))
    == ["Your notebook is empty. It fills as bids are shown."]
}

test "only the rows that apply now are marked" {
  notes = seven_turns()
  expect notes.marked(:between_races).is_empty()
  expect notes.marked(:before_gestures(Hill.new())) == ["not just passed"]
  expect notes.marked(:before_gestures(all_rivals_passed())) == ["just passed"]
  expect notes.marked(:after_gestures(Hill.new(), all_do(snort))) == ["snorts", "not just passed"]
  expect notes.marked(:after_gestures(Hill.new(), [snort, hum, snort])) == ["not just passed"]
}

test "gestures go by how often they were seen, and then alphabetically" {
  var notes = Notebook.new()
  for gesture in [snort, :fidget(:sniff), hum, snort, :fidget(:shoo_fly)] {
    notes.watch_dot(Hill.new(), gesture, 1, 1)
  }

  expect notes.lines([:dot], :between_races)[1..6].map(row => Text(row[..27].trim()))
    == ["snorts", "hums", "shoos a fly", "sniffs the wind", "not just passed"]
}

test "a bid has topped if it's above the other three boasts, whatever her own was" {
  expect entry_for(:dot, plays([4, 9, 4, 4], [9, 5, 9, 9])).has_topped

  boasts: [Dung; 4] = each([5, 1, 4, 4], [4, 1, 5, 4], [4, 1, 4, 5])
  expect not entry_for(:dot, plays(boasts, [0, 5, 0, 0])).has_topped
}

test "the widest rows keep their columns apart, and fit in 80" {
  var notes = Notebook.new()
  for _ in 0..100_000 {
    notes.enter(Hill.new(), all_do(:fidget(:count_legs)), honest([0, 48, 0, 0]))
  }

  expect notes.lines([:dot], :between_races)[1]
    == "  counts legs, and gets six 100000     48      0  100000  48/48 48/48 48/48"
}

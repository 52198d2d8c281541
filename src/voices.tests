import ./helpers { hill_after }

test "a tell's words appear for that gesture and no other" {
  var rng = random.new(each(0..50))
  gesture = each(Gesture.all)
  line = gesture_line(each(Rival.all), action_for(gesture, edit rng))
  expect line.contains("dances on her ball") == (gesture == :dance)
  expect line.contains("lowers his horn") == (gesture == :lowered_horn)
}

test "every wording of a tell has one name, and each fidget has its own" {
  expect dances.all(action => gesture_name(action) == "dances on her ball")
  expect lowered_horns.all(action => gesture_name(action) == "lowers his horn")
  expect fidgets.all(action => gesture_name(action) == action)
}

test "Vesper complains about being passed only when she has been" {
  now = hill_after([each([0, 0, 0, 1], [0, 0, 1, 0])])
  expect boast_line(now, :vesper, 3, each(0..50)).lower_ascii().contains("pass")
    == now.was_passed(:vesper)
}

test "a boast gives its amount, and fits in 80 columns" (
  now: Hill,
  rival: Rival,
  boast: Dung,
  cue: Int,
) {
  line = boast_line(now, rival, boast, cue)
  expect line.contains("boasts {boast}.")
  expect line.char_count() <= 80
}

test "a rival doesn't repeat a taunt within five turns" {
  rival = each(Rival.all)
  now = hill_after([each([0, 0, 0, 1], [0, 0, 1, 0])])
  first = each(0..10)
  expect Set.of(List.filled_by(5, turn => boast_line(now, rival, 3, first + turn))).size == 5
}

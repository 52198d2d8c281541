import ./helpers { hill_after }

test "a tell's words appear for that gesture and no other" {
  var rng = random.new(each(0..50))
  gesture = each(Gesture.all)
  line = gesture_line(each(Rival.all), gesture, edit rng)
  expect line.contains("dances on her ball") == (gesture == :dance)
  expect line.contains("lowers his horn") == (gesture == :lowered_horn)
}

test "Vesper complains about being passed only when she has been" {
  var rng = random.new(each(0..50))
  now = hill_after([each([1, 0, 0, 0], [0, 0, 1, 0])])
  expect boast_line(now, :vesper, 3, edit rng).lower_ascii().contains("pass")
    == now.was_passed(:vesper)
}

test "a boast gives its amount, and fits in 80 columns" (
  now: Hill,
  rival: Rival,
  boast: Dung,
  seed: u8,
) {
  var rng = random.new(seed)
  line = boast_line(now, rival, boast, edit rng)
  expect line.contains("boasts {boast}.")
  expect line.char_count() <= 80
}

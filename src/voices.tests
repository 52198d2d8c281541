import ./helpers { hill_after }

test "Vesper complains about being passed only when she has been" {
  now = hill_after([each([0, 0, 0, 1], [0, 0, 1, 0])])
  expect boast_line(now, :vesper, 3, each(0..50)).lower_ascii().contains("pass")
    == now.was_passed(:vesper)
}

test "a boast gives its amount, and fits in 80 columns" (
  now: Hill,
  rival: Rival,
  boast: Dung,
  cue: Int,
) {
  line = boast_line(now, rival, boast, cue)
  expect line.contains("boasts {boast}.")
  expect line.char_count() <= 80
}

test "a rival doesn't repeat a taunt within five turns" {
  rival = each(Rival.all)
  now = hill_after([each([0, 0, 0, 1], [0, 0, 1, 0])])
  first = each(0..10)
  expect Set.of(List.filled_by(5, turn => boast_line(now, rival, 3, first + turn))).size == 5
}

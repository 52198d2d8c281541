test "a tell's words appear for that tell and no other gesture" {
  var rng = random.new(each(0..50))
  tell: Tell? = each(:dance, :lowered_horn, none)
  line = Gesture(tell, edit rng).line(each(Rival.all), edit rng)
  expect line.contains("dances on her ball") == (tell == :dance)
  expect line.contains("lowers his horn") == (tell == :lowered_horn)
}

test "every wording of a tell has its key words" {
  expect Gesture.tell(:dance).key_words() == "dances on her ball"
  expect dances.all(wording => wording.contains("dances on her ball"))
  expect Gesture.tell(:lowered_horn).key_words() == "lowers his horn"
  expect lowered_horns.all(wording => wording.contains("lowers his horn"))
}

test "the notebook calls a fidget just what was printed" {
  var rng = random.new(1)
  gesture = Gesture.fidget(each(Fidget.all))
  expect gesture.line(:dot, edit rng) == "  Dot {gesture.key_words()}."
}

test "no two gestures look alike, so the notebook can't tell apart what the player can't" {
  wordings = Fidget.all.map(fidget => Text(fidget.words)) + dances + lowered_horns
  expect Set.of(wordings).size == wordings.size
}

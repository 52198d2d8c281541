import ./helpers { honest, plays }

test "without color, the bars overlap in shades" {
  expect lines(plays([4, 3, 6, 0], [4, 0, 2, 2]), :plain).join("\n") == """
      Bruno  boast  4 ░▓▓▓▓▓▓▓▓▓▓▓▄
               bid  4  ▀▀▀▀▀▀▀▀▀▀▀▀
      Dot    boast  3 ░░░░░░░░░ bluff
               bid  0
      Vesper boast  6 ░▓▓▓▓▓▓░░░░░░░░░░░ CAUGHT
               bid  2  ▀▀▀▀▀▀
      You    boast  0  ▄▄▄▄▄▄
               bid  2  ▀▀▀▀▀▀
    """
}

test "the boast is pink, the bid is blue, and they mix to purple" {
  (upper, lower) = bars(2, 2)
  expect draw(upper, :ansi256)
    == "\u{1b}[38;5;205m█\u{1b}[0m\u{1b}[38;5;205;48;5;93m▀\u{1b}[0m\u{1b}[38;5;33m▄\u{1b}[0m"
  expect draw(lower, :ansi256) == " \u{1b}[38;5;33m▀▀\u{1b}[0m"
  expect draw(upper, :ansi16) == "\u{1b}[95m█\u{1b}[0m\u{1b}[95;45m▀\u{1b}[0m\u{1b}[94m▄\u{1b}[0m"
}

test "the widest bar shrinks to fit" {
  expect lines(honest([0, 0, 0, 48]), :plain)[7] == "           bid 48  " + "▀".repeat(48)
}

test "every poster fits in 80 columns, with bars in proportion" (revealed: Plays) {
  poster = lines(revealed, :plain)
  expect poster.all(line => line.char_count() <= 80)

  var amounts = List<(Int, Int)>()  // each with the columns that it was drawn in
  for row, beetle in Beetle.all {
    play = revealed.by(beetle)
    amounts.push((play.boast, poster[2 * row].count("░") + poster[2 * row].count("▓")))
    amounts.push((play.bid, poster[2 * row + 1].count("▀")))
  }

  expect [1, 2, 3].any(scale => amounts.all(((amount, columns)) => columns == amount * scale))
}

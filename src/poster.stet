// Prints a turn's boasts and bids as a badly registered poster.
//
// Each beetle gets two lines, which half blocks make into four rows. The pink bar of her boast
// covers the first two rows. The blue bar of her bid is printed one row lower and one column to the
// right, so the inks mix to purple in the second row.
import colors { ColorSupport }
import ./hill { Beetle, Plays, total_dung }

// Each ink's code among 256 colors, and as a foreground among 16.
table Ink | of_256: Int | of_16: Int {
  pink    | 205         | 95
  blue    | 33          | 94
  purple  | 93          | 35
}

// What a character cell shows, how it's drawn in color, and what stands in for that without color.
table Cell   | block: Str | ink: Ink? | behind: Ink? | plain: Str {
  paper      | " "        | none      | none         | " "
  boast_only | "█"        | :pink     | none         | "░"
  overlap    | "▀"        | :pink     | :purple      | "▓"
  bid_top    | "▄"        | :blue     | none         | "▄"
  bid_bottom | "▀"        | :blue     | none         | "▀"
}

// Even a bar of all the dung on the hill fits in 80 columns.
const widest_bar = total_dung
const widest_piece = 3

fn paint(text: Str, ink: Ink?, behind: Ink?, support: ColorSupport) -> Text {
  front = ink else return text
  codes = match support {
    :plain | :no_color => return text
    :ansi16 => "{front.of_16}" + (behind.map(back => ";{back.of_16 + 10}") else "")
    :ansi256 | :true_color =>
      "38;5;{front.of_256}" + (behind.map(back => ";48;5;{back.of_256}") else "")
  }

  "\u{1b}[{codes}m{text}\u{1b}[0m"
}

fn draw(cells: [Cell], support: ColorSupport) -> Text {
  var line = ""
  for run in cells.chunks_by(cell => cell) {
    cell = run[0]
    glyph = if support is :plain | :no_color { cell.plain } else { cell.block }
    line.add(paint(glyph.repeat(run.size), cell.ink, cell.behind, support))
  }

  line
}

table upper_cell(is_pink: Bool, is_blue: Bool) -> Cell {
  true  | true  => :overlap
  true  | false => :boast_only
  false | true  => :bid_top
  false | false => :paper
}

// The two lines of a pair of bars, whose lengths are in columns.
fn bars(pink: Size, blue: Size) -> (List<Cell>, List<Cell>) {
  blue_end = if blue > 0 { blue + 1 } else { 0 }
  upper = List.filled_by(max(pink, blue_end), at => upper_cell(at < pink, 1 <= at < blue_end))
  lower = List.filled_by(blue_end, at => if at == 0 { Cell.paper } else { Cell.bid_bottom })
  (upper, lower)
}

fn stamp(plays: Plays, beetle: Beetle) -> Str {
  if plays.is_caught(beetle) { return " CAUGHT" }
  if plays.by(beetle).is_under_boast() { " bluff" } else { "" }
}

pub fn lines(plays: Plays, support: ColorSupport) -> List<Text> {
  largest = plays.all.map(play => max(play.boast, play.bid)).max() else panic("four plays")
  piece = if largest * widest_piece <= widest_bar { widest_piece } else { widest_bar / largest }

  Beetle.all.flat_map(beetle => {
    play = plays.by(beetle)
    (upper, lower) = bars(play.boast * piece, play.bid * piece)
    boast = paint("boast " + "{play.boast}".pad_start(2), :pink, none, support)
    bid = paint("  bid " + "{play.bid}".pad_start(2), :blue, none, support)
    [
      "  {beetle.title.pad_end(7)}{boast} {draw(upper, support)}{stamp(plays, beetle)}",
      "         {bid} {draw(lower, support)}",
    ].map(line => Text(line.trim_end()))
  })
}

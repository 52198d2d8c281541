// What the rivals are seen to do as they seal their bids. Each tell always has the same key words,
// and no fidget has them.
import random { Rng }
import ./rivals { Rival, Tell }

// What a rival does when she has no tell to give. It means nothing.
pub table Fidget | words: Str {
  sniff          | "sniffs the wind"
  clean_antenna  | "cleans an antenna"
  pat_crumb      | "pats down a loose crumb"
  squint         | "squints at the summit"
  shoo_fly       | "shoos a fly"
  count_legs     | "counts legs, and gets six"
  hum            | "hums"
  snort          | "snorts"
}

// The notebook is given this, so it mustn't hold anything that the player can't read off its line.
pub type Gesture = tell(Tell) | fidget(Fidget)

// One gesture for each rival, in the order of `Rival.all`.
pub type Gestures = [Gesture; 3]

const dances: List<Text> = [
  "dances on her ball, humming",
  "hops up and dances on her ball",
  "dances on her ball, twice around",
]

const lowered_horns: List<Text> = [
  "lowers his horn",
  "snorts, and lowers his horn",
  "lowers his horn, and paws the ground",
]

fn pick<T: Copy>(choices: [T], edit rng: Rng) -> T {
  rng.choice(choices) else panic("no list is empty")
}

// A rival gives her tell if she has one, and otherwise fidgets at random.
pub fn Gesture.new(tell: Tell?, edit rng: Rng) -> Gesture {
  if tell is some(given) { :tell(given) } else { :fidget(pick(Fidget.all, edit rng)) }
}

// What the notebook calls a gesture. Every wording of it has these words.
pub fn Gesture.key_words(self) -> Str {
  match self {
    :tell(:dance) => "dances on her ball"
    :tell(:lowered_horn) => "lowers his horn"
    :fidget(fidget) => fidget.words
  }
}

// A tell's wording is left to chance. A fidget has just one.
pub fn Gesture.line(self, rival: Rival, edit rng: Rng) -> Text {
  wording: Text = match self {
    :tell(:dance) => pick(dances, edit rng)
    :tell(:lowered_horn) => pick(lowered_horns, edit rng)
    :fidget(fidget) => fidget.words
  }

  "  {rival.beetle.title} {wording}."
}

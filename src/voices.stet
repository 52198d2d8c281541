// What the rivals and the fly are heard to say.
import ./hill { Beetle, Dung, Hill }
import ./rivals { Rival, big_bid }

const bruno_taunts: List<Text> = [
  "Mind the horn.",
  "I've shoved bigger than you by accident.",
  "My ball has its own weather.",
  "I was rolling elephant before you hatched.",
  "This hill is flat, to me.",
  "I can pull a thousand of me. I've counted.",
  "And that's just the crust.",
  "Gravity works for me.",
  "I had a rhino for a landlord. He moved out.",
]

const dot_taunts: List<Text> = [
  "Give or take, darlings!",
  "I steer by the Milky Way, you know.",
  "Six legs, and not a dull one among them.",
  "Or was it some other number? La la la.",
  "Do try to keep up!",
  "Last one up is a housefly!",
  "Is it a race? I thought it was a parade.",
  "Everything looks better backwards and upside down.",
]

const vesper_taunts: List<Text> = [
  "My family was sacred in Egypt.",
  "One does not haggle.",
  "Kindly stay downwind.",
  "It is a vintage ball. Wildebeest, north slope.",
  "I rolled the sun up this morning. You're welcome.",
  "My word is my bond. My ball is my pension.",
  "You have my likeness on a brooch, I expect.",
]

const vesper_grudges: List<Text> = [
  "Passed. Me. How very interesting.",
  "I am not upset about being passed.",
  "Pass me, would you? I keep a list.",
  "Nobody passes a scarab twice.",
  "This too shall pass. I did not mean you.",
]

// Each turn should take the next cue, so that a rival goes through her taunts before repeating one.
pub fn boast_line(now: Hill, rival: Rival, boast: Dung, cue: Int) -> Text {
  taunts = match rival {
    :bruno => bruno_taunts
    :dot => dot_taunts
    :vesper => if now.was_passed(:vesper) { vesper_grudges } else { vesper_taunts }
  }

  taunt = taunts[cue.floor_mod(taunts.size)]
  "  {rival.beetle.title.pad_end(6)} boasts {"{boast}.".pad_end(3)} \"{taunt}\""
}

// Keeps the fly's hint about Bruno exact on a turn when you've changed the boast that he went by.
pub fn horn_warning(first_boast: Dung) -> Text {
  "  A fly whispers: Bruno still goes by your first boast, of {first_boast}."
}

// A rival who beats you gives away her habit, so that a loss teaches something.
pub fn ending(winner: Beetle) -> List<Text> {
  match winner {
    :you => [
      "YOU WIN! You stand on your ball, on top of the world, smelling magnificent.",
      "  Bruno demands a recount. Dot dances anyway. Vesper adds you to her list.",
    ]
    :bruno => [
      "BRUNO WINS. \"Smaller hill than I'm used to.\"",
      "  A fly whispers: horn down, he bids one over the loudest boast but his own.",
      "  If you didn't bid your boast last turn, he takes that bid for your boast now.",
      "  He counts no boast as more than its ball.",
      "  Horn up, he bids one under his own boast, but never below 0.",
    ]
    :dot => [
      "DOT WINS. \"Ooh, the acoustics up here!\"",
      "  A fly whispers: she can't bid {big_bid} or more without a dance.",
    ]
    :vesper => [
      "VESPER WINS. \"I never doubted me.\"",
      "  A fly whispers: she bids her boast, or half (rounded down) if just passed.",
    ]
  }
}

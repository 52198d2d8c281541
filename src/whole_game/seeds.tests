// That each race's seed is shown, and replays it.
import server/scenarios { becomes_true, start_command }
import ../main { with_game }
import ../prompt
import ./reading { without_notes }
import ./typing { Session, answers_used, printed, refereed, varied_answers, with_notes }

// The answers for three races in a row, and what fresh runs with those seeds and answers print.
// Up to two stray amounts follow each race but the last, where a third stops the game.
fn three_fresh_runs(first_seed: u64, answers: Int) -> (Text, List<Text>) {
  var inputs = List<Text>(), outputs = List<Text>()
  for race in 0..3 {
    seed = first_seed + u64(race)
    strays = if race == 2 { 3 } else { (answers + race) % 3 }
    input = answers_used(seed, varied_answers(answers + race), extra: strays)
    inputs.push(input)
    outputs.push(printed(seed, input))
  }

  (inputs.join("yes\n"), outputs)
}

// Each race that was printed, from its first turn to its seed, without its tally.
fn races_in(output: Str) -> List<Text> {
  output.split_text("\nTurn 1\n").list()[1..].map(race => {
    (played, _) = race.cut_text("\n\nRace ")
    played.lines().filter(line => not line.starts_with("Races won")).join("\n")
  })
}

test "a race runs to a winner, and its seed replays it" with scenarios {
  with_game(() => {
    input = "all\n".repeat(200)
    expect printed(7, input).contains("climbs to the top")
    expect printed(7, input) == printed(7, input)
    expect printed(7, input).replace("seed is 7", "").replace("--seed 7", "")
      != printed(8, input).replace("seed is 8", "").replace("--seed 8", "")
  })
}

test "the first race's seed follows the rules, and help doesn't repeat it" with scenarios {
  with_game(() => {
    var game = Session(0)
    expect game.output()
      .starts_with("BOAST AND SHOVE\n\n{prompt.rules}\nThis race's seed is 0.\n\nTurn 1\n")

    expect game.reply_to("help") == prompt.rules
    game.type_lines("3\n")
    expect game.reply_to("help") == prompt.rules
    expect game.reply_to("quit").ends_with("To run this race again, use --seed 0")
    expect game.has_ended()
  })
}

test "a race that began with no seed can be replayed after Ctrl-C" with scenarios {
  with_game(() => {
    game = start_command("")
    game.type_text("3\n3\n")
    expect becomes_true(1s, () => game.stdout().count("What do you boast?") == 2)
    game.signal(:int)
    expect game.wait_for_exit(1s) == 130

    shown = game.stdout()
    (_, some(rest)) = shown.cut_text("This race's seed is ") else panic("no seed was shown")
    seed = rest.cut('.').0.to_u64() else panic("a seed is a number")
    expect printed(seed, "3\n3\n")
      == "{shown}You roll your ball off home.\nTo run this race again, use --seed {seed}\n"
  })
}

test "each race prints as a fresh run does, whatever came before it or was read in it" (
  seed: u32,
  answers: u16,
  reads: u16,
) with scenarios {
  with_game(() => {
    (input, fresh) = three_fresh_runs(seed, answers)
    output = refereed(seed, with_notes(input, reads))
    expect races_in(without_notes(output)) == fresh.flat_map(run => races_in(run))
  })
}

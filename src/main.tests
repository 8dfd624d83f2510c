// These tests run the real main on a simulated machine.
import server/scenarios { CommandResult, run_command }

fn with_game(scene: fn()) { scenarios.run(main, autostart: false, scene) }

test "a whole game is played to its score, and a seed repeats it" with scenarios {
  with_game(() => {
    moves = "tie 3 down\nnext 5\ncut 2\nnext 55\nlook\n"
    played = run_command("--seed 4", input: moves)
    expect played.exit_code == 0 and played.stderr == ""
    expect played.stdout.contains("You tie branch 3, which is now slanting right.")
    expect played.stdout.contains("== After 60 years ==")
    expect played.stdout.count("== Winter of year") == 2  // The last line is never read.
    expect run_command("--seed 4", input: moves) == played
    expect run_command("--seed 5", input: moves) != played
  })
}

test "quitting, or the end of the input, gives the score so far" with scenarios {
  with_game(() => {
    played = run_command("--seed -3", input: each("", "quit\nnext\n"))
    expect played.exit_code == 0
    expect played.stdout.ends_with("Final score: 0 points, with seed -3.\n")
  })
}

test "q only says to type quit in full, and the game goes on" with scenarios {
  with_game(() => {
    advice = "Type quit in full to end the game, since it isn't saved.\n"
    played = run_command("--seed 7", input: "q\nQ\nlook\nquit\nlook\n").stdout
    expect played.contains("left this winter.\n{advice}{advice}\n== Winter of year 1 of 60 ")
    expect played.count("== Winter of year") == 2
    expect played.ends_with("Final score: 0 points, with seed 7.\n")
  })
}

test "a line's ending, and blank lines before it, make no difference" with scenarios {
  with_game(() => {
    played = run_command("--seed 7", input: "next\n")
    expect played.stdout.contains("== Winter of year 2 of 60 ")
    expect run_command("--seed 7", input: each("next\r\n", "next", "\n   \nnext\n")) == played
  })
}

test "a seed has to be a number" with scenarios {
  with_game(() => { expect run_command("--seed oak").exit_code == 2 })
}

const readme: [u8] = embed "../README.md"

test "the README's example runs as it's shown" with scenarios {
  page = readme.utf8_lossy()
  example = page.split_text("```\n").list()[1].lines()
  arguments = example[0].trim_prefix("$ tmp/main ")
  typed = example.filter_map(line => line.strip_prefix("> ")).join("\n")
  shown = example[1..].filter(line => not line.starts_with("> ")).join("\n")
  with_game(() => {
    var rest = run_command(arguments, input: typed).stdout
    for excerpt in shown.split_text("...\n") {
      start = rest.find_bytes(excerpt) else panic("the game doesn't print {excerpt}")
      rest = copy rest[start + excerpt.size..]
    }

    expect rest == "\n"
  })
}

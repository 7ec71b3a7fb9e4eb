// Starting a game with its options and its seed, and leaving it early.
import server/scenarios { becomes_true, run_command, start_command }
import ../main { night_at_home, output_of, with_tool }

test "a bad level is refused, and the option is listed" with scenarios {
  args = each("--level 7", "--level 0 --seed 3", "--level -1", "--level easy", "--level")
  with_tool(() => {
    refused = run_command(args)
    expect refused.exit_code == 2 and refused.stdout == "" and refused.stderr.contains("level")
    expect output_of("", "--help").contains("--level N")
  })
}

test "a bad seed is refused" with scenarios {
  with_tool(() => {
    refused = run_command("--seed twig")
    expect refused.exit_code == 2 and refused.stdout == "" and refused.stderr.contains("seed")
  })
}

// With the seed, the player could look up the rival's plan in a second game.
test "each game has a new seed, which is printed only at the end" with scenarios {
  with_tool(() => {
    input = "help\nlook\nhint\nmix\ngo\nmix\n"
    (played, some(ending)) = output_of(input, "").cut_text("--seed ") else panic("no seed")
    seed = ending.trim_suffix(".\n")
    expect not played.contains(seed)
    expect output_of(input, "--seed {seed}").starts_with(played)
    expect not output_of(input, "").starts_with(played)
  })
}

test "the computer commits before any line is typed, and each line is answered" with scenarios {
  with_tool(() => {
    process = start_command("")
    expect becomes_true(1s, () => process.stdout().contains("The rival has committed"))
    process.type_bytes([0xff, '\n'])
    expect becomes_true(1s, () => process.stdout().ends_with("or type help.\n"))
    process.type_text("quit\n")
    expect process.wait_for_exit(1s) == 0
  })
}

test "quit and the end of the input both leave the game, and reveal no plan" with scenarios {
  with_tool(() => {
    text = output_of("quit\n{night_at_home}")
    expect text == output_of("")
    expect text.contains("You leave the branch.") and not text.contains("Rival played")
  })
}

test "quitting while behind suggests no other level" with scenarios {
  with_tool(() => {
    expect not output_of("{night_at_home}quit\n").contains("game, try")
  })
}

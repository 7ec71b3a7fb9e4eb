// Runs the real main on a simulated machine, for the tests in end_to_end/:
// - transcripts.tests compares games word for word with the files in transcripts/.
// - whole_games.tests plays all five nights, and has referee.tests work them out again.
// - drafting.tests gives orders, and tries the lines that are refused.
// - advice.tests tries hints, the mix and the coach.
// - start_and_end.tests tries the options, the seed and leaving the game.
// - wait.tests plays at a terminal.
import server/scenarios { run_command }

pub const night_at_home = "a14 b25 c36\ngo\n"
pub const night_by_hint = "hint\ngo\n"

pub fn with_tool(scene: fn()) { scenarios.run(main, autostart: false, scene) }

// Plays these lines through a pipe, checks that the game ended well, and returns what it printed.
pub fn output_of(input: Str, args: Str = "--seed 1") -> Text {
  finished = run_command(args, input: input)
  expect finished.exit_code == 0 and finished.stderr == ""
  finished.stdout
}

// Returns what the last of these lines is answered with.
pub fn answer(earlier: Str, line: Str) -> Text {
  start = output_of(earlier).cut_text("You leave the branch.").0.size
  output_of("{earlier}{line}\n")[start..].cut_text("You leave the branch.").0
}

pub fn lines_starting(text: Str, start: Str) -> List<Text> {
  text.lines().filter(line => line.starts_with(start)).map(line => "{line}")
}

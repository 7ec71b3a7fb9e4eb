// Heads in the Doorways: reads a line, answers it, and goes on until the last dawn.
import cli
import io
import random
import ./coach
import ./game { Game, Report }
import ./level { Level, even_level }
import ./orders
import ./view

// Heads in the Doorways, a game of secret deployment. Type help in the game for the rules.
data Options {
  seed: u64?,                 // play the same twigs as another game with this seed
  level: Level = even_level,  // how hard the game is
}

Options is cli.Cli { seed as "--seed N", level as "--level N" }

// What the player asks for with one line.
type Request = go | hint | clear | look | mix | help | orders(Text)

// Returns none if the player leaves, by quitting or by ending the input.
fn read_request(edit input: io.Reader) -> Request? {
  bytes = try input.read_line()
  line = bytes.utf8_lossy().trim().lower_ascii()
  match line {
    "quit" => none
    "go" => :go
    "hint" => :hint
    "clear" => :clear
    "look" => :look
    "mix" => :mix
    "help" => :help
    else => :orders(line)
  }
}

fn show_draft(game: Game) { Console.print(view.draft(game.draft, game.branch)) }

fn show_dusk(game: Game) {
  Console.print(view.dusk(game.night, game.branch, game.score))
  show_draft(game)
}

fn give_orders(edit game: Game, line: Str) {
  game.give_orders(orders.parse(line, game.branch.level)) catch reason {
    return Console.print(view.refusal(reason, game.branch.level))
  }

  show_draft(game)
}

// The coach speaks only of a night that has been played.
claim before coach.review(report) { Game.play_night returned report }

// Returns none if the night couldn't start.
fn play_night(edit game: Game) -> Report? {
  report = game.play_night() catch reason {
    Console.print(view.not_ready(reason))
    return none
  }

  Console.print(view.dawn(report, coach.review(report)))
  report
}

// Shows the night, and returns the player's first request in it, or none if the player leaves.
fn begin_night(game: Game, edit input: io.Reader) -> Request? {
  if not (Terminal.is_terminal(:input) and Terminal.is_terminal(:output)) {
    show_dusk(game)
    return read_request(edit input)
  }

  // At a terminal, the night would scroll the rules or the dawn away, so it waits for a line. A
  // blank one only ends the wait.
  Console.print(view.wait_for(game.night))
  request = try read_request(edit input)
  show_dusk(game)
  if request == :orders("") { read_request(edit input) } else { request }
}

// Answers the player from dusk until the night is played. Returns none if the player leaves first.
fn take_turn(
  edit game: Game,
  edit input: io.Reader,
  edit hint_rng: random.Rng,
  last_night: Report?,
) -> Report? {
  var request = try begin_night(game, edit input)
  loop {
    match request {
      :orders(line) => give_orders(edit game, line)
      :go => if play_night(edit game) is some(report) { return report }
      :hint => {
        game.take_hint(edit hint_rng)
        show_draft(game)
      }
      :clear => {
        game.clear_draft()
        show_draft(game)
      }
      :look => show_dusk(game)
      :mix => Console.print(view.mix(last_night))
      :help => Console.print(view.help)
    }

    request = try read_request(edit input)
  }
}

// Returns at the end of the game, or when the player leaves.
fn play(edit game: Game, seed: u64) {
  var input = io.stdin(), hint_rng = random.new(seed), last_night: Report? = none
  while not game.is_over {
    report = take_turn(edit game, edit input, edit hint_rng, last_night) else return
    last_night = report
  }
}

fn main() -> u8 {
  options = cli.read<Options>("doorways") catch e { return cli.report(e) }
  seed = options.seed else u64(Random.below(1_000_000_000))
  var game = Game.new(seed, options.level)
  Console.print(view.help)
  play(edit game, seed) catch e { return io.report(2, "doorways: {e}") }

  Console.print(
    if game.is_over { view.ending(game.score, options.level) } else { view.farewell(game.score) }
  )
  Console.print(view.replay(seed, options.level))
  0
}

// Heads in the Doorways: reads a line, answers it, and goes on until the last dawn.
import cli
import io
import random
import ./coach
import ./game { Game, Report }
import ./level { Level, even_level }
import ./orders
import ./view

// Heads in the Doorways, a game of secret deployment. Type help in the game for the rules.
data Options {
  seed: u64?,                 // play the same twigs as another game with this seed
  level: Level = even_level,  // how hard the game is
}

Options is cli.Cli { seed as "--seed N", level as "--level N" }

// Any other line is read as orders.
type Command = go | hint | clear | look | mix | help | quit

// The coach speaks only of a night that has been played.
claim before coach.review(report) { Game.play_night returned report }

fn show_draft(game: Game) { Console.print(view.draft(game.draft, game.branch)) }

fn show_dusk(game: Game) {
  Console.print(view.dusk(game.night, game.branch, game.score))
  show_draft(game)
}

fn give_orders(edit game: Game, line: Str) {
  game.give_orders(orders.parse(line, game.branch.level)) catch reason {
    return Console.print(view.refusal(reason, game.branch.level))
  }

  show_draft(game)
}

// Returns none if the night couldn't start.
fn play_night(edit game: Game) -> Report? {
  report = game.play_night() catch reason {
    Console.print(view.not_ready(reason))
    return none
  }

  Console.print(view.dawn(report, coach.review(report)))
  report
}

// At a terminal, the night would scroll the rules or the dawn away, so it waits for the next line.
// Returns true if it's waiting.
fn begin_night(game: Game) -> Bool {
  waits = Terminal.is_terminal(:input) and Terminal.is_terminal(:output)
  if waits { Console.print(view.wait_for(game.night)) } else { show_dusk(game) }
  waits
}

// Returns at the end of the game, or when the player quits or the input ends.
fn play(edit game: Game, seed: u64) {
  var input = io.stdin(), hint_rng = random.new(seed)
  var last_night: Report? = none, is_waiting = begin_night(game)
  while not game.is_over {
    bytes = input.read_line() else return
    line = bytes.utf8_lossy().trim().lower_ascii()
    if is_waiting and Command.from_name(line) != :quit {
      is_waiting = false
      show_dusk(game)
      if line.is_empty() { continue }
    }

    command = Command.from_name(line) else {
      give_orders(edit game, line)
      continue
    }

    match command {
      :go => if play_night(edit game) is some(report) {
        last_night = report
        if not game.is_over { is_waiting = begin_night(game) }
      }
      :hint => {
        game.take_hint(edit hint_rng)
        show_draft(game)
      }
      :clear => {
        game.clear_draft()
        show_draft(game)
      }
      :look => show_dusk(game)
      :mix => Console.print(view.mix(last_night))
      :help => Console.print(view.help)
      :quit => return
    }
  }
}

fn main() -> u8 {
  options = cli.read<Options>("doorways") catch e { return cli.report(e) }
  seed = options.seed else u64(Random.below(1_000_000_000))
  var game = Game.new(seed, options.level)
  Console.print(view.help)
  play(edit game, seed) catch e { return io.report(2, "doorways: {e}") }

  Console.print(
    if game.is_over { view.ending(game.score, options.level) } else { view.farewell(game.score) }
  )
  Console.print(view.replay(seed, options.level))
  0
}

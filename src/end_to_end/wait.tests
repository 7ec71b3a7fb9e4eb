// The wait before each night, when input and output are both a terminal.
import random
import tasks
import server/scenarios { HostProcess, start_command }
import ../main { answer, night_at_home, output_of, with_tool }

fn prompt(night: Int) -> Text { "\nPress Enter for night {night}.\n" }

// Types these lines, and returns all that's printed before the game needs another.
fn press(process: HostProcess, lines: Str) -> Text {
  start = process.stdout().size
  process.type_text(lines)
  _ = tasks.sleep(1s)
  process.stdout()[start..]
}

test "at a terminal, the rules and the dawn each stay until Enter is pressed" with scenarios {
  with_tool(() => {
    process = start_command("--seed 1", has_terminal: true)
    expect press(process, "") == answer("", "help") + prompt(1)
    expect press(process, "\n") == answer("", "look")
    expect press(process, "d2\n") == answer("", "d2")
    (dawn, some(night)) = answer("d2\n", "go").cut_text("\n=== Night") else panic("no night")
    expect press(process, "go\n") == dawn + prompt(2)
    expect press(process, "\n") == "\n=== Night{night}"
  })
}

// Splits what a pipe is given into what a terminal shows at once, and the night that it holds back.
fn split_at_wait(printed: Str) -> (Text, Text?) {
  (before, some(night)) = printed.cut_text("\n=== Night ") else return (printed, none)
  (before + prompt(Int(night[0] - '0')), "\n=== Night {night}")
}

const any_lines = [
  "", " ", ",", "go", " GO ", "hint", "d2", "a5", "clear", "look", "help", "mix", "what",
]

test "whatever is typed, a terminal waits before each night of a pipe's game" with scenarios {
  set_time_limit(120s)
  seed = each(0..12)
  args = "--seed {seed} --level {seed % 6 + 1}"
  var rng = random.new(seed)
  with_tool(() => {
    piped = start_command(args)
    (opening, first_night) = split_at_wait(press(piped, ""))
    terminal = start_command(args, has_terminal: true)
    expect press(terminal, "") == opening
    var held = first_night, typed = "", wait_count = 0
    while piped.exit_code() is none {
      line = rng.choice(any_lines) else panic("there are lines")
      night = held.take()
      if night is not none { wait_count += 1 }

      // A blank line that ends a wait is the only one that the pipe isn't given.
      var expected = if night is not none and line.is_blank() {
        ""
      } else {
        press(piped, "{line}\n")
      }

      if expected.contains("=== Dawn") { (expected, held) = split_at_wait(expected) }
      expect press(terminal, "{line}\n") == (night else "") + expected
      typed.add("{line}\n")
    }

    expect wait_count == 5 and terminal.exit_code() == 0

    // Lines that are typed ahead aren't lost either.
    expect press(start_command(args, has_terminal: true), typed) == terminal.stdout()
  })
}

test "quit or the end of the input at a wait leaves without showing the night" with scenarios {
  night = each(1, 2, 5)
  ends_input = each(false, true)
  with_tool(() => {
    earlier = night_at_home.repeat(night - 1)
    process = start_command("--seed 1", has_terminal: true)
    expect press(process, earlier).ends_with(prompt(night))
    if ends_input { process.close_input() } else { process.type_text(" Quit\n") }
    expect process.wait_for_exit(1s) == 0
    ending = output_of(earlier).cut_text("You leave").1 else panic("no ending")
    expect process.stdout().ends_with("{prompt(night)}You leave{ending}")
  })
}

test "there's no wait unless input and output are both a terminal" with scenarios {
  with_tool(() => {
    input = "\n{night_at_home}\nquit\n"
    from_pipe = start_command("--seed 1", piped_input: input.bytes, has_terminal: true)
    expect from_pipe.wait_for_exit(1s) == 0 and from_pipe.stdout() == output_of(input)
    to_pipe = start_command("--seed 1", has_piped_output: true, has_terminal: true)
    expect press(to_pipe, input) == output_of(input) and to_pipe.terminal_output() == ""
  })
}

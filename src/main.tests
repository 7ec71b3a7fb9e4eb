// These tests run the real main on a simulated machine.
import tasks
import server/scenarios { HostProcess, becomes_true, run_command, start_command }
import ./plan { Plan, legal_plans }
import ./referee

fn with_tool(scene: fn()) { scenarios.run(main, autostart: false, scene) }

// Plays these lines through a pipe, checks that the game ended well, and returns what it printed.
fn output_of(input: Str, args: Str = "--seed 1") -> Text {
  finished = run_command(args, input: input)
  expect finished.exit_code == 0 and finished.stderr == ""
  finished.stdout
}

fn lines_starting(text: Str, start: Str) -> List<Text> {
  text.lines().filter(line => line.starts_with(start)).map(line => "{line}")
}

const night_at_home = "a14 b25 c36\ngo\n"
const night_by_hint = "hint\ngo\n"

// Each file is one game, so to add a game, add a file. Above a line of three dashes, it says what
// it shows after #, its options after $, and each line that's typed after >. Below is all that the
// game prints, with [help] in place of the help.
const transcripts = embed "golden/"

const help = """
  HEADS IN THE DOORWAYS

  Your turtle ant soldiers plug nest holes with their heads. They are named for
  their widths, from 1 to 6, and so are a rival colony's. Each night you both
  send soldiers, in secret, to doors of your own or to empty twigs.
  Whoever saves more brood in five nights wins. If you're new, try --level 1.

  - A door holds only if one head, or a pair, fills its width exactly. Then its
    brood is saved. Any gap lets the raiders in.
  - Fill an empty twig to take it as a nest, and save its brood too. If you both
    fill it, a pair beats a lone head, and between pairs the widest head wins.
    Equal fits are a deadlock, and nobody gets it.
  - A nest wears 1 wider each day, and splits after a night at 9. One that's
    raided is lost, but your three homes are always yours.

    a14 b25  send soldiers 1 and 4 to door A, and soldiers 2 and 5 to door B
    go       play the night; soldiers left waiting stay home (A14 B25 C36)
    hint     draft a strong plan, to play or to change
    clear    call all your soldiers back
    look     show the branch again
    mix      show the plans that the rival drew from last night
    help     show this again
    quit     leave the game
  """

test "each transcript is played word for word" with scenarios {
  name = each(transcripts.map(file => file.0))
  (_, bytes) = transcripts.first_where(file => file.0 == name) else panic("it's in the list")
  text = bytes.utf8_lossy()
  (header, some(expected)) = text.cut_text("\n---\n") else panic("no dashes")
  [options] = lines_starting(header, "$ ") else panic("no options")
  input = lines_starting(header, ">").map(line => "{line[1..].trim_prefix(" ")}\n").join("")
  with_tool(() => {
    expect output_of(input, options[2..]) == expected.replace("[help]", help)
  })
}

test "the rival plays the plan that keeps a nest" with scenarios {
  with_tool(() => {
    text = output_of(night_by_hint.repeat(4), "--seed 1071")
    expect lines_starting(text, "Rival played")[3].starts_with("Rival played N25 S16 Y34. ")
  })
}

test "the best reply can be typed as it's written, and then no plan does better" with scenarios {
  args = "--seed 4 --level {each(1..=6)}"
  with_tool(() => {
    poor = output_of("a14 b25 c3\nc6\ngo\n", args)
    (reply, some(figure)) = lines_starting(poor, "The best reply was ")[0]
        .trim_prefix("The best reply was ")
        .cut_text(", at ")
      else panic("no figure")
    expect output_of("{reply}\ngo\n", args)
      .contains("average lead was {figure}\nNo plan would have done better.\n")
  })
}

// Reads the orders that the game offers as examples, in its help and for a line that it can't read.
fn example_orders(args: Str) -> Set<Text> {
  text = output_of("what\n", args)
  in_help = text.lines().filter(line => line.contains("  send soldier"))
  [refusal] = lines_starting(text, "Type a door's letter") else panic("no refusal")
  in_refusal = refusal.cut_text("as in ").1 else panic("no example")
  expect in_help.size > 0
  Set.of(
    in_help.map(line => "{line.trim().cut_text("  ").0}")
      + in_refusal.cut(',').0.split_text(" or ").map(orders => "{orders}")
  )
}

test "every example of orders, and then go, plays any night at any level" with scenarios {
  set_time_limit(120s)
  level = each(1..=6)
  args = "--seed {level} --level {level}"
  with_tool(() => {
    for example in example_orders(args) {
      text = output_of("{example}\ngo\n".repeat(5), args)
      played = lines_starting(text, "You played")
      expect played.size == 5 and played.all(line => line.contains(example.upper_ascii()))
    }
  })
}

test "the coach says nothing until a night has been played" with scenarios {
  with_tool(() => {
    text = output_of("go\nhint\nlook\nmix\nhelp\n\nquit\n")
    expect not ["average lead", "best reply", "done better"].any(words => text.contains(words))
  })
}

test "a whole game has five dawns and a winner" with scenarios {
  with_tool(() => {
    text = output_of(night_at_home.repeat(6))
    expect lines_starting(text, "You played")
      == List.filled(5, "You played A14 B25 C36. Nests taken: none. Brood saved: 14.")
    expect lines_starting(text, "Rival played").size == 5
    expect lines_starting(text, "Brood saved: you 70, ")[0].ends_with("The rival colony wins.")
    expect text.ends_with("try --level 4.\nTo play these twigs again, start with --seed 1.\n")
  })
}

test "a referee agrees with every night that's printed, at every level" with scenarios {
  level = each(1..=6)
  seed = if level == even_level { each(0..8) } else { level }
  options = if level == even_level { "--seed {seed}" } else { "--seed {seed} --level {level}" }
  night = if seed == 0 { night_at_home } else { night_by_hint }
  with_tool(() => {
    text = output_of(night.repeat(5), options)
    referee.check_game(text, level)
    expect text.ends_with("start with {options}.\n")
  })
}

// Gives one order for each soldier, in a random order, as in "d4 a1 d2 …".
fn scattered_orders(plan: Plan, edit rng: random.Rng) -> Text {
  var words = List.filled_by(6, index => {
    "{Char(u8('a' + (plan.posts[index] else panic("nobody is waiting"))))}{index + 1}"
  })

  rng.shuffle(edit words)
  words.join(" ")
}

test "any legal plan can be typed over any draft, and is the one that's played" with scenarios {
  set_time_limit(120s)
  seed = u64(each(0..8))
  var game = Game.new(seed, 5), rng = random.new(seed), input = "", plans = List<Plan>()
  while not game.is_over {
    legal = legal_plans(game.branch, :player)
    [first, chosen] = rng.sample(legal, 2) else panic("there are many plans")
    line = scattered_orders(chosen, edit rng)
    input.add("{scattered_orders(first, edit rng)}\n{line}\na1 x2\n\ngo\n")
    plans.push(chosen)
    game.give_orders(orders.parse(line, 5))
    _ = game.play_night()
  }

  with_tool(() => {
    text = output_of(input, "--seed {seed}")
    referee.check_game(text)
    expect lines_starting(text, "You played").map(line => plan_in(line)) == plans
  })
}

test "go does what typing the whole plan would, or is refused if that would be" with scenarios {
  set_time_limit(120s)
  level = each(1..=6)
  var game = Game.new(u64(level), level), rng = random.new(level)
  var short_input = "", whole_input = "", expected = List<Text>(), refusal_count = 0
  while not game.is_over {
    // This keeps a random part of a legal plan, and writes out the usual homes of the rest.
    plan = rng.choice(legal_plans(game.branch, :player)) else panic("there are many plans")
    var sent = "", staying: List<Text> = ["", "", ""]
    for index, post in plan.posts {
      letter = post else continue
      if rng.below(2) == 0 {
        sent.add("{Char(u8('a' + letter))}{index + 1} ")
      } else {
        staying[index % 3].add("{index + 1}")
      }
    }

    if sent.is_empty() { continue }
    rest = List
      .filled_by(3, home => "ABC"[home..home + 1] + staying[home])
      .filter(order => order.size > 1)
      .join(" ")

    short_input.add("clear\n{sent}\ngo\n")
    game.give_orders(orders.parse(sent + rest, level)) catch _ {
      refusal_count += 1
      continue
    }

    _ = game.play_night()
    whole_input.add("{sent}{rest}\ngo\n")
    if not rest.is_empty() { expected.push("Staying home: {rest}") }
  }

  with_tool(() => {
    args = "--seed {level} --level {level}"
    short = output_of(short_input, args)
    whole = output_of(whole_input, args)
    referee.check_game(whole, level)
    expect without_drafts(short) == without_drafts(whole)
    expect lines_starting(short, "Staying home") == expected
    expect lines_starting(whole, "Staying home") == []
    expect lines_starting(short, "Not everyone can stay home").size == refusal_count
  })
}

// Leaves out all that's printed between each night's commitment and its dawn.
fn without_drafts(text: Str) -> List<Text> {
  text.split_text("=== Dawn").map(part => "{part.cut_text("The rival has committed").0}")
}

// Reads the plan in a line such as "You played A14 B25 C36. Nests taken: none."
fn plan_in(line: Str) -> Plan {
  var plan = Plan {}
  for word in line.trim_prefix("You played ").cut('.').0.words() {
    for digit in word[1..].bytes { plan.posts[digit - '1'] = Int(word[0] - 'A') }
  }

  plan
}

test "refused lines and second thoughts don't change the night" with scenarios {
  with_tool(() => {
    fumbled = output_of("d1\nCLEAR\n\nwhat\nb25 a3\r\ngo\nc3 a6\nlook\nhelp\n A14 c36\n Go \n")
    expect fumbled.contains(
      "no room for 1+4 at A. Move someone first.\n6 is too wide for door A.\n"
    )
    expect fumbled.cut_text("=== Dawn").1 == output_of(night_at_home).cut_text("=== Dawn").1
  })
}

// Returns what the last of these lines is answered with.
fn answer(earlier: Str, line: Str) -> Text {
  start = output_of(earlier).cut_text("You leave the branch.").0.size
  output_of("{earlier}{line}\n")[start..].cut_text("You leave the branch.").0
}

test "look, help and a blank line show things again, and clear empties the draft" with scenarios {
  with_tool(() => {
    draft = answer("", "a5")
    expect draft == "  A home  (55555)      filled, for 3 brood\nWaiting for orders: 1 2 3 4 6\n"
    expect answer("a5\n", "") == draft and answer("a5\n", "look").ends_with(draft)
    expect answer("a5\n", "clear") == "Waiting for orders: 1 2 3 4 5 6\n"
    expect output_of("").starts_with(answer("", "help") + answer("", "look"))
  })
}

test "each refusal says why, and leaves the draft as it was" with scenarios {
  (line, reason) = each(
    ("b5 c", "Type a door's letter and its soldiers, as in a14 or a14 b25, or type help."),
    ("b5 c7", "There's no soldier 7. Yours are 1 to 6."),
    ("b5 c5", "You named soldier 5 twice, and it can stand in just one place."),
    ("b5 m1", "There's no door M tonight."),
    ("b5 x1", "Door X is the rival's. Choose one of yours, or an empty twig."),
    ("b5 c123", "At most two heads can share door C."),
    ("b5 a6", "6 is too wide for door A."),
  )

  with_tool(() => {
    expect answer("a5\n", "{line}\n") == "{reason}\n{answer("a5\n", "")}"
  })
}

test "a go that's refused says why, and changes nothing" with scenarios {
  no_room = "Not everyone can stay home: there's no room"
  (draft, reason) = each(
    ("", "Send at least one soldier first. The rest will stay home."),
    ("a5", "{no_room} for 1+4 at A. Move someone first."),
    ("a2", "{no_room} for 1+4 at A. Move someone first."),  // 1 alone would fit.
    ("a2 d1", "{no_room} for 4 at A. Move someone first."),  // Two heads are too wide.
    ("c12 b6", "{no_room} for 5 at B, or for 3 at C. Move someone first."),  // C is wide enough.
  )

  with_tool(() => {
    expect answer("{draft}\n", "go\n") == "{reason}\n{answer("", draft)}"
    expect answer("{draft}\ngo\n", "hint\ngo") == answer("{draft}\n", "hint\ngo")
  })
}

test "a line that names a door twice is carried out whole or not at all" with scenarios {
  with_tool(() => {
    expect output_of("g3 g4\n\n", "--seed 3")
      .contains("\n3+4 is too wide for door G.\nWaiting for orders: 1 2 3 4 5 6\n")
    expect output_of("g1\ng2 g4\n", "--seed 3")
      .contains("G twig  (224444)     filled, for 5 brood\nWaiting for orders: 1 3 5 6\n")
  })
}

test "hints can be played, and don't change the rival's plan" with scenarios {
  with_tool(() => {
    expect output_of(night_by_hint.repeat(5)).contains("The last night is over")
    expect lines_starting(output_of("hint\nhint\n{night_at_home}"), "Rival played")
      == lines_starting(output_of(night_at_home), "Rival played")
  })
}

test "mix shows only a night that's over" with scenarios {
  with_tool(() => {
    expect output_of("mix\n").contains("stays secret until dawn")
    expect lines_starting(output_of("mix\n{night_at_home}go\nmix\n"), "On night")
      == ["On night 1, the rival drew from these plans:"]
  })
}

test "mix shows the latest night, and marks the plan that the rival played" with scenarios {
  with_tool(() => {
    nights = night_at_home.repeat(3)
    played =
      lines_starting(output_of(nights), "Rival played")[2].trim_prefix("Rival played ").cut('.').0
    shown = answer(nights, "mix")
    expect shown.starts_with("On night 3, ") and shown.contains("%  {played}  <- played\n")
  })
}

test "asking for another hint can give another plan" with scenarios {
  with_tool(() => {
    drafts = output_of("hint\n".repeat(20)).split_text("Everyone has a doorway.").list()
    expect Set.of(drafts[1..20].map(draft => "{draft}")).size >= 2
  })
}

test "quit and the end of the input both leave the game, and reveal no plan" with scenarios {
  with_tool(() => {
    text = output_of("quit\n{night_at_home}")
    expect text == output_of("")
    expect text.contains("You leave the branch.") and not text.contains("Rival played")
  })
}

test "the computer commits before any line is typed, and each line is answered" with scenarios {
  with_tool(() => {
    process = start_command("")
    expect becomes_true(1s, () => process.stdout().contains("The rival has committed"))
    process.type_bytes([0xff, '\n'])
    expect becomes_true(1s, () => process.stdout().ends_with("or type help.\n"))
    process.type_text("quit\n")
    expect process.wait_for_exit(1s) == 0
  })
}

fn prompt(night: Int) -> Text { "\nPress Enter for night {night}.\n" }

// Types these lines, and returns all that's printed before the game needs another.
fn press(process: HostProcess, lines: Str) -> Text {
  start = process.stdout().size
  process.type_text(lines)
  _ = tasks.sleep(1s)
  process.stdout()[start..]
}

test "at a terminal, the rules and the dawn each stay until Enter is pressed" with scenarios {
  with_tool(() => {
    process = start_command("--seed 1", has_terminal: true)
    expect press(process, "") == answer("", "help") + prompt(1)
    expect press(process, "\n") == answer("", "look")
    expect press(process, "d2\n") == answer("", "d2")
    (dawn, some(night)) = answer("d2\n", "go").cut_text("\n=== Night") else panic("no night")
    expect press(process, "go\n") == dawn + prompt(2)
    expect press(process, "\n") == "\n=== Night{night}"
  })
}

// Splits what a pipe is given into what a terminal shows at once, and the night that it holds back.
fn split_at_wait(printed: Str) -> (Text, Text?) {
  (before, some(night)) = printed.cut_text("\n=== Night ") else return (printed, none)
  (before + prompt(Int(night[0] - '0')), "\n=== Night {night}")
}

const any_lines = [
  "", " ", ",", "go", " GO ", "hint", "d2", "a5", "clear", "look", "help", "mix", "what",
]

test "whatever is typed, a terminal waits before each night of a pipe's game" with scenarios {
  set_time_limit(120s)
  seed = each(0..12)
  args = "--seed {seed} --level {seed % 6 + 1}"
  var rng = random.new(seed)
  with_tool(() => {
    piped = start_command(args)
    (opening, first_night) = split_at_wait(press(piped, ""))
    terminal = start_command(args, has_terminal: true)
    expect press(terminal, "") == opening
    var held = first_night, typed = "", wait_count = 0
    while piped.exit_code() is none {
      line = rng.choice(any_lines) else panic("there are lines")
      night = held.take()
      if night is not none { wait_count += 1 }

      // A blank line that ends a wait is the only one that the pipe isn't given.
      var expected = if night is not none and line.is_blank() {
        ""
      } else {
        press(piped, "{line}\n")
      }

      if expected.contains("=== Dawn") { (expected, held) = split_at_wait(expected) }
      expect press(terminal, "{line}\n") == (night else "") + expected
      typed.add("{line}\n")
    }

    expect wait_count == 5 and terminal.exit_code() == 0

    // Lines that are typed ahead aren't lost either.
    expect press(start_command(args, has_terminal: true), typed) == terminal.stdout()
  })
}

test "quit or the end of the input at a wait leaves without showing the night" with scenarios {
  night = each(1, 2, 5)
  ends_input = each(false, true)
  with_tool(() => {
    earlier = night_at_home.repeat(night - 1)
    process = start_command("--seed 1", has_terminal: true)
    expect press(process, earlier).ends_with(prompt(night))
    if ends_input { process.close_input() } else { process.type_text(" Quit\n") }
    expect process.wait_for_exit(1s) == 0
    ending = output_of(earlier).cut_text("You leave").1 else panic("no ending")
    expect process.stdout().ends_with("{prompt(night)}You leave{ending}")
  })
}

test "there's no wait unless input and output are both a terminal" with scenarios {
  with_tool(() => {
    input = "\n{night_at_home}\nquit\n"
    from_pipe = start_command("--seed 1", piped_input: input.bytes, has_terminal: true)
    expect from_pipe.wait_for_exit(1s) == 0 and from_pipe.stdout() == output_of(input)
    to_pipe = start_command("--seed 1", has_piped_output: true, has_terminal: true)
    expect press(to_pipe, input) == output_of(input) and to_pipe.terminal_output() == ""
  })
}

test "seed 3 plays the README's example" with scenarios {
  with_tool(() => {
    expect output_of("d14 f26 g5 a3\ngo\n", "--seed 3").contains("""
      Empty    D twig  (14444)      (14444)        deadlock: nobody took it
               E twig   -            -             nobody took it
               F twig  (22666666)    -             You took it: +4
               G twig  (55555.)      -             nobody took it
      """)
  })
}

// With the seed, the player could look up the rival's plan in a second game.
test "each game has a new seed, which is printed only at the end" with scenarios {
  with_tool(() => {
    input = "help\nlook\nhint\nmix\ngo\nmix\n"
    (played, some(ending)) = output_of(input, "").cut_text("--seed ") else panic("no seed")
    seed = ending.trim_suffix(".\n")
    expect not played.contains(seed)
    expect output_of(input, "--seed {seed}").starts_with(played)
    expect not output_of(input, "").starts_with(played)
  })
}

test "quitting while behind suggests no other level" with scenarios {
  with_tool(() => {
    expect not output_of("{night_at_home}quit\n").contains("game, try")
  })
}

test "soldier 7 is refused with the soldiers that the level gives me" with scenarios {
  with_tool(() => {
    expect output_of("a7\n", "--level 6").contains("\nThere's no soldier 7. Yours are 1 to 5.\n")
  })
}

test "a bad level is refused, and the option is listed" with scenarios {
  args = each("--level 7", "--level 0 --seed 3", "--level -1", "--level easy", "--level")
  with_tool(() => {
    refused = run_command(args)
    expect refused.exit_code == 2 and refused.stdout == "" and refused.stderr.contains("level")
    expect output_of("", "--help").contains("--level N")
  })
}

test "a bad seed is refused" with scenarios {
  with_tool(() => {
    refused = run_command("--seed twig")
    expect refused.exit_code == 2 and refused.stdout == "" and refused.stderr.contains("seed")
  })
}

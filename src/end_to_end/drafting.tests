// Drafting a plan: orders, the commands that show or clear the draft, and lines that are refused.
import server/scenarios
import ../main { answer, lines_starting, night_at_home, output_of, with_tool }

test "look, help and a blank line show things again, and clear empties the draft" with scenarios {
  with_tool(() => {
    draft = answer("", "a5")
    expect draft == "  A home  (55555)      filled, for 3 brood\nWaiting for orders: 1 2 3 4 6\n"
    expect answer("a5\n", "") == draft and answer("a5\n", "look").ends_with(draft)
    expect answer("a5\n", "clear") == "Waiting for orders: 1 2 3 4 5 6\n"
    expect output_of("").starts_with(answer("", "help") + answer("", "look"))
  })
}

// Reads the orders that the game offers as examples, in its help and for a line that it can't read.
fn example_orders(args: Str) -> Set<Text> {
  text = output_of("what\n", args)
  in_help = text.lines().filter(line => line.contains("  send soldier"))
  [refusal] = lines_starting(text, "Type a door's letter") else panic("no refusal")
  in_refusal = refusal.cut_text("as in ").1 else panic("no example")
  expect in_help.size > 0
  Set.of(
    in_help.map(line => "{line.trim().cut_text("  ").0}")
      + in_refusal.cut(',').0.split_text(" or ").map(orders => "{orders}")
  )
}

test "every example of orders, and then go, plays any night at any level" with scenarios {
  set_time_limit(120s)
  level = each(1..=6)
  args = "--seed {level} --level {level}"
  with_tool(() => {
    for example in example_orders(args) {
      text = output_of("{example}\ngo\n".repeat(5), args)
      played = lines_starting(text, "You played")
      expect played.size == 5 and played.all(line => line.contains(example.upper_ascii()))
    }
  })
}

test "a line that names a door twice is carried out whole or not at all" with scenarios {
  with_tool(() => {
    expect output_of("g3 g4\n\n", "--seed 3")
      .contains("\n3+4 is too wide for door G.\nWaiting for orders: 1 2 3 4 5 6\n")
    expect output_of("g1\ng2 g4\n", "--seed 3")
      .contains("G twig  (224444)     filled, for 5 brood\nWaiting for orders: 1 3 5 6\n")
  })
}

test "each refusal says why, and leaves the draft as it was" with scenarios {
  (line, reason) = each(
    ("b5 c", "Type a door's letter and its soldiers, as in a14 or a14 b25, or type help."),
    ("b5 c7", "There's no soldier 7. Yours are 1 to 6."),
    ("b5 c5", "You named soldier 5 twice, and it can stand in just one place."),
    ("b5 m1", "There's no door M tonight."),
    ("b5 x1", "Door X is the rival's. Choose one of yours, or an empty twig."),
    ("b5 c123", "At most two heads can share door C."),
    ("b5 a6", "6 is too wide for door A."),
  )

  with_tool(() => {
    expect answer("a5\n", "{line}\n") == "{reason}\n{answer("a5\n", "")}"
  })
}

test "soldier 7 is refused with the soldiers that the level gives me" with scenarios {
  with_tool(() => {
    expect output_of("a7\n", "--level 6").contains("\nThere's no soldier 7. Yours are 1 to 5.\n")
  })
}

test "a go that's refused says why, and changes nothing" with scenarios {
  no_room = "Not everyone can stay home: there's no room"
  (draft, reason) = each(
    ("", "Send at least one soldier first. The rest will stay home."),
    ("a5", "{no_room} for 1+4 at A. Move someone first."),
    ("a2", "{no_room} for 1+4 at A. Move someone first."),  // 1 alone would fit.
    ("a2 d1", "{no_room} for 4 at A. Move someone first."),  // Two heads are too wide.
    ("c12 b6", "{no_room} for 5 at B, or for 3 at C. Move someone first."),  // C is wide enough.
  )

  with_tool(() => {
    expect answer("{draft}\n", "go\n") == "{reason}\n{answer("", draft)}"
    expect answer("{draft}\ngo\n", "hint\ngo") == answer("{draft}\n", "hint\ngo")
  })
}

test "refused lines and second thoughts don't change the night" with scenarios {
  with_tool(() => {
    fumbled = output_of("d1\nCLEAR\n\nwhat\nb25 a3\r\ngo\nc3 a6\nlook\nhelp\n A14 c36\n Go \n")
    expect fumbled.contains(
      "no room for 1+4 at A. Move someone first.\n6 is too wide for door A.\n"
    )
    expect fumbled.cut_text("=== Dawn").1 == output_of(night_at_home).cut_text("=== Dawn").1
  })
}

// Games of all five nights. Most are checked by the referee.
import random
import server/scenarios
import ../game { Game }
import ../level { even_level }
import ../main { lines_starting, night_at_home, night_by_hint, output_of, with_tool }
import ../orders
import ../plan { Plan, legal_plans }
import ./referee

test "a whole game has five dawns and a winner" with scenarios {
  with_tool(() => {
    text = output_of(night_at_home.repeat(6))
    expect lines_starting(text, "You played")
      == List.filled(5, "You played A14 B25 C36. Nests taken: none. Brood saved: 14.")
    expect lines_starting(text, "Rival played").size == 5
    expect lines_starting(text, "Brood saved: you 70, ")[0].ends_with("The rival colony wins.")
    expect text.ends_with("try --level 4.\nTo play these twigs again, start with --seed 1.\n")
  })
}

test "a referee agrees with every night that's printed, at every level" with scenarios {
  level = each(1..=6)
  seed = if level == even_level { each(0..8) } else { level }
  options = if level == even_level { "--seed {seed}" } else { "--seed {seed} --level {level}" }
  night = if seed == 0 { night_at_home } else { night_by_hint }
  with_tool(() => {
    text = output_of(night.repeat(5), options)
    referee.check_game(text, level)
    expect text.ends_with("start with {options}.\n")
  })
}

// Gives one order for each soldier, in a random order, as in "d4 a1 d2 …".
fn scattered_orders(plan: Plan, edit rng: random.Rng) -> Text {
  var words = List.filled_by(6, index => {
    "{Char(u8('a' + (plan.posts[index] else panic("nobody is waiting"))))}{index + 1}"
  })

  rng.shuffle(edit words)
  words.join(" ")
}

// Reads the plan in a line such as "You played A14 B25 C36. Nests taken: none."
fn plan_in(line: Str) -> Plan {
  var plan = Plan {}
  for word in line.trim_prefix("You played ").cut('.').0.words() {
    for digit in word[1..].bytes { plan.posts[digit - '1'] = Int(word[0] - 'A') }
  }

  plan
}

test "any legal plan can be typed over any draft, and is the one that's played" with scenarios {
  set_time_limit(120s)
  seed = u64(each(0..8))
  var game = Game.new(seed, 5), rng = random.new(seed), input = "", plans = List<Plan>()
  while not game.is_over {
    legal = legal_plans(game.branch, :player)
    [first, chosen] = rng.sample(legal, 2) else panic("there are many plans")
    line = scattered_orders(chosen, edit rng)
    input.add("{scattered_orders(first, edit rng)}\n{line}\na1 x2\n\ngo\n")
    plans.push(chosen)
    game.give_orders(orders.parse(line, 5))
    _ = game.play_night()
  }

  with_tool(() => {
    text = output_of(input, "--seed {seed}")
    referee.check_game(text)
    expect lines_starting(text, "You played").map(line => plan_in(line)) == plans
  })
}

// Leaves out all that's printed between each night's commitment and its dawn.
fn without_drafts(text: Str) -> List<Text> {
  text.split_text("=== Dawn").map(part => "{part.cut_text("The rival has committed").0}")
}

test "go does what typing the whole plan would, or is refused if that would be" with scenarios {
  set_time_limit(120s)
  level = each(1..=6)
  var game = Game.new(u64(level), level), rng = random.new(level)
  var short_input = "", whole_input = "", expected = List<Text>(), refusal_count = 0
  while not game.is_over {
    // This keeps a random part of a legal plan, and writes out the usual homes of the rest.
    plan = rng.choice(legal_plans(game.branch, :player)) else panic("there are many plans")
    var sent = "", staying: List<Text> = ["", "", ""]
    for index, post in plan.posts {
      letter = post else continue
      if rng.below(2) == 0 {
        sent.add("{Char(u8('a' + letter))}{index + 1} ")
      } else {
        staying[index % 3].add("{index + 1}")
      }
    }

    if sent.is_empty() { continue }
    rest = List
      .filled_by(3, home => "ABC"[home..home + 1] + staying[home])
      .filter(order => order.size > 1)
      .join(" ")

    short_input.add("clear\n{sent}\ngo\n")
    game.give_orders(orders.parse(sent + rest, level)) catch _ {
      refusal_count += 1
      continue
    }

    _ = game.play_night()
    whole_input.add("{sent}{rest}\ngo\n")
    if not rest.is_empty() { expected.push("Staying home: {rest}") }
  }

  with_tool(() => {
    args = "--seed {level} --level {level}"
    short = output_of(short_input, args)
    whole = output_of(whole_input, args)
    referee.check_game(whole, level)
    expect without_drafts(short) == without_drafts(whole)
    expect lines_starting(short, "Staying home") == expected
    expect lines_starting(whole, "Staying home") == []
    expect lines_starting(short, "Not everyone can stay home").size == refusal_count
  })
}

// A referee that knows only the rules in the help text. It reads what the game printed, and works
// each night out again, with none of the game's own code.

// `group` is "Yours", "Empty" or "Rival's".
data Hole { group: Text, brood: Int, width: Int }

fn number(word: Str) -> Int { word.to_int() else panic("{word} isn't a number") }

fn holes_in(dusk: Str) -> Map<Text, Hole> {
  var holes = Map<Text, Hole>(), group = ""
  for line in dusk.lines().filter(line => line.contains("(.")) {
    if not line[..9].is_blank() { group = line[..9].trim() }
    words = line[9..].words().list()
    holes[words[0]] = Hole { group, brood: number(words[2]), width: number(words[3]) }
  }

  holes
}

// Reads a line such as "You played A5 B1 D36 F24. Nests taken: F. Brood saved: 16."
fn summary(dawn: Str, who: Str) -> List<Text> {
  line = dawn.lines().first_where(line => line.starts_with("{who} played ")) else panic("no plan")
  line.trim_prefix("{who} played ").split('.').map(part => "{part}")
}

fn checked_heads(
  plan: Str,
  holes: Map<Text, Hole>,
  group: Str,
  soldiers: Str,
) -> Map<Text, List<Int>> {
  var heads = Map<Text, List<Int>>()
  for word in plan.words() {
    hole = holes.get(word[..1]) else panic("no door for {word}")
    widths = word[1..].bytes.map(digit => Int(digit - '0'))
    expect hole.group == group or hole.group == "Empty"
    expect widths.size <= 2 and widths.sum() <= hole.width
    heads[word[..1]] = widths
  }

  expect heads.values().flat_map(widths => widths).sorted().map(width => "{width}").join(" ")
    == soldiers
  heads
}

fn push_at(heads: Map<Text, List<Int>>, name: Str, hole: Hole) -> (Int, Int) {
  widths = heads.get(name) else return (0, 0)
  if widths.sum() == hole.width { (widths.size, widths.max() else 0) } else { (0, 0) }
}

fn check_homes_and_twigs(holes: Map<Text, Hole>, night: Int) {
  for index, (brood, width) in [(3, 5), (5, 7), (6, 9)] {
    expect holes.get("ABC"[index..index + 1]) == Hole { group: "Yours", brood, width }
    expect holes.get("XYZ"[index..index + 1]) == Hole { group: "Rival's", brood, width }
  }

  twigs = holes.values().filter(hole => hole.group == "Empty")
  least = [3, 4, 4, 5, 5][night - 1]
  expect twigs.size == 4 and Set.of(twigs.map(twig => twig.width)).size == 4
  expect twigs.all(twig => 4 <= twig.width <= 8 and least <= twig.brood <= least + 3)
}

// Draws a colony's heads in a doorway, as in (22333..), or nothing if it has none there.
fn picture(heads: Map<Text, List<Int>>, name: Str, hole: Hole) -> Text {
  widths = heads.get(name) else return ""
  drawn = widths.map(width => "{width}".repeat(width)).join("")
  "({drawn}{".".repeat(hole.width - widths.sum())})"
}

// The last draft that was shown has to be the plan that was played.
fn check_draft(dusk: Str, holes: Map<Text, Hole>, heads: Map<Text, List<Int>>) {
  lines = dusk.trim_end().lines()
  expect lines[lines.size - 1].starts_with("Everyone has a doorway.")
  for row in lines[..lines.size - 1].last_items(heads.size) {
    name = row[2..3]
    hole = holes.get(name) else panic("no door for {row}")
    gap = hole.width - (heads.get(name) else panic("nobody went to {row}")).sum()
    expect row[10..23].trim() == picture(heads, name, hole)
    expect row[23..] == if gap == 0 { "filled, for {hole.brood} brood" } else { "a gap of {gap}" }
  }
}

fn verdict_at(heads: [Map<Text, List<Int>>], name: Str, hole: Hole) -> Text {
  (yours, rivals) = (push_at(heads[0], name, hole), push_at(heads[1], name, hole))
  is_home = "ABCXYZ".contains(name)
  if yours == rivals {
    if hole.group != "Empty" {
      return if is_home { "raided" } else { "raided, and lost" }
    }

    return if yours.0 == 0 { "nobody took it" } else { "deadlock: nobody took it" }
  }

  deed = if hole.group == "Empty" {
    ["took it", "took it, two heads to one", "took it with a wider head"][min(yours.0, rivals.0)]
  } else if hole.width == 9 and not is_home {
    "held it, then it split"
  } else {
    "held it"
  }

  "{if yours > rivals { "You" } else { "Rival" }} {deed}: +{hole.brood}"
}

// The dawn's table has a row for each door, with both colonies' heads and what came of them.
fn check_table(dawn: Str, holes: Map<Text, Hole>, heads: [Map<Text, List<Int>>]) {
  rows = dawn.cut_text("\n\n").0.lines()[2..].map(row => "{row}")
  expect rows.map(row => "{row[9..10]}") == holes.keys()
  for row in rows {
    name = row[9..10]
    hole = holes.get(name) else panic("no door for {row}")
    expect row[17..30].trim_chars(blank_or_dash) == picture(heads[0], name, hole)
    expect row[30..43].trim_chars(blank_or_dash) == picture(heads[1], name, hole)
    expect row[45..] == verdict_at(heads, name, hole)
  }
}

const blank_or_dash = ascii_set(" -")

// The coach has two lines, and a reply that it names has to be one that the player could have
// played.
fn check_coach(dawn: Str, holes: Map<Text, Hole>, soldiers: Str) {
  lines = (dawn.cut_text("The rival had ").1 else panic("no mix")).lines()
  expect lines[1].starts_with("Against that whole mix, your plan's average lead was ")
  if lines[2] == "No plan would have done better." { return }
  reply = lines[2].strip_prefix("The best reply was ") else panic("no reply")
  _ = checked_heads(reply.cut(',').0, holes, "Yours", soldiers)
}

// The player's soldiers, and then the rival's.
table soldiers_by_level(level: Int) -> [Str; 2] {
  1    => ["1 2 3 4 5 6", "1 3 5 6"]
  2    => ["1 2 3 4 5 6", "2 3 4 5 6"]
  3    => ["1 2 3 4 5 6", "1 2 3 5 6"]
  4    => ["1 2 3 4 5 6", "1 3 4 5 6"]
  5    => ["1 2 3 4 5 6", "1 2 3 4 5 6"]
  else => ["1 2 3 4 5", "1 2 3 5 6"]
}

// Checks all five nights of a game's output.
pub fn check_game(transcript: Str, level: Int = 5) {
  soldiers = soldiers_by_level(level)
  nights = transcript.split_text("=== Night ").list()
  expect nights.size == 6
  var totals = [0, 0], nests = Map<Text, Hole>()
  for index, night in nights[1..] {
    (dusk, some(dawn)) = night.cut_text("=== Dawn") else panic("no dawn")
    expect dusk.starts_with("{index + 1} of 5 ") and dawn.starts_with(" after night {index + 1} ")
    expect dusk.contains("Brood saved: you {totals[0]}, rival {totals[1]} ")
    expect dusk.lines()[1]
      == "Level {level}. Your soldiers: {soldiers[0]}. The rival's: {soldiers[1]}."
    holes = holes_in(dusk.cut_text("The rival has committed").0)
    check_homes_and_twigs(holes, index + 1)
    expect holes.count((_, hole) => hole.group != "Empty") == 6 + nests.size
    for name, nest in nests { expect holes.get(name) == nest }
    nests.clear()

    groups = ["Yours", "Rival's"]
    summaries = [summary(dawn, "You"), summary(dawn, "Rival")]
    heads = List.filled_by(
      2,
      side => checked_heads(summaries[side][0], holes, groups[side], soldiers[side]),
    )
    check_draft(dusk, holes, heads[0])
    check_table(dawn, holes, heads)
    check_coach(dawn, holes, soldiers[0])
    for side in 0..2 {
      var saved = 0, taken = List<Text>()
      for name, hole in holes {
        if push_at(heads[side], name, hole) <= push_at(heads[1 - side], name, hole) { continue }
        saved += hole.brood
        if hole.group == "Empty" { taken.push(name) }
        if not "ABCXYZ".contains(name) and hole.width < 9 {
          nests[name] = Hole { ..hole, group: groups[side], width: hole.width + 1 }
        }
      }

      expect summaries[side][1]
        == " Nests taken: {if taken.is_empty() { "none" } else { taken.join(" ") }}"
      expect summaries[side][2] == " Brood saved: {saved}"
      totals[side] += saved
    }
  }

  ending = ["The rival colony wins.", "It's a draw", "Your colony wins!"][(totals[0]
      - totals[1]).sign()
    + 1]
  expect transcript.contains("\nBrood saved: you {totals[0]}, rival {totals[1]}. {ending}")
}

// A referee that knows only the rules in the help text. It reads what the game printed, and works
// each night out again, with none of the game's own code.

// `group` is "Yours", "Empty" or "Rival's".
data Hole { group: Text, brood: Int, width: Int }

fn number(word: Str) -> Int { word.to_int() else panic("{word} isn't a number") }

fn holes_in(dusk: Str) -> Map<Text, Hole> {
  var holes = Map<Text, Hole>(), group = ""
  for line in dusk.lines().filter(line => line.contains("(.")) {
    if not line[..9].is_blank() { group = line[..9].trim() }
    words = line[9..].words().list()
    holes[words[0]] = Hole { group, brood: number(words[2]), width: number(words[3]) }
  }

  holes
}

// Reads a line such as "You played A5 B1 D36 F24. Nests taken: F. Brood saved: 16."
fn summary(dawn: Str, who: Str) -> List<Text> {
  line = dawn.lines().first_where(line => line.starts_with("{who} played ")) else panic("no plan")
  line.trim_prefix("{who} played ").split('.').map(part => "{part}")
}

fn checked_heads(plan: Str, holes: Map<Text, Hole>, group: Str) -> Map<Text, List<Int>> {
  var heads = Map<Text, List<Int>>()
  for word in plan.words() {
    hole = holes.get(word[..1]) else panic("no door for {word}")
    widths = word[1..].bytes.map(digit => Int(digit - '0'))
    expect hole.group == group or hole.group == "Empty"
    expect widths.size <= 2 and widths.sum() <= hole.width
    heads[word[..1]] = widths
  }

  expect heads.values().flat_map(widths => widths).sorted() == [1, 2, 3, 4, 5, 6]
  heads
}

fn push_at(heads: Map<Text, List<Int>>, name: Str, hole: Hole) -> (Int, Int) {
  widths = heads.get(name) else return (0, 0)
  if widths.sum() == hole.width { (widths.size, widths.max() else 0) } else { (0, 0) }
}

// Checks all five nights of a game's output.
pub fn check_game(transcript: Str) {
  nights = transcript.split_text("=== Night ").list()
  expect nights.size == 6
  var totals = [0, 0], nests = Map<Text, Hole>()
  for night in nights[1..] {
    (dusk, some(dawn)) = night.cut_text("=== Dawn") else panic("no dawn")
    expect dusk.contains("Brood saved: you {totals[0]}, rival {totals[1]} ")
    holes = holes_in(dusk.cut_text("The rival has committed").0)
    expect holes.count((_, hole) => hole.group != "Empty") == 6 + nests.size
    for name, nest in nests { expect holes.get(name) == nest }
    nests.clear()

    groups = ["Yours", "Rival's"]
    summaries = [summary(dawn, "You"), summary(dawn, "Rival")]
    heads = List.filled_by(2, side => checked_heads(summaries[side][0], holes, groups[side]))
    for side in 0..2 {
      var saved = 0, taken = List<Text>()
      for name, hole in holes {
        if push_at(heads[side], name, hole) <= push_at(heads[1 - side], name, hole) { continue }
        saved += hole.brood
        if hole.group == "Empty" { taken.push(name) }
        if not "ABCXYZ".contains(name) and hole.width < 9 {
          nests[name] = Hole { ..hole, group: groups[side], width: hole.width + 1 }
        }
      }

      expect summaries[side][1]
        == " Nests taken: {if taken.is_empty() { "none" } else { taken.join(" ") }}"
      expect summaries[side][2] == " Brood saved: {saved}"
      totals[side] += saved
    }
  }

  expect transcript.contains("\nBrood saved: you {totals[0]}, rival {totals[1]}. ")
}

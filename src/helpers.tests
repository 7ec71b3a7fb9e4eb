// Short ways to write branches and plans in tests.
import random
import ./branch { Branch, Door, Letter, Side }
import ./level { Level, even_level }
import ./plan { Plan }

pub fn letter(name: u8) -> Letter { Int(name - 'A') }

// Puts these twigs at D, E, F and so on.
pub fn branch_with(twigs: [Door], level: Level = even_level) -> Branch {
  var made = Branch { level }
  for index, door in twigs { made.twigs[letter('D') + index] = door }
  made
}

// Any night's twigs, with up to three nests for each colony.
pub fn any_night(level: Level, edit rng: random.Rng) -> Branch {
  var nests = List<Door>()
  for owner in Side.all {
    for _ in 0..rng.below(4) {
      nests.push(Door { width: rng.between(5, 9), brood: rng.between(3, 8), owner })
    }
  }

  var twigs = Branch {}
  twigs.add_twigs(rng.between(1, 5), edit rng)
  branch_with(nests + twigs.owned_by(none).map(((_, door)) => door), level)
}

// Reads the posts of soldiers 1 to 6, as in "ABCAB-", where a dash is a soldier with no post.
pub fn plan_of(posts: Str) -> Plan {
  var made = Plan {}
  for index, name in posts.bytes {
    if name != '-' { made.posts[index] = letter(name) }
  }

  made
}

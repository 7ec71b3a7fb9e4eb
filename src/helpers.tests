// Short ways to write branches and plans in tests.
import ./branch { Branch, Door, Letter }
import ./level { Level, even_level }
import ./plan { Plan }

pub fn letter(name: u8) -> Letter { Int(name - 'A') }

// Puts these twigs at D, E, F and so on.
pub fn branch_with(twigs: [Door], level: Level = even_level) -> Branch {
  var made = Branch { level }
  for index, door in twigs { made.twigs[letter('D') + index] = door }
  made
}

// Reads the posts of soldiers 1 to 6, as in "ABCAB-", where a dash is a soldier with no post.
pub fn plan_of(posts: Str) -> Plan {
  var made = Plan {}
  for index, name in posts.bytes {
    if name != '-' { made.posts[index] = letter(name) }
  }

  made
}

// The branch that the two colonies share: its doors, who owns each one, and the level of play.
import random
import ./level { Level, even_level }

pub const letter_count = 26
pub const night_count = 5
pub const max_width = 9

// Three homes for each colony, and four fresh twigs on each of five nights, use up the alphabet.
const homes_each = 3
const twigs_per_night = 4

// A door's place in the alphabet, where A is 0.
pub type Letter = Int where 0 <= it < letter_count
pub type Night = Int where 1 <= it <= night_count
pub type Width = Int where 1 <= it <= max_width
pub type Brood = Int where 1 <= it <= 9

pub type Side = player | rival

pub fn Side.other(self) -> Side {
  match self {
    :player => :rival
    :rival => :player
  }
}

// A door with no owner is an empty twig's.
pub data Door { width: Width, brood: Brood, owner: Side? = none }

// A colony may stand at its own doors and at empty twigs.
pub fn Door.is_open_to(self, side: Side) -> Bool { @owner is none or @owner == side }

// The homes are 5, 7 and 9 wide, so that six soldiers can always fill them as 1+4, 2+5 and 3+6.
pub table home_door(letter: Letter) -> Door? {
  0    => Door { width: 5, brood: 3, owner: :player }
  1    => Door { width: 7, brood: 5, owner: :player }
  2    => Door { width: 9, brood: 6, owner: :player }
  23   => Door { width: 5, brood: 3, owner: :rival }
  24   => Door { width: 7, brood: 5, owner: :rival }
  25   => Door { width: 9, brood: 6, owner: :rival }
  else => none
}

pub fn is_home(letter: Letter) -> Bool { home_door(letter) is not none }

// This is all that decides which plans are legal, and what they're worth. Homes never change, so
// only the twigs are stored.
pub data Branch { level: Level = even_level, twigs: [Door?; letter_count] = [none; letter_count] }

pub fn Branch.door(self, letter: Letter) -> Door? { home_door(letter) else @twigs[letter] }

// Lists the doors that are on the branch, in the order of their letters.
pub fn Branch.doors(self) -> List<(Letter, Door)> {
  var doors = List<(Letter, Door)>()
  for letter in 0..letter_count {
    if @door(letter) is some(door) { doors.push((letter, door)) }
  }

  doors
}

// The doors that have this owner, among the letters before `end`.
pub spec fn Branch.owned_before(self, owner: Side?, end: Int) -> [(Letter, Door)] {
  decreases end
  claim every entry in result { @door(entry.0) == entry.1 and entry.1.owner == owner }
  claim every letter: Letter {
    if letter < end and @door(letter) is some(door) and door.owner == owner {
      result.has((letter, door))
    }
  }

  if end <= 0 { return [] }
  earlier = @owned_before(owner, end - 1)
  if end <= letter_count and @door(end - 1) is some(door) and door.owner == owner {
    earlier + [(end - 1, door)]
  } else {
    earlier
  }
}

// Lists a colony's doors, or with none, the empty twigs.
pub fn Branch.owned_by(self, owner: Side?) -> List<(Letter, Door)> {
  claim result == @owned_before(owner, letter_count)

  var owned = List<(Letter, Door)>()
  for letter in 0..letter_count {
    if @door(letter) is some(door) and door.owner == owner { owned.push((letter, door)) }
  }

  owned
}

// The night on which a twig with this letter arrives: D to G on the first, and T to W on the last.
pub spec fn arrival_night(letter: Letter) -> Int? {
  if 3 <= letter < 23 { (letter + 1) / 4 } else { none }
}

spec fn is_fresh_twig(door: Door, night: Night) -> Bool {
  least = match night {
    1 => 3
    2 | 3 => 4
    else => 5
  }

  door.owner is none and 4 <= door.width <= 8 and least <= door.brood <= least + 3
}

// The night's four twigs are all there, and no two are the same width.
pub spec fn Branch.has_twigs_of(self, night: Night) -> Bool {
  every letter: Letter {
    if arrival_night(letter) == night {
      @door(letter) is some(twig) and is_fresh_twig(twig, night) and every other: Letter {
        if arrival_night(other) == night and other != letter { @door(other)?.width != twig.width }
      }
    }
  }
}

// Adds the night's empty twigs. Their widths all differ, and later nights have room for more brood.
pub fn Branch.add_twigs(edit self, night: Night, edit rng: random.Rng) {
  claim @has_twigs_of(night) and @level == old @level
  claim every letter: Letter {
    if arrival_night(letter) != night { @door(letter) == (old self).door(letter) }
  }

  var widths: [Width; 5] = [4, 5, 6, 7, 8]
  rng.shuffle(edit widths)
  first = homes_each + (night - 1) * twigs_per_night
  for index in 0..twigs_per_night {
    @twigs[first + index] = Door { width: widths[index], brood: rng.between(3, 6) + night / 2 }
  }
}

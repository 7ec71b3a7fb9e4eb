// The ladder of levels. A level decides which soldiers each colony has, and nothing else.
import ./branch { Side }
import ./plan { Soldier, soldier_count }

pub type Level = Int where 1 <= it <= 6

// Here both colonies have all six soldiers.
pub const even_level: Level = 5

pub table has_soldier(level: Level, side: Side, soldier: Soldier) -> Bool {
  1 | :rival  | 2 or 4 => false
  2 | :rival  | 1      => false
  3 | :rival  | 4      => false
  4 | :rival  | 2      => false
  6 | :rival  | 4      => false
  6 | :player | 6      => false
  _ | _       | _      => true
}

// Lists a colony's soldiers, narrowest first.
pub fn soldiers_of(level: Level, side: Side) -> List<Soldier> {
  var soldiers = List<Soldier>()
  for soldier in 1..=soldier_count {
    if has_soldier(level, side, soldier) { soldiers.push(soldier) }
  }

  soldiers
}

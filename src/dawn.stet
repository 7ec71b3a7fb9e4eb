// What comes of a night: which doors hold, who takes each twig, and the brood that's saved.
import ./branch { Branch, Door, Letter, Side, is_home, letter_count, max_width }
import ./plan { Heads, Plan }

// How hard these heads push for an empty twig. Heads that leave a gap count for nothing, a lone
// head counts for 1, and a pair counts for its wider head, which is at least 2.
pub fn strength(heads: Heads, door: Door) -> Int {
  if not heads.fill(door) { 0 } else if heads.count == 1 { 1 } else { heads.widest }
}

pub type Outcome = held(Side) | raided(Side) | taken(Side) | deadlocked | unclaimed

// Says whose brood is safe behind the door.
pub fn Outcome.holder(self) -> Side? {
  match self {
    :held(side) | :taken(side) => side
    :raided(_) | :deadlocked | :unclaimed => none
  }
}

// The branch as it was at dusk, and the plans that were played on it.
pub data Dawn { branch: Branch, player: Plan, rival: Plan }

pub fn Dawn.plan_of(self, side: Side) -> Plan {
  match side {
    :player => @player
    :rival => @rival
  }
}

pub fn Dawn.outcome(self, letter: Letter, door: Door) -> Outcome {
  // Nobody gets a door without filling it exactly, or gets one that the other colony keeps.
  claim if result.holder() is some(side) {
    @plan_of(side).width_at(letter) == door.width and door.keeper != side.other()
  }

  // A colony that fills a door gets it if it's their own, or a twig that the others didn't fill.
  claim every side: Side {
    if @plan_of(side).width_at(letter) == door.width {
      (if door.keeper == side { result == :held(side) })
        and (if door.keeper is none and @plan_of(side.other()).width_at(letter) != door.width {
          result == :taken(side)
        })
    }
  }

  if door.keeper is some(side) {
    return if @plan_of(side).heads_at(letter).fill(door) { :held(side) } else { :raided(side) }
  }

  player = strength(@player.heads_at(letter), door)
  rival = strength(@rival.heads_at(letter), door)
  if player > rival { return :taken(:player) }
  if rival > player { return :taken(:rival) }
  if player > 0 { :deadlocked } else { :unclaimed }
}

fn Dawn.brood_saved_at(self, letter: Letter, side: Side) -> Int {
  door = @branch.door(letter) else return 0
  if @outcome(letter, door).holder() == side { door.brood } else { 0 }
}

pub fn Dawn.brood_saved(self, side: Side) -> Int {
  var saved = 0
  for letter in 0..letter_count { saved += @brood_saved_at(letter, side) }
  saved
}

// A nest's doorway wears wider each day, and the twig splits when it can't get any wider.
pub fn will_split(letter: Letter, door: Door) -> Bool {
  not is_home(letter) and door.width == max_width
}

// Only the twigs that were held or taken are still there for the next night.
pub fn Dawn.next_branch(self) -> Branch {
  var next = Branch {}
  for letter, twig in @branch.twigs {
    door = twig else continue
    if @outcome(letter, door).holder() is some(side) and not will_split(letter, door) {
      next.twigs[letter] = Door { ..door, width: door.width + 1, keeper: side }
    }
  }

  next
}

// A twig's fate depends on the heads there, and not on which colony they belong to.
pub proof fn neither_colony_is_favored(played: Dawn, letter: Letter, twig: Door, side: Side) {
  require twig.keeper is none

  spec swapped = Dawn { ..played, player: played.rival, rival: played.player }
  claim (played.outcome(letter, twig) == :taken(side))
    == (swapped.outcome(letter, twig) == :taken(side.other()))
}

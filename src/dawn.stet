// What comes of a night: which doors hold, who takes each twig, and the brood that's saved.
import ./branch { Branch, Door, Letter, Side, is_home, letter_count, max_width }
import ./plan { Heads, Plan, Soldier }

// How hard these heads push for an empty twig. Heads that leave a gap count for nothing, a lone
// head counts for 1, and a pair counts for its wider head, which is at least 2.
pub fn strength(heads: Heads, door: Door) -> Int {
  if not heads.fill(door) { 0 } else if heads.count == 1 { 1 } else { heads.widest }
}

pub type Outcome = held(Side) | raided(Side) | taken(Side) | deadlocked | unclaimed

// Says whose brood is safe behind the door.
pub fn Outcome.holder(self) -> Side? {
  match self {
    :held(side) | :taken(side) => side
    :raided(_) | :deadlocked | :unclaimed => none
  }
}

// The branch as it was at dusk, and the plans that were played on it.
pub data Dawn { branch: Branch, player: Plan, rival: Plan }

pub fn Dawn.plan_of(self, side: Side) -> Plan {
  match side {
    :player => @player
    :rival => @rival
  }
}

spec fn Dawn.fills(self, side: Side, letter: Letter, door: Door) -> Bool {
  @plan_of(side).width_at(letter) == door.width
}

// A pair beats a lone head, and between pairs the widest head wins.
spec fn is_better_fit(ours: Plan, theirs: Plan, letter: Letter) -> Bool {
  if ours.count_at(letter) < 2 { return false }
  if theirs.count_at(letter) < 2 { return true }
  any our: Soldier {
    ours.post_of(our) == letter and every their: Soldier {
      if theirs.post_of(their) == letter { their < our }
    }
  }
}

// The rule for who holds or takes a door, as the help gives it. It's the same for both colonies.
pub spec fn Dawn.wins(self, side: Side, letter: Letter, door: Door) -> Bool {
  if not @fills(side, letter, door) { return false }
  if door.owner is some(owner) { return owner == side }
  not @fills(side.other(), letter, door)
    or is_better_fit(@plan_of(side), @plan_of(side.other()), letter)
}

// This checks `wins` itself, against the rule for doors in other words.
pub proof fn doors_go_to_exact_fits(played: Dawn, side: Side, letter: Letter, door: Door) {
  spec we_fill = played.plan_of(side).width_at(letter) == door.width
  spec they_fill = played.plan_of(side.other()).width_at(letter) == door.width

  // Nobody gets a door without filling it exactly, or gets one that the other colony owns.
  claim if played.wins(side, letter, door) { we_fill and door.owner != side.other() }

  // A colony that fills a door gets it if it's their own, or a twig that the others didn't fill.
  claim if we_fill and (door.owner == side or (door.owner is none and not they_fill)) {
    played.wins(side, letter, door)
  }
}

pub fn Dawn.outcome(self, letter: Letter, door: Door) -> Outcome {
  claim every side: Side { (result.holder() == side) == @wins(side, letter, door) }
  claim match result {
    :held(side) | :raided(side) => door.owner == side
    :taken(_) => door.owner is none
    :deadlocked =>
      door.owner is none and @fills(:player, letter, door) and @fills(:rival, letter, door)
    :unclaimed =>
      door.owner is none and not @fills(:player, letter, door) and not @fills(:rival, letter, door)
  }

  if door.owner is some(side) {
    return if @plan_of(side).heads_at(letter).fill(door) { :held(side) } else { :raided(side) }
  }

  player = strength(@player.heads_at(letter), door)
  rival = strength(@rival.heads_at(letter), door)
  if player > rival { return :taken(:player) }
  if rival > player { return :taken(:rival) }
  if player > 0 { :deadlocked } else { :unclaimed }
}

pub spec fn Dawn.brood_won_at(self, letter: Int, side: Side) -> Int {
  if 0 <= letter < letter_count
      and @branch.door(letter) is some(door)
      and @wins(side, letter, door) {
    door.brood
  } else {
    0
  }
}

// All the brood behind the doors that a colony wins.
pub spec fn Dawn.brood_won(self, side: Side) -> Int {
  range_list(0, letter_count).sum(letter => @brood_won_at(letter, side))
}

// The player's brood less the rival's.
pub spec fn Dawn.lead(self) -> Int { @brood_won(:player) - @brood_won(:rival) }

fn Dawn.brood_saved_at(self, letter: Letter, side: Side) -> Int {
  claim result == @brood_won_at(letter, side)

  door = @branch.door(letter) else return 0
  if @outcome(letter, door).holder() == side { door.brood } else { 0 }
}

pub fn Dawn.brood_saved(self, side: Side) -> Int {
  claim result == @brood_won(side)

  var saved = 0
  for letter in 0..letter_count { saved += @brood_saved_at(letter, side) }
  saved
}

// A nest's doorway wears wider each day, and the twig splits when it can't get any wider.
pub fn will_split(letter: Letter, door: Door) -> Bool {
  not is_home(letter) and door.width == max_width
}

// What's left of tonight's door by tomorrow. A home stays as it is. Any other door goes to the
// colony that won it, 1 wider, unless it's already 9 wide, and is otherwise gone.
pub spec fn Dawn.door_tomorrow(self, letter: Letter) -> Door? {
  door = try @branch.door(letter)
  if letter < 3 or letter >= 23 { return door }
  if door.width >= 9 { return none }
  worn = Door { width: door.width + 1, brood: door.brood }
  if @wins(:player, letter, door) { return Door { ..worn, owner: :player } }
  if @wins(:rival, letter, door) { return Door { ..worn, owner: :rival } }
  none
}

// Only the twigs that were held or taken are still there for the next night.
pub fn Dawn.next_branch(self) -> Branch {
  claim every letter: Letter { result.door(letter) == @door_tomorrow(letter) }
  claim result.level == @branch.level

  var next = Branch { level: @branch.level }
  for letter, twig in @branch.twigs {
    door = twig else continue
    if @outcome(letter, door).holder() is some(side) and not will_split(letter, door) {
      next.twigs[letter] = Door { ..door, width: door.width + 1, owner: side }
    }
  }

  next
}

// A twig's fate depends on the heads there, and not on which colony they belong to.
pub proof fn neither_colony_is_favored(played: Dawn, letter: Letter, twig: Door, side: Side) {
  require twig.owner is none

  spec swapped = Dawn { ..played, player: played.rival, rival: played.player }
  claim (played.outcome(letter, twig) == :taken(side))
    == (swapped.outcome(letter, twig) == :taken(side.other()))
}

// No brood is counted for both colonies, and a door of a colony's own never goes to the other.
pub proof fn no_door_is_shared_or_stolen(played: Dawn, letter: Letter, door: Door, side: Side) {
  claim not (played.wins(side, letter, door) and played.wins(side.other(), letter, door))
  claim if played.branch.door(letter) == door
      and door.owner == side
      and played.door_tomorrow(letter) is some(next) {
    next.owner == side
  }
}

// What comes of a night: which doors hold, who takes each twig, and the brood that's saved.
import ./branch { Branch, Door, Letter, Side, is_home, letter_count, max_width }
import ./plan { Heads, Plan, Soldier }

// How hard these heads push for an empty twig. Heads that leave a gap count for nothing, a lone
// head counts for 1, and a pair counts for its wider head, which is at least 2.
pub fn strength(heads: Heads, door: Door) -> Int {
  if not heads.fill(door) { 0 } else if heads.count == 1 { 1 } else { heads.widest }
}

pub type Outcome = held(Side) | raided(Side) | taken(Side) | deadlocked | unclaimed

// Says whose brood is safe behind the door.
pub fn Outcome.holder(self) -> Side? {
  match self {
    :held(side) | :taken(side) => side
    :raided(_) | :deadlocked | :unclaimed => none
  }
}

// The branch as it was at dusk, and the plans that were played on it.
pub data Dawn { branch: Branch, player: Plan, rival: Plan }

pub fn Dawn.plan_of(self, side: Side) -> Plan {
  match side {
    :player => @player
    :rival => @rival
  }
}

spec fn Dawn.fills(self, side: Side, letter: Letter, door: Door) -> Bool {
  @plan_of(side).width_at(letter) == door.width
}

// A pair beats a lone head, and between pairs the widest head wins.
spec fn is_better_fit(ours: Plan, theirs: Plan, letter: Letter) -> Bool {
  if ours.count_at(letter) < 2 { return false }
  if theirs.count_at(letter) < 2 { return true }
  any our: Soldier {
    ours.post_of(our) == letter and every their: Soldier {
      if theirs.post_of(their) == letter { their < our }
    }
  }
}

// The rule for who holds or takes a door, as the help gives it. It's the same for both colonies.
pub spec fn Dawn.wins(self, side: Side, letter: Letter, door: Door) -> Bool {
  if not @fills(side, letter, door) { return false }
  if door.owner is some(owner) { return owner == side }
  not @fills(side.other(), letter, door)
    or is_better_fit(@plan_of(side), @plan_of(side.other()), letter)
}

pub fn Dawn.outcome(self, letter: Letter, door: Door) -> Outcome {
  claim every side: Side { (result.holder() == side) == @wins(side, letter, door) }
  claim match result {
    :held(side) | :raided(side) => door.owner == side
    :taken(_) => door.owner is none
    :deadlocked =>
      door.owner is none and @fills(:player, letter, door) and @fills(:rival, letter, door)
    :unclaimed =>
      door.owner is none and not @fills(:player, letter, door) and not @fills(:rival, letter, door)
  }

  // Nobody gets a door without filling it exactly, or gets one that the other colony owns.
  claim if result.holder() is some(side) {
    @plan_of(side).width_at(letter) == door.width and door.owner != side.other()
  }

  // A colony that fills a door gets it if it's their own, or a twig that the others didn't fill.
  claim every side: Side {
    if @plan_of(side).width_at(letter) == door.width {
      (if door.owner == side { result == :held(side) })
        and (if door.owner is none and @plan_of(side.other()).width_at(letter) != door.width {
          result == :taken(side)
        })
    }
  }

  if door.owner is some(side) {
    return if @plan_of(side).heads_at(letter).fill(door) { :held(side) } else { :raided(side) }
  }

  player = strength(@player.heads_at(letter), door)
  rival = strength(@rival.heads_at(letter), door)
  if player > rival { return :taken(:player) }
  if rival > player { return :taken(:rival) }
  if player > 0 { :deadlocked } else { :unclaimed }
}

spec fn Dawn.brood_won_at(self, letter: Int, side: Side) -> Int {
  if 0 <= letter < letter_count
      and @branch.door(letter) is some(door)
      and @wins(side, letter, door) {
    door.brood
  } else {
    0
  }
}

// All the brood behind the doors that a colony wins.
pub spec fn Dawn.brood_won(self, side: Side) -> Int {
  range_list(0, letter_count).sum(letter => @brood_won_at(letter, side))
}

fn Dawn.brood_saved_at(self, letter: Letter, side: Side) -> Int {
  claim result == @brood_won_at(letter, side)

  door = @branch.door(letter) else return 0
  if @outcome(letter, door).holder() == side { door.brood } else { 0 }
}

pub fn Dawn.brood_saved(self, side: Side) -> Int {
  claim result == @brood_won(side)

  var saved = 0
  for letter in 0..letter_count { saved += @brood_saved_at(letter, side) }
  saved
}

// A nest's doorway wears wider each day, and the twig splits when it can't get any wider.
pub fn will_split(letter: Letter, door: Door) -> Bool {
  not is_home(letter) and door.width == max_width
}

// What's left of tonight's door by tomorrow. A home stays as it is. Any other door goes to the
// colony that won it, 1 wider, unless it's already 9 wide, and is otherwise gone.
pub spec fn Dawn.door_tomorrow(self, letter: Letter) -> Door? {
  door = try @branch.door(letter)
  if letter < 3 or letter >= 23 { return door }
  if door.width >= 9 { return none }
  worn = Door { width: door.width + 1, brood: door.brood }
  if @wins(:player, letter, door) { return Door { ..worn, owner: :player } }
  if @wins(:rival, letter, door) { return Door { ..worn, owner: :rival } }
  none
}

// Only the twigs that were held or taken are still there for the next night.
pub fn Dawn.next_branch(self) -> Branch {
  claim every letter: Letter { result.door(letter) == @door_tomorrow(letter) }
  claim result.level == @branch.level

  var next = Branch { level: @branch.level }
  for letter, twig in @branch.twigs {
    door = twig else continue
    if @outcome(letter, door).holder() is some(side) and not will_split(letter, door) {
      next.twigs[letter] = Door { ..door, width: door.width + 1, owner: side }
    }
  }

  next
}

// A twig's fate depends on the heads there, and not on which colony they belong to.
pub proof fn neither_colony_is_favored(played: Dawn, letter: Letter, twig: Door, side: Side) {
  require twig.owner is none

  spec swapped = Dawn { ..played, player: played.rival, rival: played.player }
  claim (played.outcome(letter, twig) == :taken(side))
    == (swapped.outcome(letter, twig) == :taken(side.other()))
}

// No brood is counted for both colonies, and a door of a colony's own never goes to the other.
pub proof fn no_door_is_shared_or_stolen(played: Dawn, letter: Letter, door: Door, side: Side) {
  claim not (played.wins(side, letter, door) and played.wins(side.other(), letter, door))
  claim if played.branch.door(letter) == door
      and door.owner == side
      and played.door_tomorrow(letter) is some(next) {
    next.owner == side
  }
}

spec fn brood_held_at(plan: Plan, branch: Branch, side: Side, letter: Int) -> Int {
  if 0 <= letter < letter_count
      and branch.door(letter) is some(door)
      and door.owner == side
      and plan.width_at(letter) == door.width {
    door.brood
  } else {
    0
  }
}

// The brood behind the colony's own doors that hold, among the letters before `end`.
pub spec fn brood_held_before(plan: Plan, branch: Branch, side: Side, end: Int) -> Int {
  decreases end

  if end <= 0 { return 0 }
  brood_held_before(plan, branch, side, end - 1) + brood_held_at(plan, branch, side, end - 1)
}

pub spec fn pushes_as_hard(plan: Plan, other: Plan, branch: Branch) -> Bool {
  every letter: Letter {
    if branch.door(letter) is some(door) and door.owner is none {
      strength(plan.heads_at(letter), door) >= strength(other.heads_at(letter), door)
    }
  }
}

// It holds at least as much brood as the other plan, and pushes at least as hard for every twig.
pub spec fn is_as_good(plan: Plan, other: Plan, branch: Branch, side: Side) -> Bool {
  brood_held_before(plan, branch, side, letter_count)
      >= brood_held_before(other, branch, side, letter_count)
    and pushes_as_hard(plan, other, branch)
}

// They hold the same total brood, and push equally hard for every twig.
pub spec fn are_alike(plan: Plan, other: Plan, branch: Branch, side: Side) -> Bool {
  is_as_good(plan, other, branch, side) and is_as_good(other, plan, branch, side)
}

// The plan fills this nest of the colony's, and the nest won't split at dawn.
pub spec fn keeps_nest(plan: Plan, branch: Branch, side: Side, letter: Letter) -> Bool {
  door = branch.door(letter) else return false
  3 <= letter < 23 and door.owner == side and door.width < 9 and plan.width_at(letter) == door.width
}

// A nest is still there tomorrow just when its colony's plan keeps it, whatever the other one does.
pub proof fn kept_nests_last(played: Dawn, side: Side, letter: Letter, nest: Door) {
  require played.branch.door(letter) == nest and nest.owner == side and not is_home(letter)
  claim keeps_nest(played.plan_of(side), played.branch, side, letter)
    == (played.door_tomorrow(letter) is not none)
}

// It keeps all the nests that the other plan keeps, and another too.
pub spec fn keeps_more_nests(plan: Plan, other: Plan, branch: Branch, side: Side) -> Bool {
  (every letter: Letter {
    if keeps_nest(other, branch, side, letter) { keeps_nest(plan, branch, side, letter) }
  })
    and any letter: Letter {
      keeps_nest(plan, branch, side, letter) and not keeps_nest(other, branch, side, letter)
    }
}

// The plan gives up no nest for nothing.
pub spec fn wastes_no_nest(plan: Plan, branch: Branch, side: Side) -> Bool {
  every other: Plan {
    if other.is_legal(branch, side) and are_alike(other, plan, branch, side) {
      not keeps_more_nests(other, plan, branch, side)
    }
  }
}

// The player's brood less the rival's.
pub spec fn Dawn.lead(self) -> Int { @brood_won(:player) - @brood_won(:rival) }

// A plan that's as good as the one that was played would have led by as much.
pub proof fn as_good_leads_as_much(played: Dawn, plan: Plan) {
  require is_as_good(plan, played.player, played.branch, :player)
  claim Dawn { ..played, player: plan }.lead() >= played.lead()

  harder_push_leads_as_much(played, plan, letter_count)
}

// The player's lead at the letters before `end`, leaving out the player's own doors.
spec fn Dawn.lead_abroad(self, end: Int) -> Int {
  range_list(0, end).sum(letter => @brood_won_at(letter, :player))
    - range_list(0, end).sum(letter => @brood_won_at(letter, :rival))
    - brood_held_before(@player, @branch, :player, end)
}

proof fn harder_push_leads_as_much(played: Dawn, plan: Plan, end: Int) {
  require pushes_as_hard(plan, played.player, played.branch) and 0 <= end <= letter_count
  decreases end
  claim Dawn { ..played, player: plan }.lead_abroad(end) >= played.lead_abroad(end)

  if end > 0 {
    harder_push_leads_as_much(played, plan, end - 1)
    harder_push_leads_at(played, plan, end - 1)
  }
}

proof fn harder_push_leads_at(played: Dawn, plan: Plan, letter: Letter) {
  require pushes_as_hard(plan, played.player, played.branch)

  spec instead = Dawn { ..played, player: plan }
  claim instead.brood_won_at(letter, :rival) <= played.brood_won_at(letter, :rival)
  claim instead.brood_won_at(letter, :player) - brood_held_at(plan, played.branch, :player, letter)
    >= played.brood_won_at(letter, :player)
      - brood_held_at(played.player, played.branch, :player, letter)
}

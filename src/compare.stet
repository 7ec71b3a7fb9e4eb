// When one of a colony's plans is as good as another, and which plans are worth playing at all.
//
// Those are the sound plans. Between them they're as good as every legal plan, and none gives
// something up for nothing. The rival, a hint and the coach all choose from them.
//
// The spec functions come first, and define the words. The running code follows, and where a method
// of RatedPlan has a spec function's name, that's its spec. The lemmas come last.
import ./branch { Branch, Door, Letter, Side, is_home, letter_count }
import ./dawn { Dawn, strength, will_split }
import ./home { staying_home_is_legal }
import ./plan { Plan, legal_plans }

// The words

spec fn brood_held_at(plan: Plan, branch: Branch, side: Side, letter: Int) -> Int {
  if 0 <= letter < letter_count
      and branch.door(letter) is some(door)
      and door.owner == side
      and plan.width_at(letter) == door.width {
    door.brood
  } else {
    0
  }
}

// The brood behind the colony's own doors that hold, among the letters before `end`.
spec fn brood_held_before(plan: Plan, branch: Branch, side: Side, end: Int) -> Int {
  decreases end

  if end <= 0 { return 0 }
  brood_held_before(plan, branch, side, end - 1) + brood_held_at(plan, branch, side, end - 1)
}

spec fn pushes_as_hard(plan: Plan, other: Plan, branch: Branch) -> Bool {
  every letter: Letter {
    if branch.door(letter) is some(door) and door.owner is none {
      strength(plan.heads_at(letter), door) >= strength(other.heads_at(letter), door)
    }
  }
}

// It holds at least as much brood as the other plan, and pushes at least as hard for every twig.
pub spec fn is_as_good(plan: Plan, other: Plan, branch: Branch, side: Side) -> Bool {
  brood_held_before(plan, branch, side, letter_count)
      >= brood_held_before(other, branch, side, letter_count)
    and pushes_as_hard(plan, other, branch)
}

// They hold the same total brood, and push equally hard for every twig.
spec fn are_alike(plan: Plan, other: Plan, branch: Branch, side: Side) -> Bool {
  is_as_good(plan, other, branch, side) and is_as_good(other, plan, branch, side)
}

// The plan fills this nest of the colony's, and the nest won't split at dawn.
spec fn keeps_nest(plan: Plan, branch: Branch, side: Side, letter: Letter) -> Bool {
  door = branch.door(letter) else return false
  3 <= letter < 23 and door.owner == side and door.width < 9 and plan.width_at(letter) == door.width
}

// It keeps all the nests that the other plan keeps, and another too.
spec fn keeps_more_nests(plan: Plan, other: Plan, branch: Branch, side: Side) -> Bool {
  (every letter: Letter {
    if keeps_nest(other, branch, side, letter) { keeps_nest(plan, branch, side, letter) }
  })
    and any letter: Letter {
      keeps_nest(plan, branch, side, letter) and not keeps_nest(other, branch, side, letter)
    }
}

// The plan gives up no nest for nothing.
pub spec fn wastes_no_nest(plan: Plan, branch: Branch, side: Side) -> Bool {
  every other: Plan {
    if other.is_legal(branch, side) and are_alike(other, plan, branch, side) {
      not keeps_more_nests(other, plan, branch, side)
    }
  }
}

// It's as good as the other plan, and if they're alike, the other doesn't keep more nests.
spec fn stands_in_for(plan: Plan, other: Plan, branch: Branch, side: Side) -> Bool {
  is_as_good(plan, other, branch, side)
    and not (is_as_good(other, plan, branch, side) and keeps_more_nests(other, plan, branch, side))
}

spec fn has_stand_in(sound: [RatedPlan], plan: Plan, branch: Branch, side: Side) -> Bool {
  any rated in sound { stands_in_for(rated.plan, plan, branch, side) }
}

// Each is legal and rated truly, and none is as good as another, so no two are alike.
spec fn are_all_needed(sound: [RatedPlan], branch: Branch, side: Side) -> Bool {
  (every rated in sound {
    rated.is_true_on(branch, side) and rated.plan.is_legal(branch, side)
  })
    and every i in 0..sound.size, j in 0..sound.size {
      if i != j { not is_as_good(sound[i].plan, sound[j].plan, branch, side) }
    }
}

// The running code

// A plan, with all that decides its score: the brood behind its own doors that hold, and how hard
// it pushes for each empty twig.
pub data RatedPlan { plan: Plan, brood_held: Int, strengths: List<Int> }

// `own` and `twigs` are the colony's doors and the empty twigs.
fn RatedPlan.new(plan: Plan, own: [(Letter, Door)], twigs: [(Letter, Door)]) -> RatedPlan {
  claim result.plan == plan and result.is_true_to(own, twigs)

  strengths = twigs.map(((letter, door)) => strength(plan.heads_at(letter), door))
  brood_held = own.sum(((letter, door)) => {
    if plan.heads_at(letter).fill(door) { Int(door.brood) } else { 0 }
  })

  RatedPlan { plan, brood_held, strengths }
}

// The lemma `ratings_compare_as_plans` shows that this meets its spec.
fn RatedPlan.is_as_good(self, other: RatedPlan) -> Bool {
  @brood_held >= other.brood_held
    and every index in 0..@strengths.size { @strengths[index] >= other.strengths[index] }
}

fn RatedPlan.keeps_nest(self, branch: Branch, side: Side, letter: Letter) -> Bool {
  claim result == keeps_nest(@plan, branch, side, letter)

  door = branch.door(letter) else return false
  door.owner == side
    and not is_home(letter)
    and not will_split(letter, door)
    and @plan.heads_at(letter).fill(door)
}

fn RatedPlan.keeps_more_nests(self, other: RatedPlan, branch: Branch, side: Side) -> Bool {
  claim result == keeps_more_nests(@plan, other.plan, branch, side)

  var keeps_another = false
  for letter in 0..letter_count {
    ours = @keeps_nest(branch, side, letter)
    theirs = other.keeps_nest(branch, side, letter)
    if theirs and not ours { return false }
    if ours and not theirs { keeps_another = true }
  }

  keeps_another
}

// Lists the sound plans, with just one of any that are alike. There are about twenty.
pub fn sound_plans(branch: Branch, side: Side) -> List<RatedPlan> {
  claim result.size > 0
  claim every rated in result { rated.plan.is_legal(branch, side) }
  claim every rated in result { wastes_no_nest(rated.plan, branch, side) }
  claim every plan: Plan {
    if plan.is_legal(branch, side) {
      any rated in result { is_as_good(rated.plan, plan, branch, side) }
    }
  }

  own = branch.owned_by(side)
  twigs = branch.owned_by(none)
  plans = legal_plans(branch, side)
  var sound = List<RatedPlan>()
  for done, plan in plans {
    // The list has no plan to spare, and yet it has a stand-in for every plan so far.
    invariant are_all_needed(sound, branch, side)
    invariant every earlier in plans[..done] { has_stand_in(sound, earlier, branch, side) }

    consider(edit sound, RatedPlan(plan, own, twigs), branch, side)
  }

  proof staying_home_is_legal(branch)
  proof needed_plans_waste_no_nest(sound, branch, side)
  sound
}

// Adds a plan to those that are sound so far, unless one of them can stand in for it, and drops
// those that it's as good as.
fn consider(edit sound: List<RatedPlan>, take next: RatedPlan, branch: Branch, side: Side) {
  proved require next.is_true_on(branch, side) and next.plan.is_legal(branch, side)
  proved require are_all_needed(sound, branch, side)
  claim are_all_needed(sound, branch, side)
  claim has_stand_in(sound, next.plan, branch, side)
  claim every plan: Plan {
    if has_stand_in(old sound, plan, branch, side) { has_stand_in(sound, plan, branch, side) }
  }

  proof dropping_loses_nothing(sound, next, branch, side)
  if sound.find_where(other => other.is_as_good(next)) is some(index) {
    // One that's alike and keeps more nests takes the other's place, and so its chance in a mix.
    if next.is_as_good(sound[index]) and next.keeps_more_nests(sound[index], branch, side) {
      sound[index] = next
    }
  } else {
    sound.retain(other => not next.is_as_good(other))
    sound.push(next)
  }
}

// Lemmas: comparing ratings is the same as comparing plans

spec fn brood_filled(plan: Plan, doors: [(Letter, Door)]) -> Int {
  doors.sum(((letter, door)) => if plan.width_at(letter) == door.width { door.brood } else { 0 })
}

spec fn RatedPlan.is_true_to(self, own: [(Letter, Door)], twigs: [(Letter, Door)]) -> Bool {
  @brood_held == brood_filled(@plan, own)
    and @strengths.size == twigs.size
    and every index in 0..twigs.size {
      @strengths[index] == strength(@plan.heads_at(twigs[index].0), twigs[index].1)
    }
}

spec fn RatedPlan.is_true_on(self, branch: Branch, side: Side) -> Bool {
  @is_true_to(branch.owned_before(side, letter_count), branch.owned_before(none, letter_count))
}

proof fn ratings_compare_as_plans(ours: RatedPlan, theirs: RatedPlan, branch: Branch, side: Side) {
  require ours.is_true_on(branch, side) and theirs.is_true_on(branch, side)
  claim ours.is_as_good(theirs) == is_as_good(ours.plan, theirs.plan, branch, side)

  own_doors_add_up(ours.plan, branch, side, letter_count)
  own_doors_add_up(theirs.plan, branch, side, letter_count)
}

proof fn own_doors_add_up(plan: Plan, branch: Branch, side: Side, end: Int) {
  require 0 <= end <= letter_count
  decreases end
  claim brood_filled(plan, branch.owned_before(side, end))
    == brood_held_before(plan, branch, side, end)

  if end > 0 { own_doors_add_up(plan, branch, side, end - 1) }
}

// Lemmas: no plan is dropped without a stand-in, and no nest is wasted

// What `consider` relies on, for the next plan and each that it's compared with.
proof fn dropping_loses_nothing(sound: [RatedPlan], next: RatedPlan, branch: Branch, side: Side) {
  require next.is_true_on(branch, side) and every rated in sound { rated.is_true_on(branch, side) }
  claim every rated in sound {
    rated.is_as_good(next) == is_as_good(rated.plan, next.plan, branch, side)
      and next.is_as_good(rated) == is_as_good(next.plan, rated.plan, branch, side)
  } by {
    ratings_compare_as_plans(rated, next, branch, side)
  }

  // If it displaces another plan, it stands in for all that the other did, and for itself.
  claim every rated in sound, other: Plan {
    if is_as_good(next.plan, rated.plan, branch, side)
        and not stands_in_for(rated.plan, next.plan, branch, side)
        and stands_in_for(rated.plan, other, branch, side) {
      stands_in_for(next.plan, other, branch, side)
    }
  }

  claim stands_in_for(next.plan, next.plan, branch, side)
}

// Only a sound plan itself can stand in for one that's alike, since no other is as good as it.
proof fn needed_plans_waste_no_nest(sound: [RatedPlan], branch: Branch, side: Side) {
  require are_all_needed(sound, branch, side)
  require every plan: Plan {
    if plan.is_legal(branch, side) { has_stand_in(sound, plan, branch, side) }
  }

  claim every index in 0..sound.size { wastes_no_nest(sound[index].plan, branch, side) }
}

// Lemmas: the words mean what they say at dawn

// A nest is still there tomorrow just when its colony's plan keeps it, whatever the other one does.
pub proof fn kept_nests_last(played: Dawn, side: Side, letter: Letter, nest: Door) {
  require played.branch.door(letter) == nest and nest.owner == side and not is_home(letter)
  claim keeps_nest(played.plan_of(side), played.branch, side, letter)
    == (played.door_tomorrow(letter) is not none)
}

// A plan that's as good as the one that was played would have led by as much.
pub proof fn as_good_leads_as_much(played: Dawn, plan: Plan) {
  require is_as_good(plan, played.player, played.branch, :player)
  claim Dawn { ..played, player: plan }.lead() >= played.lead()

  harder_push_leads_as_much(played, plan, letter_count)
}

// The player's lead at the letters before `end`, leaving out the player's own doors.
spec fn lead_abroad(played: Dawn, end: Int) -> Int {
  range_list(0, end).sum(letter => played.brood_won_at(letter, :player))
    - range_list(0, end).sum(letter => played.brood_won_at(letter, :rival))
    - brood_held_before(played.player, played.branch, :player, end)
}

proof fn harder_push_leads_as_much(played: Dawn, plan: Plan, end: Int) {
  require pushes_as_hard(plan, played.player, played.branch) and 0 <= end <= letter_count
  decreases end
  claim lead_abroad(Dawn { ..played, player: plan }, end) >= lead_abroad(played, end)

  if end > 0 {
    harder_push_leads_as_much(played, plan, end - 1)
    harder_push_leads_at(played, plan, end - 1)
  }
}

proof fn harder_push_leads_at(played: Dawn, plan: Plan, letter: Letter) {
  require pushes_as_hard(plan, played.player, played.branch)

  spec instead = Dawn { ..played, player: plan }
  claim instead.brood_won_at(letter, :rival) <= played.brood_won_at(letter, :rival)
  claim instead.brood_won_at(letter, :player) - brood_held_at(plan, played.branch, :player, letter)
    >= played.brood_won_at(letter, :player)
      - brood_held_at(played.player, played.branch, :player, letter)
}

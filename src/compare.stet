// When one of a colony's plans is as good as another, and which plans are worth playing at all.
import ./branch { Branch, Door, Letter, Side, is_home, letter_count }
import ./dawn { Dawn, strength, will_split }
import ./plan { Plan, legal_plans, staying_home_is_legal }

spec fn brood_held_at(plan: Plan, branch: Branch, side: Side, letter: Int) -> Int {
  if 0 <= letter < letter_count
      and branch.door(letter) is some(door)
      and door.owner == side
      and plan.width_at(letter) == door.width {
    door.brood
  } else {
    0
  }
}

// The brood behind the colony's own doors that hold, among the letters before `end`.
pub spec fn brood_held_before(plan: Plan, branch: Branch, side: Side, end: Int) -> Int {
  decreases end

  if end <= 0 { return 0 }
  brood_held_before(plan, branch, side, end - 1) + brood_held_at(plan, branch, side, end - 1)
}

pub spec fn pushes_as_hard(plan: Plan, other: Plan, branch: Branch) -> Bool {
  every letter: Letter {
    if branch.door(letter) is some(door) and door.owner is none {
      strength(plan.heads_at(letter), door) >= strength(other.heads_at(letter), door)
    }
  }
}

// It holds at least as much brood as the other plan, and pushes at least as hard for every twig.
pub spec fn is_as_good(plan: Plan, other: Plan, branch: Branch, side: Side) -> Bool {
  brood_held_before(plan, branch, side, letter_count)
      >= brood_held_before(other, branch, side, letter_count)
    and pushes_as_hard(plan, other, branch)
}

// They hold the same total brood, and push equally hard for every twig.
pub spec fn are_alike(plan: Plan, other: Plan, branch: Branch, side: Side) -> Bool {
  is_as_good(plan, other, branch, side) and is_as_good(other, plan, branch, side)
}

// The plan fills this nest of the colony's, and the nest won't split at dawn.
pub spec fn keeps_nest(plan: Plan, branch: Branch, side: Side, letter: Letter) -> Bool {
  door = branch.door(letter) else return false
  3 <= letter < 23 and door.owner == side and door.width < 9 and plan.width_at(letter) == door.width
}

// A nest is still there tomorrow just when its colony's plan keeps it, whatever the other one does.
pub proof fn kept_nests_last(played: Dawn, side: Side, letter: Letter, nest: Door) {
  require played.branch.door(letter) == nest and nest.owner == side and not is_home(letter)
  claim keeps_nest(played.plan_of(side), played.branch, side, letter)
    == (played.door_tomorrow(letter) is not none)
}

// It keeps all the nests that the other plan keeps, and another too.
pub spec fn keeps_more_nests(plan: Plan, other: Plan, branch: Branch, side: Side) -> Bool {
  (every letter: Letter {
    if keeps_nest(other, branch, side, letter) { keeps_nest(plan, branch, side, letter) }
  })
    and any letter: Letter {
      keeps_nest(plan, branch, side, letter) and not keeps_nest(other, branch, side, letter)
    }
}

// The plan gives up no nest for nothing.
pub spec fn wastes_no_nest(plan: Plan, branch: Branch, side: Side) -> Bool {
  every other: Plan {
    if other.is_legal(branch, side) and are_alike(other, plan, branch, side) {
      not keeps_more_nests(other, plan, branch, side)
    }
  }
}

// A plan, with all that decides its score: the brood behind its own doors that hold, and how hard
// it pushes for each empty twig.
pub data Candidate { plan: Plan, brood_held: Int, strengths: List<Int> }

// It holds at least as much brood as the other, and pushes at least as hard for every twig.
fn Candidate.is_as_good_as(self, other: Candidate) -> Bool {
  @brood_held >= other.brood_held
    and every index in 0..@strengths.size { @strengths[index] >= other.strengths[index] }
}

// `own` and `twigs` are the colony's doors and the empty twigs.
fn Candidate.new(plan: Plan, own: [(Letter, Door)], twigs: [(Letter, Door)]) -> Candidate {
  claim result.plan == plan and result.is_true_to(own, twigs)

  strengths = twigs.map(((letter, door)) => strength(plan.heads_at(letter), door))
  brood_held = own.sum(((letter, door)) => {
    if plan.heads_at(letter).fill(door) { Int(door.brood) } else { 0 }
  })

  Candidate { plan, brood_held, strengths }
}

spec fn brood_filled(plan: Plan, doors: [(Letter, Door)]) -> Int {
  doors.sum(((letter, door)) => if plan.width_at(letter) == door.width { door.brood } else { 0 })
}

spec fn Candidate.is_true_to(self, own: [(Letter, Door)], twigs: [(Letter, Door)]) -> Bool {
  @brood_held == brood_filled(@plan, own)
    and @strengths.size == twigs.size
    and every index in 0..twigs.size {
      @strengths[index] == strength(@plan.heads_at(twigs[index].0), twigs[index].1)
    }
}

proof fn own_doors_add_up(plan: Plan, branch: Branch, side: Side, end: Int) {
  require 0 <= end <= letter_count
  decreases end
  claim brood_filled(plan, branch.owned_before(side, end))
    == brood_held_before(plan, branch, side, end)

  if end > 0 { own_doors_add_up(plan, branch, side, end - 1) }
}

spec fn Candidate.is_true_on(self, branch: Branch, side: Side) -> Bool {
  @is_true_to(branch.owned_before(side, letter_count), branch.owned_before(none, letter_count))
}

// Comparing two candidates is the same as comparing their plans on the branch.
proof fn candidates_compare_as_plans(
  ours: Candidate,
  theirs: Candidate,
  branch: Branch,
  side: Side,
) {
  require ours.is_true_on(branch, side) and theirs.is_true_on(branch, side)
  claim ours.is_as_good_as(theirs) == is_as_good(ours.plan, theirs.plan, branch, side)

  own_doors_add_up(ours.plan, branch, side, letter_count)
  own_doors_add_up(theirs.plan, branch, side, letter_count)
}

// Says whether this is a nest of the colony's that the plan keeps for tomorrow.
fn keeps(plan: Plan, branch: Branch, side: Side, letter: Letter) -> Bool {
  door = branch.door(letter) else return false
  door.owner == side
    and not is_home(letter)
    and not will_split(letter, door)
    and plan.heads_at(letter).fill(door)
}

// Says whether the plan keeps all the nests that the other keeps, and another too.
fn saves_a_nest(plan: Plan, other: Plan, branch: Branch, side: Side) -> Bool {
  claim result == keeps_more_nests(plan, other, branch, side)

  var saves = false
  for letter in 0..letter_count {
    ours = keeps(plan, branch, side, letter)
    theirs = keeps(other, branch, side, letter)
    if theirs and not ours { return false }
    if ours and not theirs { saves = true }
  }

  saves
}

// It's as good as the other plan, and if they're alike, the other doesn't keep more nests.
spec fn stands_in_for(plan: Plan, other: Plan, branch: Branch, side: Side) -> Bool {
  is_as_good(plan, other, branch, side)
    and not (is_as_good(other, plan, branch, side) and keeps_more_nests(other, plan, branch, side))
}

// A plan that's better than one that was kept, or alike with more nests, can take over from it.
proof fn takes_over(plan: Plan, kept: Plan, branch: Branch, side: Side) {
  claim if is_as_good(plan, kept, branch, side) and not stands_in_for(kept, plan, branch, side) {
    every other: Plan {
      if stands_in_for(kept, other, branch, side) { stands_in_for(plan, other, branch, side) }
    }
  }
}

// None is as good as another, so no two are alike.
spec fn are_all_needed(best: [Candidate], branch: Branch, side: Side) -> Bool {
  every i in 0..best.size, j in 0..best.size {
    if i != j { not is_as_good(best[i].plan, best[j].plan, branch, side) }
  }
}

// Only a candidate itself can stand in for a plan that's alike, since no other is as good as it.
proof fn needed_wastes_no_nest(best: [Candidate], index: Int, branch: Branch, side: Side) {
  require 0 <= index < best.size and are_all_needed(best, branch, side)
  require every plan: Plan {
    if plan.is_legal(branch, side) {
      any kept in best { stands_in_for(kept.plan, plan, branch, side) }
    }
  }

  claim wastes_no_nest(best[index].plan, branch, side)
}

// Leaves out each plan that another is as good as, so that none gives something up for nothing.
// Of plans that are alike, the first stays unless a later one saves a nest. That leaves about
// twenty.
pub fn candidates(branch: Branch, side: Side) -> List<Candidate> {
  claim every candidate in result { candidate.plan.is_legal(branch, side) }
  claim every candidate in result { wastes_no_nest(candidate.plan, branch, side) }
  claim result.size > 0
  claim every plan: Plan {
    if plan.is_legal(branch, side) {
      any candidate in result { is_as_good(candidate.plan, plan, branch, side) }
    }
  }

  proof staying_home_is_legal(branch)
  own = branch.owned_by(side)
  twigs = branch.owned_by(none)
  plans = legal_plans(branch, side)
  var best = List<Candidate>()
  for done, plan in plans {
    invariant every kept in best {
      kept.is_true_on(branch, side) and kept.plan.is_legal(branch, side)
    }

    invariant are_all_needed(best, branch, side)
    invariant every earlier in plans[..done] {
      any kept in best { stands_in_for(kept.plan, earlier, branch, side) }
    }

    candidate = Candidate(plan, own, twigs)
    prove every other in best {
      other.is_as_good_as(candidate) == is_as_good(other.plan, plan, branch, side)
        and candidate.is_as_good_as(other) == is_as_good(plan, other.plan, branch, side)
    } by {
      // Whichever of the two is dropped below, the one that stays is as good.
      candidates_compare_as_plans(other, candidate, branch, side)
      candidates_compare_as_plans(candidate, other, branch, side)
    }

    // If this plan displaces another, it stands in for all that the other did, and for itself.
    prove every kept in best, other: Plan {
      if is_as_good(plan, kept.plan, branch, side)
          and not stands_in_for(kept.plan, plan, branch, side)
          and stands_in_for(kept.plan, other, branch, side) {
        stands_in_for(plan, other, branch, side)
      }
    } by {
      takes_over(plan, kept.plan, branch, side)
    }

    prove stands_in_for(plan, plan, branch, side)

    if best.find_where(other => other.is_as_good_as(candidate)) is some(index) {
      // One that's alike and saves a nest takes the other's place, and so its chance in a mix.
      if candidate.is_as_good_as(best[index])
          and saves_a_nest(plan, best[index].plan, branch, side) {
        best[index] = candidate
      }

      continue
    }

    best.retain(other => not candidate.is_as_good_as(other))
    best.push(candidate)
  }

  prove every index in 0..best.size { wastes_no_nest(best[index].plan, branch, side) } by {
    needed_wastes_no_nest(best, index, branch, side)
  }

  best
}

// Lists the plans that don't give something up for nothing, with just one of any that are alike.
pub fn sound_plans(branch: Branch, side: Side) -> List<Plan> {
  claim result.size > 0 and every plan in result { plan.is_legal(branch, side) }
  claim every plan in result { wastes_no_nest(plan, branch, side) }
  claim every plan: Plan {
    if plan.is_legal(branch, side) {
      any sound in result { is_as_good(sound, plan, branch, side) }
    }
  }

  candidates(branch, side).map(candidate => candidate.plan)
}

// A plan that's as good as the one that was played would have led by as much.
pub proof fn as_good_leads_as_much(played: Dawn, plan: Plan) {
  require is_as_good(plan, played.player, played.branch, :player)
  claim Dawn { ..played, player: plan }.lead() >= played.lead()

  harder_push_leads_as_much(played, plan, letter_count)
}

// The player's lead at the letters before `end`, leaving out the player's own doors.
spec fn lead_abroad(played: Dawn, end: Int) -> Int {
  range_list(0, end).sum(letter => played.brood_won_at(letter, :player))
    - range_list(0, end).sum(letter => played.brood_won_at(letter, :rival))
    - brood_held_before(played.player, played.branch, :player, end)
}

proof fn harder_push_leads_as_much(played: Dawn, plan: Plan, end: Int) {
  require pushes_as_hard(plan, played.player, played.branch) and 0 <= end <= letter_count
  decreases end
  claim lead_abroad(Dawn { ..played, player: plan }, end) >= lead_abroad(played, end)

  if end > 0 {
    harder_push_leads_as_much(played, plan, end - 1)
    harder_push_leads_at(played, plan, end - 1)
  }
}

proof fn harder_push_leads_at(played: Dawn, plan: Plan, letter: Letter) {
  require pushes_as_hard(plan, played.player, played.branch)

  spec instead = Dawn { ..played, player: plan }
  claim instead.brood_won_at(letter, :rival) <= played.brood_won_at(letter, :rival)
  claim instead.brood_won_at(letter, :player) - brood_held_at(plan, played.branch, :player, letter)
    >= played.brood_won_at(letter, :player)
      - brood_held_at(played.player, played.branch, :player, letter)
}

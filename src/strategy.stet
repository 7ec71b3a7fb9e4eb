// The computer's play. It works from the branch alone, which both colonies can see.
//
// It rehearses the night many times. In each rehearsal, each colony picks its best answer to all
// that the other has played so far (this is fictitious play). How often a plan was picked becomes
// its chance of being played, which approaches a mix that no reply can exploit.
import random
import ./branch { Branch, Door, Letter, Side, is_home, letter_count }
import ./dawn {
  brood_held_before, is_as_good, keeps_more_nests, strength, wastes_no_nest, will_split,
}
import ./plan { Plan, legal_plans, staying_home_is_legal }

const rehearsals = 2000

// In a rehearsal, each plan gets a random bonus of less than this much brood. That lets the
// plans that are nearly the best into the mix, and gives away about 0.4 brood a night to a perfect
// reply. At 1, about one night in seven would have a single plan.
const whim = 4

// A plan that's picked less often than this is mostly left over from the first, blind rehearsals.
const min_tickets = rehearsals / 50

// A plan, with all that decides its score: the brood behind its own doors that hold, and how hard
// it pushes for each empty twig.
data Candidate { plan: Plan, brood_held: Int, strengths: List<Int> }

// It holds at least as much brood as the other, and pushes at least as hard for every twig.
fn Candidate.is_as_good_as(self, other: Candidate) -> Bool {
  @brood_held >= other.brood_held
    and every index in 0..@strengths.size { @strengths[index] >= other.strengths[index] }
}

// `own` and `twigs` are the colony's doors and the empty twigs.
fn Candidate.new(plan: Plan, own: [(Letter, Door)], twigs: [(Letter, Door)]) -> Candidate {
  claim result.plan == plan and result.is_true_to(own, twigs)

  strengths = twigs.map(((letter, door)) => strength(plan.heads_at(letter), door))
  brood_held = own.sum(((letter, door)) => {
    if plan.heads_at(letter).fill(door) { Int(door.brood) } else { 0 }
  })

  Candidate { plan, brood_held, strengths }
}

spec fn brood_filled(plan: Plan, doors: [(Letter, Door)]) -> Int {
  doors.sum(((letter, door)) => if plan.width_at(letter) == door.width { door.brood } else { 0 })
}

spec fn Candidate.is_true_to(self, own: [(Letter, Door)], twigs: [(Letter, Door)]) -> Bool {
  @brood_held == brood_filled(@plan, own)
    and @strengths.size == twigs.size
    and every index in 0..twigs.size {
      @strengths[index] == strength(@plan.heads_at(twigs[index].0), twigs[index].1)
    }
}

proof fn own_doors_add_up(plan: Plan, branch: Branch, side: Side, end: Int) {
  require 0 <= end <= letter_count
  decreases end
  claim brood_filled(plan, branch.owned_before(side, end))
    == brood_held_before(plan, branch, side, end)

  if end > 0 { own_doors_add_up(plan, branch, side, end - 1) }
}

spec fn Candidate.is_true_on(self, branch: Branch, side: Side) -> Bool {
  @is_true_to(branch.owned_before(side, letter_count), branch.owned_before(none, letter_count))
}

// Comparing two candidates is the same as comparing their plans on the branch.
proof fn candidates_compare_as_plans(
  ours: Candidate,
  theirs: Candidate,
  branch: Branch,
  side: Side,
) {
  require ours.is_true_on(branch, side) and theirs.is_true_on(branch, side)
  claim ours.is_as_good_as(theirs) == is_as_good(ours.plan, theirs.plan, branch, side)

  own_doors_add_up(ours.plan, branch, side, letter_count)
  own_doors_add_up(theirs.plan, branch, side, letter_count)
}

// Says whether this is a nest of the colony's that the plan keeps for tomorrow.
fn keeps(plan: Plan, branch: Branch, side: Side, letter: Letter) -> Bool {
  door = branch.door(letter) else return false
  door.owner == side
    and not is_home(letter)
    and not will_split(letter, door)
    and plan.heads_at(letter).fill(door)
}

// Says whether the plan keeps all the nests that the other keeps, and another too.
fn saves_a_nest(plan: Plan, other: Plan, branch: Branch, side: Side) -> Bool {
  claim result == keeps_more_nests(plan, other, branch, side)

  var saves = false
  for letter in 0..letter_count {
    ours = keeps(plan, branch, side, letter)
    theirs = keeps(other, branch, side, letter)
    if theirs and not ours { return false }
    if ours and not theirs { saves = true }
  }

  saves
}

// It's as good as the other plan, and if they're alike, the other doesn't keep more nests.
spec fn stands_in_for(plan: Plan, other: Plan, branch: Branch, side: Side) -> Bool {
  is_as_good(plan, other, branch, side)
    and not (is_as_good(other, plan, branch, side) and keeps_more_nests(other, plan, branch, side))
}

// A plan that's better than one that was kept, or alike with more nests, can take over from it.
proof fn takes_over(plan: Plan, kept: Plan, branch: Branch, side: Side) {
  claim if is_as_good(plan, kept, branch, side) and not stands_in_for(kept, plan, branch, side) {
    every other: Plan {
      if stands_in_for(kept, other, branch, side) { stands_in_for(plan, other, branch, side) }
    }
  }
}

// None is as good as another, so no two are alike.
spec fn are_all_needed(best: [Candidate], branch: Branch, side: Side) -> Bool {
  every i in 0..best.size, j in 0..best.size {
    if i != j { not is_as_good(best[i].plan, best[j].plan, branch, side) }
  }
}

// Only a candidate itself can stand in for a plan that's alike, since no other is as good as it.
proof fn needed_wastes_no_nest(best: [Candidate], index: Int, branch: Branch, side: Side) {
  require 0 <= index < best.size and are_all_needed(best, branch, side)
  require every plan: Plan {
    if plan.is_legal(branch, side) {
      any kept in best { stands_in_for(kept.plan, plan, branch, side) }
    }
  }

  claim wastes_no_nest(best[index].plan, branch, side)
}

// Leaves out each plan that another is as good as, so that none gives something up for nothing.
// Of plans that are alike, the first stays unless a later one saves a nest. That leaves about
// twenty.
fn candidates(branch: Branch, side: Side) -> List<Candidate> {
  claim every candidate in result { candidate.plan.is_legal(branch, side) }
  claim every candidate in result { wastes_no_nest(candidate.plan, branch, side) }
  claim result.size > 0
  claim every plan: Plan {
    if plan.is_legal(branch, side) {
      any candidate in result { is_as_good(candidate.plan, plan, branch, side) }
    }
  }

  proof staying_home_is_legal(branch)
  own = branch.owned_by(side)
  twigs = branch.owned_by(none)
  plans = legal_plans(branch, side)
  var best = List<Candidate>()
  for done, plan in plans {
    invariant every kept in best {
      kept.is_true_on(branch, side) and kept.plan.is_legal(branch, side)
    }

    invariant are_all_needed(best, branch, side)
    invariant every earlier in plans[..done] {
      any kept in best { stands_in_for(kept.plan, earlier, branch, side) }
    }

    candidate = Candidate(plan, own, twigs)
    prove every other in best {
      other.is_as_good_as(candidate) == is_as_good(other.plan, plan, branch, side)
        and candidate.is_as_good_as(other) == is_as_good(plan, other.plan, branch, side)
    } by {
      // Whichever of the two is dropped below, the one that stays is as good.
      candidates_compare_as_plans(other, candidate, branch, side)
      candidates_compare_as_plans(candidate, other, branch, side)
    }

    // If this plan displaces another, it stands in for all that the other did, and for itself.
    prove every kept in best, other: Plan {
      if is_as_good(plan, kept.plan, branch, side)
          and not stands_in_for(kept.plan, plan, branch, side)
          and stands_in_for(kept.plan, other, branch, side) {
        stands_in_for(plan, other, branch, side)
      }
    } by {
      takes_over(plan, kept.plan, branch, side)
    }

    prove stands_in_for(plan, plan, branch, side)

    if best.find_where(other => other.is_as_good_as(candidate)) is some(index) {
      // One that's alike and saves a nest takes the other's place, and so its chance in a mix.
      if candidate.is_as_good_as(best[index])
          and saves_a_nest(plan, best[index].plan, branch, side) {
        best[index] = candidate
      }

      continue
    }

    best.retain(other => not candidate.is_as_good_as(other))
    best.push(candidate)
  }

  prove every index in 0..best.size { wastes_no_nest(best[index].plan, branch, side) } by {
    needed_wastes_no_nest(best, index, branch, side)
  }

  best
}

// Lists the plans that don't give something up for nothing, with just one of any that are alike.
pub fn sound_plans(branch: Branch, side: Side) -> List<Plan> {
  claim result.size > 0 and every plan in result { plan.is_legal(branch, side) }
  claim every plan in result { wastes_no_nest(plan, branch, side) }
  claim every plan: Plan {
    if plan.is_legal(branch, side) {
      any sound in result { is_as_good(sound, plan, branch, side) }
    }
  }

  candidates(branch, side).map(candidate => candidate.plan)
}

// Returns how much more brood `ours` saves than `theirs`, when they're played on the same night.
fn margin(ours: Candidate, theirs: Candidate, twigs: [(Letter, Door)]) -> Int {
  var lead = ours.brood_held - theirs.brood_held
  for index, (_, door) in twigs {
    lead += door.brood * (ours.strengths[index] - theirs.strengths[index]).sign()
  }

  lead
}

// `totals` has each candidate's margins, added up over the rehearsals so far.
fn best_answer(totals: [Int], rehearsal: Int, edit rng: random.Rng) -> Int {
  proved require totals.size > 0

  scores = totals.map(total => total + rng.below(whim * rehearsal))
  scores.find_max_by(score => score) else panic("staying home is always a candidate")
}

// Returns how many times each of our candidates was picked.
fn rehearse(
  ours: [Candidate],
  theirs: [Candidate],
  twigs: [(Letter, Door)],
  edit rng: random.Rng,
) -> List<Int> {
  proved require ours.size > 0 and theirs.size > 0
  claim result.size == ours.size and result.sum() == rehearsals

  margins = ours.map(our => theirs.map(their => margin(our, their, twigs)))
  var picks = List.filled(ours.size, 0)
  var our_totals = List.filled(ours.size, 0), their_totals = List.filled(theirs.size, 0)
  for rehearsal in 1..=rehearsals {
    invariant picks.size == ours.size and picks.sum() == rehearsal - 1

    our_pick = best_answer(our_totals, rehearsal, edit rng)
    picks[our_pick] += 1
    for index, edit total in their_totals { total -= margins[our_pick][index] }

    their_pick = best_answer(their_totals, rehearsal, edit rng)
    for index, edit total in our_totals { total += margins[index][their_pick] }
  }

  picks
}

// A plan's chance of being played is its share of all the tickets in its mix.
pub data Choice { plan: Plan, tickets: Int }

// Returns a range of strong plans, with the likeliest first.
pub fn build_mix(branch: Branch, side: Side, edit rng: random.Rng) -> List<Choice> {
  claim every choice in result { choice.plan.is_legal(branch, side) }
  claim every choice in result { wastes_no_nest(choice.plan, branch, side) }
  claim result.size > 0 and every choice in result { choice.tickets > 0 }

  ours = candidates(branch, side)
  picks = rehearse(ours, candidates(branch, side.other()), branch.owned_by(none), edit rng)
  most = picks.max() else panic("staying home is always a candidate")
  var mix = List<Choice>()
  for index, tickets in picks {
    if tickets >= min(min_tickets, most) { mix.push(Choice { plan: ours[index].plan, tickets }) }
  }

  mix.sorted_by(choice => -choice.tickets)
}

pub fn total_tickets(mix: [Choice]) -> Int { mix.sum(choice => choice.tickets) }

// The tickets are numbered from 0, and each choice in turn holds as many as its share.
spec fn holds_ticket(mix: [Choice], index: Int, ticket: Int) -> Bool {
  0 <= index < mix.size
    and 0 <= ticket - mix[..index].sum(choice => choice.tickets) < mix[index].tickets
}

pub fn draw(mix: [Choice], edit rng: random.Rng) -> Choice {
  proved require mix.size > 0 and every choice in mix { choice.tickets > 0 }
  claim mix.has(result)

  // One ticket is drawn from all that there are, and its holder is the answer.
  claim random.Rng.below.calls.size == 1
  claim before random.Rng.below(_, count) { count == mix.sum(choice => choice.tickets) }
  claim any random.Rng.below returned drawn {
    any index in 0..mix.size { result == mix[index] and holds_ticket(mix, index, drawn) }
  }

  var ticket = rng.below(total_tickets(mix))
  spec first = ticket
  for done, choice in mix {
    invariant 0 <= ticket == first - mix[..done].sum(earlier => earlier.tickets)

    if ticket < choice.tickets { return choice }
    ticket -= choice.tickets
  }

  panic("every ticket belongs to a choice")
}

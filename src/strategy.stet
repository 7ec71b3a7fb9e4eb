// The computer's play. It works from the branch alone, which both colonies can see.
//
// It rehearses the night many times. In each rehearsal, each colony picks from its sound plans (see
// compare.stet) the best answer to all that the other has played so far. This is fictitious play.
// How often a plan was picked becomes its chance of being played, which approaches a mix that no
// reply can exploit.
import random
import ./branch { Branch, Door, Letter, Side }
import ./compare { RatedPlan, sound_plans, wastes_no_nest }
import ./plan { Plan }

const rehearsals = 2000

// In a rehearsal, each plan gets a random bonus of less than this much brood. That lets the
// plans that are nearly the best into the mix, and gives away about 0.4 brood a night to a perfect
// reply. At 1, about one night in seven would have a single plan.
const whim = 4

// A plan that's picked less often than this is mostly left over from the first, blind rehearsals.
const min_tickets = rehearsals / 50

// Returns how much more brood `ours` saves than `theirs`, when they're played on the same night.
fn margin(ours: RatedPlan, theirs: RatedPlan, twigs: [(Letter, Door)]) -> Int {
  var lead = ours.brood_held - theirs.brood_held
  for index, (_, door) in twigs {
    lead += door.brood * (ours.strengths[index] - theirs.strengths[index]).sign()
  }

  lead
}

// `totals` has each sound plan's margins, added up over the rehearsals so far.
fn best_answer(totals: [Int], rehearsal: Int, edit rng: random.Rng) -> Int {
  proved require totals.size > 0

  scores = totals.map(total => total + rng.below(whim * rehearsal))
  scores.find_max_by(score => score) else panic("there's always a sound plan")
}

// Returns how many times each of our sound plans was picked.
fn rehearse(
  ours: [RatedPlan],
  theirs: [RatedPlan],
  twigs: [(Letter, Door)],
  edit rng: random.Rng,
) -> List<Int> {
  proved require ours.size > 0 and theirs.size > 0
  claim result.size == ours.size and result.sum() == rehearsals

  margins = ours.map(our => theirs.map(their => margin(our, their, twigs)))
  var picks = List.filled(ours.size, 0)
  var our_totals = List.filled(ours.size, 0), their_totals = List.filled(theirs.size, 0)
  for rehearsal in 1..=rehearsals {
    invariant picks.size == ours.size and picks.sum() == rehearsal - 1

    our_pick = best_answer(our_totals, rehearsal, edit rng)
    picks[our_pick] += 1
    for index, edit total in their_totals { total -= margins[our_pick][index] }

    their_pick = best_answer(their_totals, rehearsal, edit rng)
    for index, edit total in our_totals { total += margins[index][their_pick] }
  }

  picks
}

// A plan's chance of being played is its share of all the tickets in its mix.
pub data Choice { plan: Plan, tickets: Int }

// Returns a range of strong plans, with the likeliest first.
pub fn build_mix(branch: Branch, side: Side, edit rng: random.Rng) -> List<Choice> {
  claim every choice in result { choice.plan.is_legal(branch, side) }
  claim every choice in result { wastes_no_nest(choice.plan, branch, side) }
  claim result.size > 0 and every choice in result { choice.tickets > 0 }

  ours = sound_plans(branch, side)
  picks = rehearse(ours, sound_plans(branch, side.other()), branch.owned_by(none), edit rng)
  most = picks.max() else panic("there's always a sound plan")
  var mix = List<Choice>()
  for index, tickets in picks {
    if tickets >= min(min_tickets, most) { mix.push(Choice { plan: ours[index].plan, tickets }) }
  }

  mix.sorted_by(choice => -choice.tickets)
}

pub fn total_tickets(mix: [Choice]) -> Int { mix.sum(choice => choice.tickets) }

// The tickets are numbered from 0, and each choice in turn holds as many as its share.
spec fn holds_ticket(mix: [Choice], index: Int, ticket: Int) -> Bool {
  0 <= index < mix.size
    and 0 <= ticket - mix[..index].sum(choice => choice.tickets) < mix[index].tickets
}

pub fn draw(mix: [Choice], edit rng: random.Rng) -> Choice {
  proved require mix.size > 0 and every choice in mix { choice.tickets > 0 }
  claim mix.has(result)

  // One ticket is drawn from all that there are, and its holder is the answer.
  claim random.Rng.below.calls.size == 1
  claim before random.Rng.below(_, count) { count == mix.sum(choice => choice.tickets) }
  claim any random.Rng.below returned drawn {
    any index in 0..mix.size { result == mix[index] and holds_ticket(mix, index, drawn) }
  }

  var ticket = rng.below(total_tickets(mix))
  spec first = ticket
  for done, choice in mix {
    invariant 0 <= ticket == first - mix[..done].sum(earlier => earlier.tickets)

    if ticket < choice.tickets { return choice }
    ticket -= choice.tickets
  }

  panic("every ticket belongs to a choice")
}

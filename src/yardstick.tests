// Measures how strong a mix is. It scores plans by the dawn's rules, and uses none of the
// computer's shortcuts.
import ./branch { Branch, Letter, Side }
import ./dawn { Dawn, strength }
import ./plan { Plan, legal_plans }
import ./strategy { Choice }

fn night_of(branch: Branch, side: Side, ours: Plan, theirs: Plan) -> Dawn {
  match side {
    :player => Dawn { branch, player: ours, rival: theirs }
    :rival => Dawn { branch, player: theirs, rival: ours }
  }
}

// How much more brood the colony saves with `ours` than the other one does with `theirs`.
pub fn lead(branch: Branch, side: Side, ours: Plan, theirs: Plan) -> Int {
  night = night_of(branch, side, ours, theirs)
  night.brood_saved(side) - night.brood_saved(side.other())
}

// For each way of pushing at the empty twigs, keeps the plan that saves the most if it's unopposed.
fn plans_worth_playing(branch: Branch, side: Side) -> List<Plan> {
  twigs = branch.owned_by(none)
  legal_plans(branch, side)
    .group_by(plan => twigs.map(((letter, door)) => strength(plan.heads_at(letter), door)))
    .filter_map((_, plans) => {
      plans.max_by(plan => night_of(branch, side, plan, Plan {}).brood_saved(side))
    })
}

// Adds up a plan's lead over all the tickets in the other colony's mix.
pub fn lead_against(branch: Branch, side: Side, plan: Plan, mix: [Choice]) -> Int {
  mix.sum(choice => choice.tickets * lead(branch, side, plan, choice.plan))
}

pub fn highest_lead(branch: Branch, side: Side, mix: [Choice]) -> Int {
  plans_worth_playing(branch, side).map(plan => lead_against(branch, side, plan, mix)).max()
    else panic("no plan")
}

// The brood that a plan holds behind its own doors, and then how hard it pushes for each twig.
fn standing(branch: Branch, side: Side, plan: Plan) -> List<Int> {
  night = night_of(branch, side, plan, Plan {})
  held = branch.owned_by(side).sum(((letter, door)) => {
    if night.outcome(letter, door) == :held(side) { Int(door.brood) } else { 0 }
  })

  [held] + branch.owned_by(none).map(((letter, door)) => strength(plan.heads_at(letter), door))
}

// Lists the plans of a mix that give something up for nothing. For each, some legal plan holds more
// brood or pushes harder for a twig, and is no worse in any other way.
pub fn wasteful_plans(branch: Branch, side: Side, mix: [Choice]) -> List<Plan> {
  possible = Set.of(legal_plans(branch, side).map(plan => standing(branch, side, plan)))
  mix.map(choice => choice.plan).filter(plan => {
    ours = standing(branch, side, plan)
    possible.any(other => other != ours and every at in 0..ours.size { other[at] >= ours[at] })
  })
}

// Groups the legal plans that are alike. The groups, and the plans in each, keep their order.
pub fn alike_plans(branch: Branch, side: Side) -> List<List<Plan>> {
  legal_plans(branch, side).group_by(plan => standing(branch, side, plan)).values()
}

// The colony's doors on the next night, if the other colony sends nobody.
fn doors_tomorrow(branch: Branch, side: Side, plan: Plan) -> Set<Letter> {
  tomorrow = night_of(branch, side, plan, Plan {}).next_branch()
  Set.of(tomorrow.owned_by(side).map(((letter, _)) => letter))
}

// Says whether one of the plans that are alike leaves the colony all the same doors, and another.
pub fn wastes_a_nest(branch: Branch, side: Side, plan: Plan, alike: [Plan]) -> Bool {
  kept = doors_tomorrow(branch, side, plan)
  alike.any(other => {
    doors = doors_tomorrow(branch, side, other)
    doors.has_all(kept) and doors.size > kept.size
  })
}

// Returns a lead that no mix can be sure to beat. It builds up a mix of replies, and returns what
// the best answer to that would get. A poor mix of replies can only overstate it.
fn most_that_can_be_ensured(branch: Branch, side: Side, replies: [Plan]) -> F64 {
  rounds = 5000
  leads = plans_worth_playing(branch, side)
    .map(plan => replies.map(reply => lead(branch, side, plan, reply)))
  var by_plan = List.filled(leads.size, 0), by_reply = List.filled(replies.size, 0)
  for _ in 0..rounds {
    best_plan = by_plan.find_max_by(total => total) else panic("no plan")
    for index, edit total in by_reply { total += leads[best_plan][index] }
    best_reply = by_reply.find_min_by(total => total) else panic("no plan")
    for index, edit total in by_plan { total += leads[index][best_reply] }
  }

  F64(by_plan.max() else panic("no plan")) / F64(rounds)
}

// Returns how much more brood a perfect reply gains against this mix than against a perfect one.
pub fn brood_given_away(branch: Branch, side: Side, mix: [Choice]) -> F64 {
  replies = plans_worth_playing(branch, side.other())
  leads = replies.map(reply => {
    mix.sum(choice => choice.tickets * lead(branch, side, choice.plan, reply))
  })

  ensured = F64(leads.min() else panic("no plan")) / F64(mix.sum(choice => choice.tickets))
  most_that_can_be_ensured(branch, side, replies) - ensured
}

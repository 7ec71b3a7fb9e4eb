// The coach's word on a plan. It works from a night's report, so only once that night is over.
import ./branch { Branch }
import ./compare { as_good_leads_as_much, is_as_good, sound_plans, wastes_no_nest }
import ./dawn { Dawn }
import ./game { Report }
import ./plan { Plan }
import ./strategy { Choice }

// Each lead is added up over all the tickets in the rival's mix, so that it's exact. To get an
// average, divide it by their number.
pub data Review { own_lead: Int, best_reply: Plan, best_lead: Int }

// The player's lead against each plan in the mix, counted once for each of that plan's tickets.
spec fn lead_over(branch: Branch, player: Plan, mix: [Choice]) -> Int {
  mix.sum(choice => choice.tickets * Dawn { branch, player, rival: choice.plan }.lead())
}

fn total_lead(branch: Branch, player: Plan, mix: [Choice]) -> Int {
  claim result == lead_over(branch, player, mix)

  var total = 0
  for choice in mix {
    played = Dawn { branch, player, rival: choice.plan }
    total += choice.tickets * (played.brood_saved(:player) - played.brood_saved(:rival))
  }

  total
}

proof fn as_good_does_as_well(branch: Branch, plan: Plan, other: Plan, mix: [Choice]) {
  require is_as_good(plan, other, branch, :player) and every choice in mix { choice.tickets > 0 }
  claim lead_over(branch, plan, mix) >= lead_over(branch, other, mix)

  if mix.last() is some(last) {
    as_good_does_as_well(branch, plan, other, mix[..mix.size - 1])
    as_good_leads_as_much(Dawn { branch, player: other, rival: last.plan }, plan)
  }
}

// It's enough to try the sound plans, since every other legal plan has one that's as good.
fn best_reply(branch: Branch, mix: [Choice]) -> Plan {
  require every choice in mix { choice.tickets > 0 }
  claim result.is_legal(branch, :player) and wastes_no_nest(result, branch, :player)
  claim every plan: Plan {
    if plan.is_legal(branch, :player) {
      lead_over(branch, plan, mix) <= lead_over(branch, result, mix)
    }
  }

  replies = sound_plans(branch, :player).map(rated => rated.plan)
  var best = replies[0]
  for done, reply in replies {
    invariant every earlier in replies[..done] {
      lead_over(branch, earlier, mix) <= lead_over(branch, best, mix)
    }

    if total_lead(branch, reply, mix) > total_lead(branch, best, mix) { best = reply }
  }

  prove every reply in replies, plan: Plan {
    if is_as_good(reply, plan, branch, :player) {
      lead_over(branch, plan, mix) <= lead_over(branch, reply, mix)
    }
  } by {
    as_good_does_as_well(branch, reply, plan, mix)
  }

  best
}

pub fn review(report: Report) -> Review {
  claim result.own_lead == lead_over(report.dawn.branch, report.dawn.player, report.mix)
  claim result.best_lead == lead_over(report.dawn.branch, result.best_reply, report.mix)

  // The best reply was legal that night, and no legal plan has a higher lead.
  claim result.best_reply.is_legal(report.dawn.branch, :player)
  claim every plan: Plan {
    if plan.is_legal(report.dawn.branch, :player) {
      lead_over(report.dawn.branch, plan, report.mix) <= result.best_lead
    }
  }

  claim wastes_no_nest(result.best_reply, report.dawn.branch, :player)

  branch = report.dawn.branch
  reply = best_reply(branch, report.mix)
  Review {
    own_lead: total_lead(branch, report.dawn.player, report.mix),
    best_reply: reply,
    best_lead: total_lead(branch, reply, report.mix),
  }
}

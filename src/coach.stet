// The coach's word on a plan. It works from a night's report, so only once that night is over.
import ./branch { Branch }
import ./dawn { Dawn }
import ./game { Report }
import ./plan { Plan }
import ./strategy { Choice, sound_plans }

// Each lead is added up over all the tickets in the rival's mix, so that it's exact. To get an
// average, divide it by their number.
pub data Review { own_lead: Int, best_reply: Plan, best_lead: Int }

fn total_lead(branch: Branch, player: Plan, mix: [Choice]) -> Int {
  mix.sum(choice => {
    played = Dawn { branch, player, rival: choice.plan }
    choice.tickets * (played.brood_saved(:player) - played.brood_saved(:rival))
  })
}

pub fn review(report: Report) -> Review {
  branch = report.dawn.branch
  replies = sound_plans(branch, :player)
  best_reply = replies.max_by(reply => total_lead(branch, reply, report.mix))
    else panic("staying home is always legal")

  Review {
    own_lead: total_lead(branch, report.dawn.player, report.mix),
    best_reply,
    best_lead: total_lead(branch, best_reply, report.mix),
  }
}

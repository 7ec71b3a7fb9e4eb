import random
import ./branch { Door }
import ./game { Game, Score }
import ./helpers { branch_with, plan_of }
import ./yardstick { highest_lead, lead_against, wasteful_plans }

fn review_of(branch: Branch, player: Str, mix: [Choice]) -> Review {
  played = Dawn { branch, player: plan_of(player), rival: mix[0].plan }
  review(Report { night: 1, dawn: played, score: Score {}, mix, tickets: mix[0].tickets })
}

test "each plan in the mix counts by its tickets, and not just the one that was played" {
  // The rival saves 14 at home. Or it saves 8, and takes D with soldier 6 if it can.
  mix = [
    Choice { plan: plan_of("XYZXYZ"), tickets: 3 },
    Choice { plan: plan_of("XYZXYD"), tickets: 1 },
  ]

  reviewed = review_of(branch_with([Door { width: 6, brood: 9 }]), "ABCABC", mix)
  expect reviewed.own_lead == 3 * (14 - 14) + 1 * (14 - 17)

  // A5 C36 D24 saves 18, and its pair beats the lone 6.
  expect reviewed.best_lead == 3 * (18 - 14) + 1 * (18 - 8)
}

test "among equal replies, the coach names one that gives nothing up" {
  // The rival stays home, so a lone 5, 2+3 and 1+4 would all take D.
  branch = branch_with([Door { width: 5, brood: 9 }])
  mix = [Choice { plan: plan_of("XYZXYZ"), tickets: 1 }]
  reviewed = review_of(branch, "ABCABC", mix)
  expect reviewed.best_reply == plan_of("DBCDBC")

  // B16 C45 D23 leads by as much, with a weaker fit.
  expect review_of(branch, "BDDCCB", mix).own_lead == reviewed.best_lead
}

test "at every level, the best reply is legal, wastes nothing, and no legal plan does better" {
  set_time_limit(120s)
  level = each(1..=6)
  var game = Game.new(u64(level), level), rng = random.new(level)
  while not game.is_over {
    game.take_hint(edit rng)
    report = game.play_night()
    (branch, reviewed) = (report.dawn.branch, review(report))
    expect plan.legal_plans(branch, :player).has(reviewed.best_reply)
    expect reviewed.own_lead == lead_against(branch, :player, report.dawn.player, report.mix)
    expect reviewed.best_lead == lead_against(branch, :player, reviewed.best_reply, report.mix)
    expect reviewed.best_lead == highest_lead(branch, :player, report.mix)
    expect wasteful_plans(branch, :player, [Choice { plan: reviewed.best_reply, tickets: 1 }]) == []
  }
}

import ./dawn { Dawn }
import ./helpers { any_night, branch_with, plan_of }
import ./level { Level, even_level }
import ./plan { legal_plans }
import ./yardstick { brood_given_away, lead, wasteful_plans }

fn first_night(seed: Int) -> Branch {
  var made = Branch {}, rng = random.new(seed)
  made.add_twigs(1, edit rng)
  made
}

fn uneven(level: Level) -> Branch {
  branch_with(
    [
      Door { width: 7, brood: 6, owner: :player },
      Door { width: 5, brood: 4, owner: :rival },
      Door { width: 6, brood: 7 },
      Door { width: 5, brood: 5 },
      Door { width: 8, brood: 6 },
    ],
    level,
  )
}

test "the computer scores each pair of plans as the dawn does" {
  night = uneven(each(1..=6))
  players = sound_plans(night, :player)
  for rival in sound_plans(night, :rival) {
    for player in players {
      expect margin(rival, player, night.owned_by(none))
        == lead(night, :rival, rival.plan, player.plan)
    }
  }
}

test "no legal plan gains a whole brood a night against the mix, from an even start" {
  seed = each(0..6)
  start = first_night(seed)
  var rng = random.new(seed)
  mix = build_mix(start, :rival, edit rng)
  for reply in legal_plans(start, :player) {
    expect mix.sum(choice => choice.tickets * lead(start, :rival, choice.plan, reply))
      > -total_tickets(mix)
  }
}

test "the yardstick sees what staying home gives away" {
  at_home = [Choice { plan: plan_of("XYZXYZ"), tickets: 1 }]
  expect brood_given_away(Branch {}, :rival, at_home) == 0.0

  // A reply of A5 B34 D6 gains the twig's 9 brood, and gives up only C's 6.
  expect brood_given_away(branch_with([Door { width: 6, brood: 9 }]), :rival, at_home) >= 3.0
}

test "either colony's mix is strong when their nests differ, at every level" {
  side = each(Side.all)
  night = uneven(each(1..=6))
  var rng = random.new(1)
  expect brood_given_away(night, side, build_mix(night, side, edit rng)) < 0.7
}

test "the yardstick sees a spare soldier, a weaker fit and a home that could have held" {
  twig = branch_with([Door { width: 5, brood: 4 }])
  wasteful = ["XDZXYZ", "YDDZZY", "DXZDYZ"].map(posts => plan_of(posts))
  sound = ["YXXZZY", "DYZDYZ"].map(posts => plan_of(posts))
  mix = (wasteful + sound).map(plan => Choice { plan, tickets: 1 })
  expect wasteful_plans(twig, :rival, mix) == wasteful
}

test "no plan in either colony's mix gives something up for nothing, at any level" {
  set_time_limit(120s)
  level = each(1..=6)
  side = each(Side.all)
  var rng = random.new(if level == even_level { each(0..20) } else { 10 * level + each(0..3) })
  night = any_night(level, edit rng)
  expect wasteful_plans(night, side, build_mix(night, side, edit rng)) == []
}

// Seed 7 has such a plan, as the strongest fits for its two richest twigs use different soldiers.
test "first nights have a range of plans, and one is nearly certain only if nothing beats it" {
  seed = each(0..20)
  start = first_night(seed)
  var rng = random.new(seed)
  mix = build_mix(start, :rival, edit rng)
  expect mix.size >= 2
  if mix[0].tickets * 10 >= total_tickets(mix) * 9 {
    expect legal_plans(start, :player).all(reply => lead(start, :rival, mix[0].plan, reply) >= 0)
  }
}

test "with nothing to seize, the computer holds all its homes" {
  var rng = random.new(1)
  [only] = build_mix(Branch {}, :rival, edit rng) else panic("expected one plan")
  night = Dawn { branch: Branch {}, player: plan_of("ABCABC"), rival: only.plan }
  expect night.brood_saved(:rival) == 14
}

test "plans are drawn in proportion to their tickets" {
  mix = [
    Choice { plan: plan_of("XYZXYZ"), tickets: 3 },
    Choice { plan: plan_of("YXXZZY"), tickets: 1 },
  ]

  var rng = random.new(1)
  draws = List.filled_by(4000, _ => draw(mix, edit rng))
  expect 2900 < draws.count(choice => choice == mix[0]) < 3100
}

// Six soldiers can fill at most four doors, so a colony never has more than four nests.
test "the computer copes with a branch that's fuller than any game's" {
  set_time_limit(120s)
  nests = [6, 7, 8, 9].map(width => Door { width, brood: 8, owner: :rival })
  twigs = [5, 6, 7, 8].map(width => Door { width, brood: 8 })
  var rng = random.new(1)
  expect build_mix(branch_with(nests + twigs), :rival, edit rng).size >= 2
}

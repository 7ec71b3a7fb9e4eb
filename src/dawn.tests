import ./helpers { branch_with, letter, plan_of }

// Plays both plans on a branch whose only twig is D.
fn dawn_at(twig: Door, player: Str, rival: Str) -> Dawn {
  Dawn { branch: branch_with([twig]), player: plan_of(player), rival: plan_of(rival) }
}

fn contest(player: Str, rival: Str) -> Outcome {
  twig = Door { width: 6, brood: 4 }
  dawn_at(twig, player, rival).outcome(letter('D'), twig)
}

test "an empty twig goes to the stronger fit, whichever colony has it" {
  // From the weakest: a gap, a lone 6, 2+4 and 1+5.
  fits = ["-DD---", "-----D", "-D-D--", "D---D-"]
  for index, stronger in fits {
    for weaker in fits[..index] {
      expect contest(stronger, weaker) == :taken(:player)
      expect contest(weaker, stronger) == :taken(:rival)
    }

    expect contest(stronger, stronger) == if index == 0 { :unclaimed } else { :deadlocked }
  }

  expect contest("------", "----D-") == :unclaimed
}

test "brood is saved behind the doors that were held or taken, and no others" {
  home = dawn_at(Door { width: 6, brood: 4 }, "ABCABC", "XYZXYZ")
  expect home.brood_saved(:player) == 14 and home.brood_saved(:rival) == 14

  // Soldier 6 takes D, which leaves a gap at C.
  away = dawn_at(Door { width: 6, brood: 4 }, "ABCABD", "XYZXYZ")
  expect away.brood_saved(:player) == 3 + 5 + 4 and away.brood_saved(:rival) == 14
  expect away.outcome(letter('C'), Door { width: 9, brood: 6, owner: :player }) == :raided(:player)
}

test "a twig that's taken becomes a nest, one wider" {
  next = dawn_at(Door { width: 6, brood: 4 }, "ABCABC", "XYZXYD").next_branch()
  expect next == branch_with([Door { width: 7, brood: 4, owner: :rival }])
}

test "a nest that's held stays, until it splits" {
  wide = Door { width: 9, brood: 4, owner: :player }
  expect dawn_at(Door { ..wide, width: 8 }, "ADCABD", "XYZXYZ").next_branch() == branch_with([wide])

  last = dawn_at(wide, "ABDABD", "XYZXYZ")
  expect last.brood_saved(:player) == 3 + 5 + 4
  expect last.next_branch() == Branch {}
}

test "raided nests and twigs that nobody took are gone, but homes stay" {
  nest = Door { width: 6, brood: 4, owner: :player }
  expect dawn_at(nest, "DBCABC", "XYZXYZ").next_branch() == Branch {}
  expect dawn_at(Door { ..nest, owner: none }, "ABCABD", "XYZXYD").next_branch() == Branch {}
}

test "the level lasts from one night to the next" {
  played = Dawn { branch: Branch { level: 1 }, player: plan_of("ABCABC"), rival: plan_of("X-Z-YZ") }
  expect played.next_branch() == Branch { level: 1 }
}

import ./coach
import ./helpers { branch_with, letter, plan_of }
import ./strategy { Choice }

fn example() -> Branch {
  branch_with([
    Door { width: 9, brood: 6, owner: :player },
    Door { width: 5, brood: 4, owner: :rival },
    Door { width: 6, brood: 7 },
    Door { width: 4, brood: 5 },
  ])
}

test "dusk shows each door, whose it is and what fills it" {
  expect dusk(3, example(), Score { player: 21, rival: 18 }) == """

    === Night 3 of 5 === Brood saved: you 21, rival 18 =====================
    Level 5. Your soldiers: 1 2 3 4 5 6. The rival's: 1 2 3 4 5 6.
             door    brood  width  doorway      filled by, strongest first
    Yours    A home      3      5  (.....)      1+4  2+3  5
             B home      5      7  (.......)    1+6  2+5  3+4
             C home      6      9  (.........)  3+6  4+5
             D nest      6      9  (.........)  3+6  4+5  (splits at dawn)
    Empty    F twig      7      6  (......)     1+5  2+4  6
             G twig      5      4  (....)       1+3  4
    Rival's  E nest      4      5  (.....)      1+4  2+3  5
             X home      3      5  (.....)      1+4  2+3  5
             Y home      5      7  (.......)    1+6  2+5  3+4
             Z home      6      9  (.........)  3+6  4+5

    The rival has committed to its plan.
    """
}

test "the fits for every width that a door can have" {
  expect [4, 5, 6, 7, 8, 9].map(width => filled_by(Door { width, brood: 3 }, 5))
    == ["1+3  4", "1+4  2+3  5", "1+5  2+4  6", "1+6  2+5  3+4", "2+6  3+5", "3+6  4+5"]
}

test "a nest lists only its owner's fits" {
  text = dusk(3, Branch { ..example(), level: 6 }, Score {})
  expect text.contains("D nest      6      9  (.........)  4+5  (splits at dawn)\n")
  expect text.contains("E nest      4      5  (.....)      2+3  5\n")
}

// The dusk and the refusal of a soldier are worded on these assumptions.
test "at every level, each colony can fill any door, and the player's soldiers run from 1" {
  level = each(1..=6)
  expect exact_fits(Door { width: each(4..=9), brood: 3 }, soldiers_of(level, each(Side.all))) != ""
  for index, soldier in soldiers_of(level, :player) { expect soldier == index + 1 }
}

test "a draft shows the heads to scale, and who is waiting" {
  expect draft(plan_of("-FBF--"), example()) == """
      B home  (333....)    a gap of 4
      F twig  (224444)     filled, for 7 brood
    Waiting for orders: 1 5 6
    """

  expect draft(plan_of("ABCABC"), example()).ends_with("Type go, or move someone.")
}

test "a refusal names the heads and the door" {
  expect refusal(:blocked(letter('G'), [2, 3], :too_wide), 5) == "2+3 is too wide for door G."
}

fn report_of(player: Str, rival: Str) -> Report {
  played = Dawn { branch: example(), player: plan_of(player), rival: plan_of(rival) }
  plans = [
    Choice { plan: plan_of("XYZXYZ"), tickets: 2 },
    Choice { plan: played.rival, tickets: 1 },
  ]
  Report { night: 3, dawn: played, score: Score {}, mix: plans, tickets: 1 }
}

fn dawn_text(player: Str, rival: Str) -> Text {
  report = report_of(player, rival)
  dawn(report, coach.review(report))
}

test "dawn shows both plans, the nests taken and the brood saved" {
  expect dawn_text("BFDFAD", "GYGEYF") == """

    === Dawn after night 3 =================================================
             door    your heads   rival's heads
    Yours    A home  (55555)                     You held it: +3
             B home  (1......)                   raided
             C home   -                          raided
             D nest  (333666666)                 You held it, then it split: +6
    Empty    F twig  (224444)     (666666)       You took it, two heads to one: +7
             G twig   -           (1333)         Rival took it: +5
    Rival's  E nest               (4444.)        raided, and lost
             X home                -             raided
             Y home               (2255555)      Rival held it: +5
             Z home                -             raided

    You played A5 B1 D36 F24. Nests taken: F. Brood saved: 16.
    Rival played E4 F6 G13 Y25. Nests taken: G. Brood saved: 10.
    The rival had 2 plans in its mix, and gave this one a chance of 33%.
    Against that whole mix, your plan's average lead was +3.3.
    The best reply was A2 C36 F15 G4, at +3.7.
    """
}

test "dawn explains the other ways that a twig can go" {
  text = dawn_text("BFDFAD", "FXXYFZ")
  expect text.contains("(224444)     (155555)       Rival took it with a wider head: +7")
  expect text.contains("G twig   -            -             nobody took it")
  expect text.contains("Nests taken: none. Brood saved: 9.")
  expect dawn_text("BFDFAD", "XFYFEZ").contains("deadlock: nobody took it")
}

test average {
  0, 7        => "+0.0"
  1, 4        => "+0.3"
  -1, 4       => "-0.3"
  249, 1000   => "+0.2"
  -249, 1000  => "-0.2"
  1, 20       => "+0.1"
  -1, 20      => "-0.1"
  -1, 21      => "+0.0"
  -199, 20    => "-10.0"
  25974, 1998 => "+13.0"
}

test "the coach compares leads before they're rounded" {
  report = Report {
    ..report_of("BFDFAD", "GYGEYF"),
    mix: [Choice { plan: plan_of("XYZXYZ"), tickets: 2000 }],
  }

  close = Review { own_lead: 999, best_reply: plan_of("ABCABC"), best_lead: 1000 }
  expect coach_text(close, report).ends_with("was +0.5.\nThe best reply was A14 B25 C36, at +0.5.")

  // Another plan with the same lead is no better.
  expect coach_text(Review { ..close, own_lead: 1000 }, report)
    .ends_with("was +0.5.\nNo plan would have done better.")
}

test "the mix lists each plan with its chance" {
  expect mix(report_of("BFDFAD", "GYGEYF")) == """
    On night 3, the rival drew from these plans:
      67%  X14 Y25 Z36
      33%  E4 F6 G13 Y25  <- played
    """
}

test "the ending names the winner" {
  expect ending(Score { player: 51, rival: 50 }, 6).ends_with("you 51, rival 50. Your colony wins!")
  expect ending(Score { player: 50, rival: 51 }, 1).ends_with("The rival colony wins.")
  expect ending(Score { player: 50, rival: 50 }, 5).contains("It's a draw")
}

test "a win suggests the next level up, a loss the next down, and a draw neither" {
  step = each(1..=5)
  expect ending(Score { player: 51, rival: 50 }, step)
    .ends_with("Your colony wins!\nFor a harder game, try --level {step + 1}.")
  expect ending(Score { player: 50, rival: 51 }, step + 1)
    .ends_with("The rival colony wins.\nFor an easier game, try --level {step}.")
  expect ending(Score { player: 50, rival: 50 }, step).ends_with("share the branch.")
}

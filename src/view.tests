import ./helpers { branch_with, letter, plan_of }
import ./orders { Order }

fn example() -> Branch {
  branch_with([
    Door { width: 9, brood: 6, keeper: :player },
    Door { width: 5, brood: 4, keeper: :rival },
    Door { width: 6, brood: 7 },
    Door { width: 4, brood: 5 },
  ])
}

test "dusk shows each door, whose it is and what fills it" {
  expect dusk(3, example(), Score { player: 21, rival: 18 }) == """

    === Night 3 of 5 === Brood saved: you 21, rival 18 =====================
             door    brood  width  doorway      filled by, strongest first
    Yours    A home      3      5  (.....)      1+4  2+3  5
             B home      5      7  (.......)    1+6  2+5  3+4
             C home      6      9  (.........)  3+6  4+5
             D nest      6      9  (.........)  3+6  4+5  (splits at dawn)
    Empty    F twig      7      6  (......)     1+5  2+4  6
             G twig      5      4  (....)       1+3  4
    Rival's  E nest      4      5  (.....)      1+4  2+3  5
             X home      3      5  (.....)      1+4  2+3  5
             Y home      5      7  (.......)    1+6  2+5  3+4
             Z home      6      9  (.........)  3+6  4+5

    The rival has committed to its plan.
    """
}

test "a draft shows the heads to scale, and who is waiting" {
  expect draft(plan_of("-FBF--"), example()) == """
      B home  (333....)    a gap of 4
      F twig  (224444)     filled, for 7 brood
    Waiting for orders: 1 5 6
    """

  expect draft(plan_of("ABCABC"), example()).ends_with("Type go, or move someone.")
}

test "a refusal names the heads and the door" {
  order = Order { letter: letter('G'), soldiers: [2, 3] }
  expect refusal(:blocked(order, :too_wide)) == "2+3 is too wide for door G."
}

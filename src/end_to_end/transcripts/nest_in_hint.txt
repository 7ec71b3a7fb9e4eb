# A hint that keeps a nest.
$ --seed 334
> hint
> go
> hint
> go
> quit
---
[help]

=== Night 1 of 5 === Brood saved: you 0, rival 0 =======================
Level 5. Your soldiers: 1 2 3 4 5 6. The rival's: 1 2 3 4 5 6.
         door    brood  width  doorway      filled by, strongest first
Yours    A home      3      5  (.....)      1+4  2+3  5
         B home      5      7  (.......)    1+6  2+5  3+4
         C home      6      9  (.........)  3+6  4+5
Empty    D twig      4      7  (.......)    1+6  2+5  3+4
         E twig      5      6  (......)     1+5  2+4  6
         F twig      5      5  (.....)      1+4  2+3  5
         G twig      5      8  (........)   2+6  3+5
Rival's  X home      3      5  (.....)      1+4  2+3  5
         Y home      5      7  (.......)    1+6  2+5  3+4
         Z home      6      9  (.........)  3+6  4+5

The rival has committed to its plan.
Waiting for orders: 1 2 3 4 5 6
  B home  (3334444)    filled, for 5 brood
  E twig  (155555)     filled, for 5 brood
  G twig  (22666666)   filled, for 5 brood
Everyone has a doorway. Type go, or move someone.

=== Dawn after night 1 =================================================
         door    your heads   rival's heads
Yours    A home   -                          raided
         B home  (3334444)                   You held it: +5
         C home   -                          raided
Empty    D twig   -           (2255555)      Rival took it: +4
         E twig  (155555)      -             You took it: +5
         F twig   -           (14444)        Rival took it: +5
         G twig  (22666666)    -             You took it: +5
Rival's  X home                -             raided
         Y home                -             raided
         Z home               (333666666)    Rival held it: +6

You played B34 E15 G26. Nests taken: E G. Brood saved: 15.
Rival played D25 F14 Z36. Nests taken: D F. Brood saved: 15.
The rival had 5 plans in its mix, and gave this one a chance of 19%.
Against that whole mix, your plan's average lead was -0.4.
The best reply was B25 C36 F14, at +0.5.

=== Night 2 of 5 === Brood saved: you 15, rival 15 =====================
Level 5. Your soldiers: 1 2 3 4 5 6. The rival's: 1 2 3 4 5 6.
         door    brood  width  doorway      filled by, strongest first
Yours    A home      3      5  (.....)      1+4  2+3  5
         B home      5      7  (.......)    1+6  2+5  3+4
         C home      6      9  (.........)  3+6  4+5
         E nest      5      7  (.......)    1+6  2+5  3+4
         G nest      5      9  (.........)  3+6  4+5  (splits at dawn)
Empty    H twig      6      5  (.....)      1+4  2+3  5
         I twig      4      6  (......)     1+5  2+4  6
         J twig      5      7  (.......)    1+6  2+5  3+4
         K twig      7      8  (........)   2+6  3+5
Rival's  D nest      4      8  (........)   2+6  3+5
         F nest      5      6  (......)     1+5  2+4  6
         X home      3      5  (.....)      1+4  2+3  5
         Y home      5      7  (.......)    1+6  2+5  3+4
         Z home      6      9  (.........)  3+6  4+5

The rival has committed to its plan.
Waiting for orders: 1 2 3 4 5 6
  E nest  (3334444)    filled, for 5 brood
  I twig  (155555)     filled, for 4 brood
  K twig  (22666666)   filled, for 7 brood
Everyone has a doorway. Type go, or move someone.

=== Dawn after night 2 =================================================
         door    your heads   rival's heads
Yours    A home   -                          raided
         B home   -                          raided
         C home   -                          raided
         E nest  (3334444)                   You held it: +5
         G nest   -                          raided, and lost
Empty    H twig   -            -             nobody took it
         I twig  (155555)      -             You took it: +4
         J twig   -           (1666666)      Rival took it: +5
         K twig  (22666666)   (33355555)     You took it with a wider head: +7
Rival's  D nest                -             raided, and lost
         F nest               (224444)       Rival held it: +5
         X home                -             raided
         Y home                -             raided
         Z home                -             raided

You played E34 I15 K26. Nests taken: I K. Brood saved: 16.
Rival played F24 J16 K35. Nests taken: J. Brood saved: 10.
The rival had 6 plans in its mix, and gave this one a chance of 3%.
Against that whole mix, your plan's average lead was -0.7.
The best reply was C36 E25 H14, at +0.0.

=== Night 3 of 5 === Brood saved: you 31, rival 25 =====================
Level 5. Your soldiers: 1 2 3 4 5 6. The rival's: 1 2 3 4 5 6.
         door    brood  width  doorway      filled by, strongest first
Yours    A home      3      5  (.....)      1+4  2+3  5
         B home      5      7  (.......)    1+6  2+5  3+4
         C home      6      9  (.........)  3+6  4+5
         E nest      5      8  (........)   2+6  3+5
         I nest      4      7  (.......)    1+6  2+5  3+4
         K nest      7      9  (.........)  3+6  4+5  (splits at dawn)
Empty    L twig      4      5  (.....)      1+4  2+3  5
         M twig      6      7  (.......)    1+6  2+5  3+4
         N twig      4      4  (....)       1+3  4
         O twig      6      6  (......)     1+5  2+4  6
Rival's  F nest      5      7  (.......)    1+6  2+5  3+4
         J nest      5      8  (........)   2+6  3+5
         X home      3      5  (.....)      1+4  2+3  5
         Y home      5      7  (.......)    1+6  2+5  3+4
         Z home      6      9  (.........)  3+6  4+5

The rival has committed to its plan.
Waiting for orders: 1 2 3 4 5 6
You leave the branch. Brood saved: you 31, rival 25.
To play these twigs again, start with --seed 334.

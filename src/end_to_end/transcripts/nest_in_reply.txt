# A best reply that keeps a nest.
$ --seed 7
> hint
> go
> hint
> go
---
[help]

=== Night 1 of 5 === Brood saved: you 0, rival 0 =======================
Level 5. Your soldiers: 1 2 3 4 5 6. The rival's: 1 2 3 4 5 6.
         door    brood  width  doorway      filled by, strongest first
Yours    A home      3      5  (.....)      1+4  2+3  5
         B home      5      7  (.......)    1+6  2+5  3+4
         C home      6      9  (.........)  3+6  4+5
Empty    D twig      5      8  (........)   2+6  3+5
         E twig      6      4  (....)       1+3  4
         F twig      5      5  (.....)      1+4  2+3  5
         G twig      5      6  (......)     1+5  2+4  6
Rival's  X home      3      5  (.....)      1+4  2+3  5
         Y home      5      7  (.......)    1+6  2+5  3+4
         Z home      6      9  (.........)  3+6  4+5

The rival has committed to its plan.
Waiting for orders: 1 2 3 4 5 6
  B home  (3334444)    filled, for 5 brood
  D twig  (22666666)   filled, for 5 brood
  G twig  (155555)     filled, for 5 brood
Everyone has a doorway. Type go, or move someone.

=== Dawn after night 1 =================================================
         door    your heads   rival's heads
Yours    A home   -                          raided
         B home  (3334444)                   You held it: +5
         C home   -                          raided
Empty    D twig  (22666666)   (22666666)     deadlock: nobody took it
         E twig   -           (1333)         Rival took it: +6
         F twig   -            -             nobody took it
         G twig  (155555)      -             You took it: +5
Rival's  X home                -             raided
         Y home                -             raided
         Z home               (444455555)    Rival held it: +6

You played B34 D26 G15. Nests taken: G. Brood saved: 10.
Rival played D26 E13 Z45. Nests taken: E. Brood saved: 12.
The rival had 4 plans in its mix, and gave this one a chance of 46%.
Against that whole mix, your plan's average lead was -0.7.
The best reply was C45 D26 E13, at +0.5.

=== Night 2 of 5 === Brood saved: you 10, rival 12 =====================
Level 5. Your soldiers: 1 2 3 4 5 6. The rival's: 1 2 3 4 5 6.
         door    brood  width  doorway      filled by, strongest first
Yours    A home      3      5  (.....)      1+4  2+3  5
         B home      5      7  (.......)    1+6  2+5  3+4
         C home      6      9  (.........)  3+6  4+5
         G nest      5      7  (.......)    1+6  2+5  3+4
Empty    H twig      5      4  (....)       1+3  4
         I twig      6      6  (......)     1+5  2+4  6
         J twig      7      8  (........)   2+6  3+5
         K twig      7      5  (.....)      1+4  2+3  5
Rival's  E nest      6      5  (.....)      1+4  2+3  5
         X home      3      5  (.....)      1+4  2+3  5
         Y home      5      7  (.......)    1+6  2+5  3+4
         Z home      6      9  (.........)  3+6  4+5

The rival has committed to its plan.
Waiting for orders: 1 2 3 4 5 6
  C home  (444455555)  filled, for 6 brood
  H twig  (1333)       filled, for 5 brood
  J twig  (22666666)   filled, for 7 brood
Everyone has a doorway. Type go, or move someone.

=== Dawn after night 2 =================================================
         door    your heads   rival's heads
Yours    A home   -                          raided
         B home   -                          raided
         C home  (444455555)                 You held it: +6
         G nest   -                          raided, and lost
Empty    H twig  (1333)       (1333)         deadlock: nobody took it
         I twig   -           (4444..)       nobody took it
         J twig  (22666666)   (22666666)     deadlock: nobody took it
         K twig   -            -             nobody took it
Rival's  E nest               (55555)        Rival held it: +6
         X home                -             raided
         Y home                -             raided
         Z home                -             raided

You played C45 H13 J26. Nests taken: none. Brood saved: 6.
Rival played E5 H13 I4 J26. Nests taken: none. Brood saved: 6.
The rival had 6 plans in its mix, and gave this one a chance of 8%.
Against that whole mix, your plan's average lead was -1.6.
The best reply was C36 G25 K14, at -1.3.

=== Night 3 of 5 === Brood saved: you 16, rival 18 =====================
Level 5. Your soldiers: 1 2 3 4 5 6. The rival's: 1 2 3 4 5 6.
         door    brood  width  doorway      filled by, strongest first
Yours    A home      3      5  (.....)      1+4  2+3  5
         B home      5      7  (.......)    1+6  2+5  3+4
         C home      6      9  (.........)  3+6  4+5
Empty    L twig      7      4  (....)       1+3  4
         M twig      5      7  (.......)    1+6  2+5  3+4
         N twig      6      5  (.....)      1+4  2+3  5
         O twig      6      6  (......)     1+5  2+4  6
Rival's  E nest      6      6  (......)     1+5  2+4  6
         X home      3      5  (.....)      1+4  2+3  5
         Y home      5      7  (.......)    1+6  2+5  3+4
         Z home      6      9  (.........)  3+6  4+5

The rival has committed to its plan.
Waiting for orders: 1 2 3 4 5 6
You leave the branch. Brood saved: you 16, rival 18.
To play these twigs again, start with --seed 7.

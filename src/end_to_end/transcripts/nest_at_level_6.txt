# A hint that keeps a nest at level 6.
$ --seed 599 --level 6
> hint
> go
> hint
> go
---
[help]

=== Night 1 of 5 === Brood saved: you 0, rival 0 =======================
Level 6. Your soldiers: 1 2 3 4 5. The rival's: 1 2 3 5 6.
         door    brood  width  doorway      filled by, strongest first
Yours    A home      3      5  (.....)      1+4  2+3  5
         B home      5      7  (.......)    2+5  3+4
         C home      6      9  (.........)  4+5
Empty    D twig      6      7  (.......)    2+5  3+4  (rival: 1+6  2+5)
         E twig      3      8  (........)   3+5  (rival: 2+6  3+5)
         F twig      3      4  (....)       1+3  4  (rival: 1+3)
         G twig      4      6  (......)     1+5  2+4  (rival: 1+5  6)
Rival's  X home      3      5  (.....)      2+3  5
         Y home      5      7  (.......)    1+6  2+5
         Z home      6      9  (.........)  3+6

The rival has committed to its plan.
Waiting for orders: 1 2 3 4 5
  A home  (55555)      filled, for 3 brood
  F twig  (1333)       filled, for 3 brood
  G twig  (224444)     filled, for 4 brood
Everyone has a doorway. Type go, or move someone.

=== Dawn after night 1 =================================================
         door    your heads   rival's heads
Yours    A home  (55555)                     You held it: +3
         B home   -                          raided
         C home   -                          raided
Empty    D twig   -           (2255555)      Rival took it: +6
         E twig   -           (1.......)     nobody took it
         F twig  (1333)        -             You took it: +3
         G twig  (224444)      -             You took it: +4
Rival's  X home                -             raided
         Y home                -             raided
         Z home               (333666666)    Rival held it: +6

You played A5 F13 G24. Nests taken: F G. Brood saved: 10.
Rival played D25 E1 Z36. Nests taken: D. Brood saved: 12.
The rival had 5 plans in its mix, and gave this one a chance of 40%.
Against that whole mix, your plan's average lead was -1.6.
The best reply was A23 F4 G15, at -1.4.

=== Night 2 of 5 === Brood saved: you 10, rival 12 =====================
Level 6. Your soldiers: 1 2 3 4 5. The rival's: 1 2 3 5 6.
         door    brood  width  doorway      filled by, strongest first
Yours    A home      3      5  (.....)      1+4  2+3  5
         B home      5      7  (.......)    2+5  3+4
         C home      6      9  (.........)  4+5
         F nest      3      5  (.....)      1+4  2+3  5
         G nest      4      7  (.......)    2+5  3+4
Empty    H twig      4      5  (.....)      1+4  2+3  5  (rival: 2+3  5)
         I twig      5      6  (......)     1+5  2+4  (rival: 1+5  6)
         J twig      4      8  (........)   3+5  (rival: 2+6  3+5)
         K twig      7      4  (....)       1+3  4  (rival: 1+3)
Rival's  D nest      6      8  (........)   2+6  3+5
         X home      3      5  (.....)      2+3  5
         Y home      5      7  (.......)    1+6  2+5
         Z home      6      9  (.........)  3+6

The rival has committed to its plan.
Waiting for orders: 1 2 3 4 5
  F nest  (55555)      filled, for 3 brood
  I twig  (224444)     filled, for 5 brood
  K twig  (1333)       filled, for 7 brood
Everyone has a doorway. Type go, or move someone.

=== Dawn after night 2 =================================================
         door    your heads   rival's heads
Yours    A home   -                          raided
         B home   -                          raided
         C home   -                          raided
         F nest  (55555)                     You held it: +3
         G nest   -                          raided, and lost
Empty    H twig   -           (55555)        Rival took it: +4
         I twig  (224444)      -             You took it: +5
         J twig   -            -             nobody took it
         K twig  (1333)       (1333)         deadlock: nobody took it
Rival's  D nest               (22666666)     Rival held it: +6
         X home                -             raided
         Y home                -             raided
         Z home                -             raided

You played F5 I24 K13. Nests taken: I. Brood saved: 8.
Rival played D26 H5 K13. Nests taken: H. Brood saved: 10.
The rival had 5 plans in its mix, and gave this one a chance of 52%.
Against that whole mix, your plan's average lead was -1.3.
The best reply was H5 I24 K13, at -0.7.

=== Night 3 of 5 === Brood saved: you 18, rival 22 =====================
Level 6. Your soldiers: 1 2 3 4 5. The rival's: 1 2 3 5 6.
         door    brood  width  doorway      filled by, strongest first
Yours    A home      3      5  (.....)      1+4  2+3  5
         B home      5      7  (.......)    2+5  3+4
         C home      6      9  (.........)  4+5
         F nest      3      6  (......)     1+5  2+4
         I nest      5      7  (.......)    2+5  3+4
Empty    L twig      7      4  (....)       1+3  4  (rival: 1+3)
         M twig      6      7  (.......)    2+5  3+4  (rival: 1+6  2+5)
         N twig      5      5  (.....)      1+4  2+3  5  (rival: 2+3  5)
         O twig      6      6  (......)     1+5  2+4  (rival: 1+5  6)
Rival's  D nest      6      9  (.........)  3+6  (splits at dawn)
         H nest      4      6  (......)     1+5  6
         X home      3      5  (.....)      2+3  5
         Y home      5      7  (.......)    1+6  2+5
         Z home      6      9  (.........)  3+6

The rival has committed to its plan.
Waiting for orders: 1 2 3 4 5
You leave the branch. Brood saved: you 18, rival 22.
To play these twigs again, start with --seed 599 --level 6.

# A night with the coach's best reply.
$ --seed 3
> d14 f26 g5 a3
> go
---
[help]

=== Night 1 of 5 === Brood saved: you 0, rival 0 =======================
Level 5. Your soldiers: 1 2 3 4 5 6. The rival's: 1 2 3 4 5 6.
         door    brood  width  doorway      filled by, strongest first
Yours    A home      3      5  (.....)      1+4  2+3  5
         B home      5      7  (.......)    1+6  2+5  3+4
         C home      6      9  (.........)  3+6  4+5
Empty    D twig      5      5  (.....)      1+4  2+3  5
         E twig      4      4  (....)       1+3  4
         F twig      4      8  (........)   2+6  3+5
         G twig      5      6  (......)     1+5  2+4  6
Rival's  X home      3      5  (.....)      1+4  2+3  5
         Y home      5      7  (.......)    1+6  2+5  3+4
         Z home      6      9  (.........)  3+6  4+5

The rival has committed to its plan.
Waiting for orders: 1 2 3 4 5 6
  A home  (333..)      a gap of 2
  D twig  (14444)      filled, for 5 brood
  F twig  (22666666)   filled, for 4 brood
  G twig  (55555.)     a gap of 1
Everyone has a doorway. Type go, or move someone.

=== Dawn after night 1 =================================================
         door    your heads   rival's heads
Yours    A home  (333..)                     raided
         B home   -                          raided
         C home   -                          raided
Empty    D twig  (14444)      (14444)        deadlock: nobody took it
         E twig   -            -             nobody took it
         F twig  (22666666)    -             You took it: +4
         G twig  (55555.)      -             nobody took it
Rival's  X home                -             raided
         Y home               (2255555)      Rival held it: +5
         Z home               (333666666)    Rival held it: +6

You played A3 D14 F26 G5. Nests taken: F. Brood saved: 4.
Rival played D14 Y25 Z36. Nests taken: none. Brood saved: 11.
The rival had 8 plans in its mix, and gave this one a chance of 49%.
Against that whole mix, your plan's average lead was -6.3.
The best reply was B25 C36 D14, at +0.7.

=== Night 2 of 5 === Brood saved: you 4, rival 11 ======================
Level 5. Your soldiers: 1 2 3 4 5 6. The rival's: 1 2 3 4 5 6.
         door    brood  width  doorway      filled by, strongest first
Yours    A home      3      5  (.....)      1+4  2+3  5
         B home      5      7  (.......)    1+6  2+5  3+4
         C home      6      9  (.........)  3+6  4+5
         F nest      4      9  (.........)  3+6  4+5  (splits at dawn)
Empty    H twig      6      5  (.....)      1+4  2+3  5
         I twig      4      7  (.......)    1+6  2+5  3+4
         J twig      5      6  (......)     1+5  2+4  6
         K twig      7      4  (....)       1+3  4
Rival's  X home      3      5  (.....)      1+4  2+3  5
         Y home      5      7  (.......)    1+6  2+5  3+4
         Z home      6      9  (.........)  3+6  4+5

The rival has committed to its plan.
Waiting for orders: 1 2 3 4 5 6
You leave the branch. Brood saved: you 4, rival 11.
To play these twigs again, start with --seed 3.

# One twig, with the rest staying home.
$ --seed 3
> d14
> go
---
[help]

=== Night 1 of 5 === Brood saved: you 0, rival 0 =======================
Level 5. Your soldiers: 1 2 3 4 5 6. The rival's: 1 2 3 4 5 6.
         door    brood  width  doorway      filled by, strongest first
Yours    A home      3      5  (.....)      1+4  2+3  5
         B home      5      7  (.......)    1+6  2+5  3+4
         C home      6      9  (.........)  3+6  4+5
Empty    D twig      5      5  (.....)      1+4  2+3  5
         E twig      4      4  (....)       1+3  4
         F twig      4      8  (........)   2+6  3+5
         G twig      5      6  (......)     1+5  2+4  6
Rival's  X home      3      5  (.....)      1+4  2+3  5
         Y home      5      7  (.......)    1+6  2+5  3+4
         Z home      6      9  (.........)  3+6  4+5

The rival has committed to its plan.
Waiting for orders: 1 2 3 4 5 6
  D twig  (14444)      filled, for 5 brood
Waiting for orders: 2 3 5 6
Staying home: B25 C36

=== Dawn after night 1 =================================================
         door    your heads   rival's heads
Yours    A home   -                          raided
         B home  (2255555)                   You held it: +5
         C home  (333666666)                 You held it: +6
Empty    D twig  (14444)      (14444)        deadlock: nobody took it
         E twig   -            -             nobody took it
         F twig   -            -             nobody took it
         G twig   -            -             nobody took it
Rival's  X home                -             raided
         Y home               (2255555)      Rival held it: +5
         Z home               (333666666)    Rival held it: +6

You played B25 C36 D14. Nests taken: none. Brood saved: 11.
Rival played D14 Y25 Z36. Nests taken: none. Brood saved: 11.
The rival had 8 plans in its mix, and gave this one a chance of 49%.
Against that whole mix, your plan's average lead was +0.7.
No plan would have done better.

=== Night 2 of 5 === Brood saved: you 11, rival 11 =====================
Level 5. Your soldiers: 1 2 3 4 5 6. The rival's: 1 2 3 4 5 6.
         door    brood  width  doorway      filled by, strongest first
Yours    A home      3      5  (.....)      1+4  2+3  5
         B home      5      7  (.......)    1+6  2+5  3+4
         C home      6      9  (.........)  3+6  4+5
Empty    H twig      6      5  (.....)      1+4  2+3  5
         I twig      4      7  (.......)    1+6  2+5  3+4
         J twig      5      6  (......)     1+5  2+4  6
         K twig      7      4  (....)       1+3  4
Rival's  X home      3      5  (.....)      1+4  2+3  5
         Y home      5      7  (.......)    1+6  2+5  3+4
         Z home      6      9  (.........)  3+6  4+5

The rival has committed to its plan.
Waiting for orders: 1 2 3 4 5 6
You leave the branch. Brood saved: you 11, rival 11.
To play these twigs again, start with --seed 3.

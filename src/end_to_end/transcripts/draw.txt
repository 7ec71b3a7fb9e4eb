# A game that ends in a draw.
$ --seed 17
> hint
> go
> hint
> go
> hint
> go
> hint
> go
> hint
> go
---
[help]

=== Night 1 of 5 === Brood saved: you 0, rival 0 =======================
Level 5. Your soldiers: 1 2 3 4 5 6. The rival's: 1 2 3 4 5 6.
         door    brood  width  doorway      filled by, strongest first
Yours    A home      3      5  (.....)      1+4  2+3  5
         B home      5      7  (.......)    1+6  2+5  3+4
         C home      6      9  (.........)  3+6  4+5
Empty    D twig      5      7  (.......)    1+6  2+5  3+4
         E twig      6      6  (......)     1+5  2+4  6
         F twig      3      8  (........)   2+6  3+5
         G twig      5      4  (....)       1+3  4
Rival's  X home      3      5  (.....)      1+4  2+3  5
         Y home      5      7  (.......)    1+6  2+5  3+4
         Z home      6      9  (.........)  3+6  4+5

The rival has committed to its plan.
Waiting for orders: 1 2 3 4 5 6
  B home  (3334444)    filled, for 5 brood
  E twig  (155555)     filled, for 6 brood
  F twig  (22666666)   filled, for 3 brood
Everyone has a doorway. Type go, or move someone.

=== Dawn after night 1 =================================================
         door    your heads   rival's heads
Yours    A home   -                          raided
         B home  (3334444)                   You held it: +5
         C home   -                          raided
Empty    D twig   -           (3334444)      Rival took it: +5
         E twig  (155555)     (155555)       deadlock: nobody took it
         F twig  (22666666)   (22666666)     deadlock: nobody took it
         G twig   -            -             nobody took it
Rival's  X home                -             raided
         Y home                -             raided
         Z home                -             raided

You played B34 E15 F26. Nests taken: none. Brood saved: 5.
Rival played D34 E15 F26. Nests taken: D. Brood saved: 5.
The rival had 7 plans in its mix, and gave this one a chance of 6%.
Against that whole mix, your plan's average lead was -0.4.
The best reply was A2 C36 E15 G4, at +0.4.

=== Night 2 of 5 === Brood saved: you 5, rival 5 =======================
Level 5. Your soldiers: 1 2 3 4 5 6. The rival's: 1 2 3 4 5 6.
         door    brood  width  doorway      filled by, strongest first
Yours    A home      3      5  (.....)      1+4  2+3  5
         B home      5      7  (.......)    1+6  2+5  3+4
         C home      6      9  (.........)  3+6  4+5
Empty    H twig      6      5  (.....)      1+4  2+3  5
         I twig      5      8  (........)   2+6  3+5
         J twig      7      7  (.......)    1+6  2+5  3+4
         K twig      7      4  (....)       1+3  4
Rival's  D nest      5      8  (........)   2+6  3+5
         X home      3      5  (.....)      1+4  2+3  5
         Y home      5      7  (.......)    1+6  2+5  3+4
         Z home      6      9  (.........)  3+6  4+5

The rival has committed to its plan.
Waiting for orders: 1 2 3 4 5 6
  C home  (444455555)  filled, for 6 brood
  I twig  (22666666)   filled, for 5 brood
  K twig  (1333)       filled, for 7 brood
Everyone has a doorway. Type go, or move someone.

=== Dawn after night 2 =================================================
         door    your heads   rival's heads
Yours    A home   -                          raided
         B home   -                          raided
         C home  (444455555)                 You held it: +6
Empty    H twig   -            -             nobody took it
         I twig  (22666666)   (22666666)     deadlock: nobody took it
         J twig   -            -             nobody took it
         K twig  (1333)       (1333)         deadlock: nobody took it
Rival's  D nest                -             raided, and lost
         X home                -             raided
         Y home                -             raided
         Z home               (444455555)    Rival held it: +6

You played C45 I26 K13. Nests taken: none. Brood saved: 6.
Rival played I26 K13 Z45. Nests taken: none. Brood saved: 6.
The rival had 6 plans in its mix, and gave this one a chance of 27%.
Against that whole mix, your plan's average lead was +0.4.
No plan would have done better.

=== Night 3 of 5 === Brood saved: you 11, rival 11 =====================
Level 5. Your soldiers: 1 2 3 4 5 6. The rival's: 1 2 3 4 5 6.
         door    brood  width  doorway      filled by, strongest first
Yours    A home      3      5  (.....)      1+4  2+3  5
         B home      5      7  (.......)    1+6  2+5  3+4
         C home      6      9  (.........)  3+6  4+5
Empty    L twig      6      6  (......)     1+5  2+4  6
         M twig      5      4  (....)       1+3  4
         N twig      4      5  (.....)      1+4  2+3  5
         O twig      6      8  (........)   2+6  3+5
Rival's  X home      3      5  (.....)      1+4  2+3  5
         Y home      5      7  (.......)    1+6  2+5  3+4
         Z home      6      9  (.........)  3+6  4+5

The rival has committed to its plan.
Waiting for orders: 1 2 3 4 5 6
  B home  (3334444)    filled, for 5 brood
  L twig  (155555)     filled, for 6 brood
  O twig  (22666666)   filled, for 6 brood
Everyone has a doorway. Type go, or move someone.

=== Dawn after night 3 =================================================
         door    your heads   rival's heads
Yours    A home   -                          raided
         B home  (3334444)                   You held it: +5
         C home   -                          raided
Empty    L twig  (155555)     (155555)       deadlock: nobody took it
         M twig   -            -             nobody took it
         N twig   -            -             nobody took it
         O twig  (22666666)   (22666666)     deadlock: nobody took it
Rival's  X home                -             raided
         Y home               (3334444)      Rival held it: +5
         Z home                -             raided

You played B34 L15 O26. Nests taken: none. Brood saved: 5.
Rival played L15 O26 Y34. Nests taken: none. Brood saved: 5.
The rival had 4 plans in its mix, and gave this one a chance of 46%.
Against that whole mix, your plan's average lead was +0.1.
No plan would have done better.

=== Night 4 of 5 === Brood saved: you 16, rival 16 =====================
Level 5. Your soldiers: 1 2 3 4 5 6. The rival's: 1 2 3 4 5 6.
         door    brood  width  doorway      filled by, strongest first
Yours    A home      3      5  (.....)      1+4  2+3  5
         B home      5      7  (.......)    1+6  2+5  3+4
         C home      6      9  (.........)  3+6  4+5
Empty    P twig      5      8  (........)   2+6  3+5
         Q twig      7      5  (.....)      1+4  2+3  5
         R twig      5      6  (......)     1+5  2+4  6
         S twig      8      7  (.......)    1+6  2+5  3+4
Rival's  X home      3      5  (.....)      1+4  2+3  5
         Y home      5      7  (.......)    1+6  2+5  3+4
         Z home      6      9  (.........)  3+6  4+5

The rival has committed to its plan.
Waiting for orders: 1 2 3 4 5 6
  B home  (2255555)    filled, for 5 brood
  C home  (333666666)  filled, for 6 brood
  Q twig  (14444)      filled, for 7 brood
Everyone has a doorway. Type go, or move someone.

=== Dawn after night 4 =================================================
         door    your heads   rival's heads
Yours    A home   -                          raided
         B home  (2255555)                   You held it: +5
         C home  (333666666)                 You held it: +6
Empty    P twig   -           (33355555)     Rival took it: +5
         Q twig  (14444)       -             You took it: +7
         R twig   -           (224444)       Rival took it: +5
         S twig   -           (1666666)      Rival took it: +8
Rival's  X home                -             raided
         Y home                -             raided
         Z home                -             raided

You played B25 C36 Q14. Nests taken: Q. Brood saved: 18.
Rival played P35 R24 S16. Nests taken: P R S. Brood saved: 18.
The rival had 5 plans in its mix, and gave this one a chance of 25%.
Against that whole mix, your plan's average lead was +0.3.
No plan would have done better.

=== Night 5 of 5 === Brood saved: you 34, rival 34 =====================
Level 5. Your soldiers: 1 2 3 4 5 6. The rival's: 1 2 3 4 5 6.
         door    brood  width  doorway      filled by, strongest first
Yours    A home      3      5  (.....)      1+4  2+3  5
         B home      5      7  (.......)    1+6  2+5  3+4
         C home      6      9  (.........)  3+6  4+5
         Q nest      7      6  (......)     1+5  2+4  6
Empty    T twig      6      8  (........)   2+6  3+5
         U twig      6      6  (......)     1+5  2+4  6
         V twig      5      4  (....)       1+3  4
         W twig      5      7  (.......)    1+6  2+5  3+4
Rival's  P nest      5      9  (.........)  3+6  4+5  (splits at dawn)
         R nest      5      7  (.......)    1+6  2+5  3+4
         S nest      8      8  (........)   2+6  3+5
         X home      3      5  (.....)      1+4  2+3  5
         Y home      5      7  (.......)    1+6  2+5  3+4
         Z home      6      9  (.........)  3+6  4+5

The rival has committed to its plan.
Waiting for orders: 1 2 3 4 5 6
  C home  (333666666)  filled, for 6 brood
  Q nest  (224444)     filled, for 7 brood
  U twig  (155555)     filled, for 6 brood
Everyone has a doorway. Type go, or move someone.

=== Dawn after night 5 =================================================
         door    your heads   rival's heads
Yours    A home   -                          raided
         B home   -                          raided
         C home  (333666666)                 You held it: +6
         Q nest  (224444)                    You held it: +7
Empty    T twig   -            -             nobody took it
         U twig  (155555)      -             You took it: +6
         V twig   -           (1333)         Rival took it: +5
         W twig   -            -             nobody took it
Rival's  P nest                -             raided, and lost
         R nest                -             raided, and lost
         S nest               (22666666)     Rival held it: +8
         X home                -             raided
         Y home                -             raided
         Z home               (444455555)    Rival held it: +6

You played C36 Q24 U15. Nests taken: U. Brood saved: 19.
Rival played S26 V13 Z45. Nests taken: V. Brood saved: 19.
The rival had 7 plans in its mix, and gave this one a chance of 42%.
Against that whole mix, your plan's average lead was +0.2.
No plan would have done better.

=== The last night is over =============================================
Brood saved: you 53, rival 53. It's a draw, and the colonies share the branch.
To play these twigs again, start with --seed 17.

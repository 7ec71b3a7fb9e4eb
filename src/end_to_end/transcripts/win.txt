# A game that's won with the best replies.
$ --seed 1 --level 5
> c45 d26 e13
> go
> c45 h13 j26
> go
> c45 l13 o26
> go
> c36 p25 s14
> go
> a5 s6 u24 v13
> go
---
[help]

=== Night 1 of 5 === Brood saved: you 0, rival 0 =======================
Level 5. Your soldiers: 1 2 3 4 5 6. The rival's: 1 2 3 4 5 6.
         door    brood  width  doorway      filled by, strongest first
Yours    A home      3      5  (.....)      1+4  2+3  5
         B home      5      7  (.......)    1+6  2+5  3+4
         C home      6      9  (.........)  3+6  4+5
Empty    D twig      5      8  (........)   2+6  3+5
         E twig      6      4  (....)       1+3  4
         F twig      3      6  (......)     1+5  2+4  6
         G twig      6      7  (.......)    1+6  2+5  3+4
Rival's  X home      3      5  (.....)      1+4  2+3  5
         Y home      5      7  (.......)    1+6  2+5  3+4
         Z home      6      9  (.........)  3+6  4+5

The rival has committed to its plan.
Waiting for orders: 1 2 3 4 5 6
  C home  (444455555)  filled, for 6 brood
  D twig  (22666666)   filled, for 5 brood
  E twig  (1333)       filled, for 6 brood
Everyone has a doorway. Type go, or move someone.

=== Dawn after night 1 =================================================
         door    your heads   rival's heads
Yours    A home   -                          raided
         B home   -                          raided
         C home  (444455555)                 You held it: +6
Empty    D twig  (22666666)   (22666666)     deadlock: nobody took it
         E twig  (1333)       (1333)         deadlock: nobody took it
         F twig   -            -             nobody took it
         G twig   -            -             nobody took it
Rival's  X home                -             raided
         Y home                -             raided
         Z home               (444455555)    Rival held it: +6

You played C45 D26 E13. Nests taken: none. Brood saved: 6.
Rival played D26 E13 Z45. Nests taken: none. Brood saved: 6.
The rival had 4 plans in its mix, and gave this one a chance of 76%.
Against that whole mix, your plan's average lead was +0.5.
No plan would have done better.

=== Night 2 of 5 === Brood saved: you 6, rival 6 =======================
Level 5. Your soldiers: 1 2 3 4 5 6. The rival's: 1 2 3 4 5 6.
         door    brood  width  doorway      filled by, strongest first
Yours    A home      3      5  (.....)      1+4  2+3  5
         B home      5      7  (.......)    1+6  2+5  3+4
         C home      6      9  (.........)  3+6  4+5
Empty    H twig      4      4  (....)       1+3  4
         I twig      5      7  (.......)    1+6  2+5  3+4
         J twig      6      8  (........)   2+6  3+5
         K twig      4      5  (.....)      1+4  2+3  5
Rival's  X home      3      5  (.....)      1+4  2+3  5
         Y home      5      7  (.......)    1+6  2+5  3+4
         Z home      6      9  (.........)  3+6  4+5

The rival has committed to its plan.
Waiting for orders: 1 2 3 4 5 6
  C home  (444455555)  filled, for 6 brood
  H twig  (1333)       filled, for 4 brood
  J twig  (22666666)   filled, for 6 brood
Everyone has a doorway. Type go, or move someone.

=== Dawn after night 2 =================================================
         door    your heads   rival's heads
Yours    A home   -                          raided
         B home   -                          raided
         C home  (444455555)                 You held it: +6
Empty    H twig  (1333)        -             You took it: +4
         I twig   -           (2255555)      Rival took it: +5
         J twig  (22666666)    -             You took it: +6
         K twig   -           (14444)        Rival took it: +4
Rival's  X home                -             raided
         Y home                -             raided
         Z home               (333666666)    Rival held it: +6

You played C45 H13 J26. Nests taken: H J. Brood saved: 16.
Rival played I25 K14 Z36. Nests taken: I K. Brood saved: 15.
The rival had 7 plans in its mix, and gave this one a chance of 10%.
Against that whole mix, your plan's average lead was +0.6.
No plan would have done better.

=== Night 3 of 5 === Brood saved: you 22, rival 21 =====================
Level 5. Your soldiers: 1 2 3 4 5 6. The rival's: 1 2 3 4 5 6.
         door    brood  width  doorway      filled by, strongest first
Yours    A home      3      5  (.....)      1+4  2+3  5
         B home      5      7  (.......)    1+6  2+5  3+4
         C home      6      9  (.........)  3+6  4+5
         H nest      4      5  (.....)      1+4  2+3  5
         J nest      6      9  (.........)  3+6  4+5  (splits at dawn)
Empty    L twig      4      4  (....)       1+3  4
         M twig      4      7  (.......)    1+6  2+5  3+4
         N twig      4      6  (......)     1+5  2+4  6
         O twig      7      8  (........)   2+6  3+5
Rival's  I nest      5      8  (........)   2+6  3+5
         K nest      4      6  (......)     1+5  2+4  6
         X home      3      5  (.....)      1+4  2+3  5
         Y home      5      7  (.......)    1+6  2+5  3+4
         Z home      6      9  (.........)  3+6  4+5

The rival has committed to its plan.
Waiting for orders: 1 2 3 4 5 6
  C home  (444455555)  filled, for 6 brood
  L twig  (1333)       filled, for 4 brood
  O twig  (22666666)   filled, for 7 brood
Everyone has a doorway. Type go, or move someone.

=== Dawn after night 3 =================================================
         door    your heads   rival's heads
Yours    A home   -                          raided
         B home   -                          raided
         C home  (444455555)                 You held it: +6
         H nest   -                          raided, and lost
         J nest   -                          raided, and lost
Empty    L twig  (1333)        -             You took it: +4
         M twig   -            -             nobody took it
         N twig   -            -             nobody took it
         O twig  (22666666)   (22666666)     deadlock: nobody took it
Rival's  I nest                -             raided, and lost
         K nest               (155555)       Rival held it: +4
         X home                -             raided
         Y home               (3334444)      Rival held it: +5
         Z home                -             raided

You played C45 L13 O26. Nests taken: L. Brood saved: 10.
Rival played K15 O26 Y34. Nests taken: none. Brood saved: 9.
The rival had 6 plans in its mix, and gave this one a chance of 20%.
Against that whole mix, your plan's average lead was +0.6.
No plan would have done better.

=== Night 4 of 5 === Brood saved: you 32, rival 30 =====================
Level 5. Your soldiers: 1 2 3 4 5 6. The rival's: 1 2 3 4 5 6.
         door    brood  width  doorway      filled by, strongest first
Yours    A home      3      5  (.....)      1+4  2+3  5
         B home      5      7  (.......)    1+6  2+5  3+4
         C home      6      9  (.........)  3+6  4+5
         L nest      4      5  (.....)      1+4  2+3  5
Empty    P twig      6      7  (.......)    1+6  2+5  3+4
         Q twig      6      4  (....)       1+3  4
         R twig      6      8  (........)   2+6  3+5
         S twig      7      5  (.....)      1+4  2+3  5
Rival's  K nest      4      7  (.......)    1+6  2+5  3+4
         X home      3      5  (.....)      1+4  2+3  5
         Y home      5      7  (.......)    1+6  2+5  3+4
         Z home      6      9  (.........)  3+6  4+5

The rival has committed to its plan.
Waiting for orders: 1 2 3 4 5 6
  C home  (333666666)  filled, for 6 brood
  P twig  (2255555)    filled, for 6 brood
  S twig  (14444)      filled, for 7 brood
Everyone has a doorway. Type go, or move someone.

=== Dawn after night 4 =================================================
         door    your heads   rival's heads
Yours    A home   -                          raided
         B home   -                          raided
         C home  (333666666)                 You held it: +6
         L nest   -                          raided, and lost
Empty    P twig  (2255555)    (1666666)      Rival took it with a wider head: +6
         Q twig   -           (4444)         Rival took it: +6
         R twig   -            -             nobody took it
         S twig  (14444)      (22333)        You took it with a wider head: +7
Rival's  K nest                -             raided, and lost
         X home               (55555)        Rival held it: +3
         Y home                -             raided
         Z home                -             raided

You played C36 P25 S14. Nests taken: S. Brood saved: 13.
Rival played P16 Q4 S23 X5. Nests taken: P Q. Brood saved: 15.
The rival had 4 plans in its mix, and gave this one a chance of 12%.
Against that whole mix, your plan's average lead was +0.4.
No plan would have done better.

=== Night 5 of 5 === Brood saved: you 45, rival 45 =====================
Level 5. Your soldiers: 1 2 3 4 5 6. The rival's: 1 2 3 4 5 6.
         door    brood  width  doorway      filled by, strongest first
Yours    A home      3      5  (.....)      1+4  2+3  5
         B home      5      7  (.......)    1+6  2+5  3+4
         C home      6      9  (.........)  3+6  4+5
         S nest      7      6  (......)     1+5  2+4  6
Empty    T twig      6      7  (.......)    1+6  2+5  3+4
         U twig      5      6  (......)     1+5  2+4  6
         V twig      6      4  (....)       1+3  4
         W twig      5      5  (.....)      1+4  2+3  5
Rival's  P nest      6      8  (........)   2+6  3+5
         Q nest      6      5  (.....)      1+4  2+3  5
         X home      3      5  (.....)      1+4  2+3  5
         Y home      5      7  (.......)    1+6  2+5  3+4
         Z home      6      9  (.........)  3+6  4+5

The rival has committed to its plan.
Waiting for orders: 1 2 3 4 5 6
  A home  (55555)      filled, for 3 brood
  S nest  (666666)     filled, for 7 brood
  U twig  (224444)     filled, for 5 brood
  V twig  (1333)       filled, for 6 brood
Everyone has a doorway. Type go, or move someone.

=== Dawn after night 5 =================================================
         door    your heads   rival's heads
Yours    A home  (55555)                     You held it: +3
         B home   -                          raided
         C home   -                          raided
         S nest  (666666)                    You held it: +7
Empty    T twig   -           (1666666)      Rival took it: +6
         U twig  (224444)      -             You took it: +5
         V twig  (1333)       (4444)         You took it, two heads to one: +6
         W twig   -           (22333)        Rival took it: +5
Rival's  P nest                -             raided, and lost
         Q nest               (55555)        Rival held it: +6
         X home                -             raided
         Y home                -             raided
         Z home                -             raided

You played A5 S6 U24 V13. Nests taken: U V. Brood saved: 21.
Rival played Q5 T16 V4 W23. Nests taken: T W. Brood saved: 17.
The rival had 8 plans in its mix, and gave this one a chance of 31%.
Against that whole mix, your plan's average lead was +2.6.
No plan would have done better.

=== The last night is over =============================================
Brood saved: you 66, rival 62. Your colony wins!
For a harder game, try --level 6.
To play these twigs again, start with --seed 1.

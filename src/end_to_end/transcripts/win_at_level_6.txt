# A win at level 6, which has no harder level to suggest.
$ --seed 3 --level 6
> hint
> go
> hint
> go
> hint
> go
> hint
> go
> hint
> go
---
[help]

=== Night 1 of 5 === Brood saved: you 0, rival 0 =======================
Level 6. Your soldiers: 1 2 3 4 5. The rival's: 1 2 3 5 6.
         door    brood  width  doorway      filled by, strongest first
Yours    A home      3      5  (.....)      1+4  2+3  5
         B home      5      7  (.......)    2+5  3+4
         C home      6      9  (.........)  4+5
Empty    D twig      5      5  (.....)      1+4  2+3  5  (rival: 2+3  5)
         E twig      4      4  (....)       1+3  4  (rival: 1+3)
         F twig      4      8  (........)   3+5  (rival: 2+6  3+5)
         G twig      5      6  (......)     1+5  2+4  (rival: 1+5  6)
Rival's  X home      3      5  (.....)      2+3  5
         Y home      5      7  (.......)    1+6  2+5
         Z home      6      9  (.........)  3+6

The rival has committed to its plan.
Waiting for orders: 1 2 3 4 5
  D twig  (22333)      filled, for 5 brood
  E twig  (4444)       filled, for 4 brood
  G twig  (155555)     filled, for 5 brood
Everyone has a doorway. Type go, or move someone.

=== Dawn after night 1 =================================================
         door    your heads   rival's heads
Yours    A home   -                          raided
         B home   -                          raided
         C home   -                          raided
Empty    D twig  (22333)       -             You took it: +5
         E twig  (4444)       (1333)         Rival took it, two heads to one: +4
         F twig   -           (22666666)     Rival took it: +4
         G twig  (155555)      -             You took it: +5
Rival's  X home               (55555)        Rival held it: +3
         Y home                -             raided
         Z home                -             raided

You played D23 E4 G15. Nests taken: D G. Brood saved: 10.
Rival played E13 F26 X5. Nests taken: E F. Brood saved: 11.
The rival had 6 plans in its mix, and gave this one a chance of 35%.
Against that whole mix, your plan's average lead was +0.7.
No plan would have done better.

=== Night 2 of 5 === Brood saved: you 10, rival 11 =====================
Level 6. Your soldiers: 1 2 3 4 5. The rival's: 1 2 3 5 6.
         door    brood  width  doorway      filled by, strongest first
Yours    A home      3      5  (.....)      1+4  2+3  5
         B home      5      7  (.......)    2+5  3+4
         C home      6      9  (.........)  4+5
         D nest      5      6  (......)     1+5  2+4
         G nest      5      7  (.......)    2+5  3+4
Empty    H twig      6      5  (.....)      1+4  2+3  5  (rival: 2+3  5)
         I twig      4      7  (.......)    2+5  3+4  (rival: 1+6  2+5)
         J twig      5      6  (......)     1+5  2+4  (rival: 1+5  6)
         K twig      7      4  (....)       1+3  4  (rival: 1+3)
Rival's  E nest      4      5  (.....)      2+3  5
         F nest      4      9  (.........)  3+6  (splits at dawn)
         X home      3      5  (.....)      2+3  5
         Y home      5      7  (.......)    1+6  2+5
         Z home      6      9  (.........)  3+6

The rival has committed to its plan.
Waiting for orders: 1 2 3 4 5
  A home  (55555)      filled, for 3 brood
  J twig  (224444)     filled, for 5 brood
  K twig  (1333)       filled, for 7 brood
Everyone has a doorway. Type go, or move someone.

=== Dawn after night 2 =================================================
         door    your heads   rival's heads
Yours    A home  (55555)                     You held it: +3
         B home   -                          raided
         C home   -                          raided
         D nest   -                          raided, and lost
         G nest   -                          raided, and lost
Empty    H twig   -           (22333)        Rival took it: +6
         I twig   -            -             nobody took it
         J twig  (224444)      -             You took it: +5
         K twig  (1333)        -             You took it: +7
Rival's  E nest               (55555)        Rival held it: +4
         F nest                -             raided, and lost
         X home                -             raided
         Y home               (1666666)      Rival held it: +5
         Z home                -             raided

You played A5 J24 K13. Nests taken: J K. Brood saved: 15.
Rival played E5 H23 Y16. Nests taken: H. Brood saved: 15.
The rival had 5 plans in its mix, and gave this one a chance of 42%.
Against that whole mix, your plan's average lead was +1.4.
The best reply was H23 J15 K4, at +1.8.

=== Night 3 of 5 === Brood saved: you 25, rival 26 =====================
Level 6. Your soldiers: 1 2 3 4 5. The rival's: 1 2 3 5 6.
         door    brood  width  doorway      filled by, strongest first
Yours    A home      3      5  (.....)      1+4  2+3  5
         B home      5      7  (.......)    2+5  3+4
         C home      6      9  (.........)  4+5
         J nest      5      7  (.......)    2+5  3+4
         K nest      7      5  (.....)      1+4  2+3  5
Empty    L twig      5      6  (......)     1+5  2+4  (rival: 1+5  6)
         M twig      7      4  (....)       1+3  4  (rival: 1+3)
         N twig      5      7  (.......)    2+5  3+4  (rival: 1+6  2+5)
         O twig      5      8  (........)   3+5  (rival: 2+6  3+5)
Rival's  E nest      4      6  (......)     1+5  6
         H nest      6      6  (......)     1+5  6
         X home      3      5  (.....)      2+3  5
         Y home      5      7  (.......)    1+6  2+5
         Z home      6      9  (.........)  3+6

The rival has committed to its plan.
Waiting for orders: 1 2 3 4 5
  K nest  (55555)      filled, for 7 brood
  L twig  (224444)     filled, for 5 brood
  M twig  (1333)       filled, for 7 brood
Everyone has a doorway. Type go, or move someone.

=== Dawn after night 3 =================================================
         door    your heads   rival's heads
Yours    A home   -                          raided
         B home   -                          raided
         C home   -                          raided
         J nest   -                          raided, and lost
         K nest  (55555)                     You held it: +7
Empty    L twig  (224444)      -             You took it: +5
         M twig  (1333)       (1333)         deadlock: nobody took it
         N twig   -            -             nobody took it
         O twig   -            -             nobody took it
Rival's  E nest                -             raided, and lost
         H nest               (666666)       Rival held it: +6
         X home                -             raided
         Y home               (2255555)      Rival held it: +5
         Z home                -             raided

You played K5 L24 M13. Nests taken: L. Brood saved: 12.
Rival played H6 M13 Y25. Nests taken: none. Brood saved: 11.
The rival had 3 plans in its mix, and gave this one a chance of 31%.
Against that whole mix, your plan's average lead was +0.6.
No plan would have done better.

=== Night 4 of 5 === Brood saved: you 37, rival 37 =====================
Level 6. Your soldiers: 1 2 3 4 5. The rival's: 1 2 3 5 6.
         door    brood  width  doorway      filled by, strongest first
Yours    A home      3      5  (.....)      1+4  2+3  5
         B home      5      7  (.......)    2+5  3+4
         C home      6      9  (.........)  4+5
         K nest      7      6  (......)     1+5  2+4
         L nest      5      7  (.......)    2+5  3+4
Empty    P twig      6      5  (.....)      1+4  2+3  5  (rival: 2+3  5)
         Q twig      7      7  (.......)    2+5  3+4  (rival: 1+6  2+5)
         R twig      8      8  (........)   3+5  (rival: 2+6  3+5)
         S twig      7      4  (....)       1+3  4  (rival: 1+3)
Rival's  H nest      6      7  (.......)    1+6  2+5
         X home      3      5  (.....)      2+3  5
         Y home      5      7  (.......)    1+6  2+5
         Z home      6      9  (.........)  3+6

The rival has committed to its plan.
Waiting for orders: 1 2 3 4 5
  K nest  (155555)     filled, for 7 brood
  P twig  (22333)      filled, for 6 brood
  S twig  (4444)       filled, for 7 brood
Everyone has a doorway. Type go, or move someone.

=== Dawn after night 4 =================================================
         door    your heads   rival's heads
Yours    A home   -                          raided
         B home   -                          raided
         C home   -                          raided
         K nest  (155555)                    You held it: +7
         L nest   -                          raided, and lost
Empty    P twig  (22333)      (22333)        deadlock: nobody took it
         Q twig   -           (1666666)      Rival took it: +7
         R twig   -            -             nobody took it
         S twig  (4444)        -             You took it: +7
Rival's  H nest                -             raided, and lost
         X home               (55555)        Rival held it: +3
         Y home                -             raided
         Z home                -             raided

You played K15 P23 S4. Nests taken: S. Brood saved: 14.
Rival played P23 Q16 X5. Nests taken: Q. Brood saved: 10.
The rival had 4 plans in its mix, and gave this one a chance of 16%.
Against that whole mix, your plan's average lead was -1.5.
The best reply was K24 P5 S13, at -0.5.

=== Night 5 of 5 === Brood saved: you 51, rival 47 =====================
Level 6. Your soldiers: 1 2 3 4 5. The rival's: 1 2 3 5 6.
         door    brood  width  doorway      filled by, strongest first
Yours    A home      3      5  (.....)      1+4  2+3  5
         B home      5      7  (.......)    2+5  3+4
         C home      6      9  (.........)  4+5
         K nest      7      7  (.......)    2+5  3+4
         S nest      7      5  (.....)      1+4  2+3  5
Empty    T twig      5      4  (....)       1+3  4  (rival: 1+3)
         U twig      7      6  (......)     1+5  2+4  (rival: 1+5  6)
         V twig      8      8  (........)   3+5  (rival: 2+6  3+5)
         W twig      5      5  (.....)      1+4  2+3  5  (rival: 2+3  5)
Rival's  Q nest      7      8  (........)   2+6  3+5
         X home      3      5  (.....)      2+3  5
         Y home      5      7  (.......)    1+6  2+5
         Z home      6      9  (.........)  3+6

The rival has committed to its plan.
Waiting for orders: 1 2 3 4 5
  A home  (55555)      filled, for 3 brood
  S nest  (22333)      filled, for 7 brood
  W twig  (14444)      filled, for 5 brood
Everyone has a doorway. Type go, or move someone.

=== Dawn after night 5 =================================================
         door    your heads   rival's heads
Yours    A home  (55555)                     You held it: +3
         B home   -                          raided
         C home   -                          raided
         K nest   -                          raided, and lost
         S nest  (22333)                     You held it: +7
Empty    T twig   -           (1333)         Rival took it: +5
         U twig   -            -             nobody took it
         V twig   -           (22666666)     Rival took it: +8
         W twig  (14444)       -             You took it: +5
Rival's  Q nest                -             raided, and lost
         X home               (55555)        Rival held it: +3
         Y home                -             raided
         Z home                -             raided

You played A5 S23 W14. Nests taken: W. Brood saved: 15.
Rival played T13 V26 X5. Nests taken: T V. Brood saved: 16.
The rival had 6 plans in its mix, and gave this one a chance of 29%.
Against that whole mix, your plan's average lead was +0.4.
The best reply was S5 T13 U24, at +0.5.

=== The last night is over =============================================
Brood saved: you 66, rival 63. Your colony wins!
To play these twigs again, start with --seed 3 --level 6.

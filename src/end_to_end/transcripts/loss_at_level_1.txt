# A loss at level 1, which has no easier level to suggest.
$ --seed 3 --level 1
> a14
> go
> a14
> go
> a14
> go
> a14
> go
> a14
> go
---
[help]

=== Night 1 of 5 === Brood saved: you 0, rival 0 =======================
Level 1. Your soldiers: 1 2 3 4 5 6. The rival's: 1 3 5 6.
         door    brood  width  doorway      filled by, strongest first
Yours    A home      3      5  (.....)      1+4  2+3  5
         B home      5      7  (.......)    1+6  2+5  3+4
         C home      6      9  (.........)  3+6  4+5
Empty    D twig      5      5  (.....)      1+4  2+3  5  (rival: 5)
         E twig      4      4  (....)       1+3  4  (rival: 1+3)
         F twig      4      8  (........)   2+6  3+5  (rival: 3+5)
         G twig      5      6  (......)     1+5  2+4  6  (rival: 1+5  6)
Rival's  X home      3      5  (.....)      5
         Y home      5      7  (.......)    1+6
         Z home      6      9  (.........)  3+6

The rival has committed to its plan.
Waiting for orders: 1 2 3 4 5 6
  A home  (14444)      filled, for 3 brood
Waiting for orders: 2 3 5 6
Staying home: B25 C36

=== Dawn after night 1 =================================================
         door    your heads   rival's heads
Yours    A home  (14444)                     You held it: +3
         B home  (2255555)                   You held it: +5
         C home  (333666666)                 You held it: +6
Empty    D twig   -           (55555)        Rival took it: +5
         E twig   -           (1333)         Rival took it: +4
         F twig   -            -             nobody took it
         G twig   -           (666666)       Rival took it: +5
Rival's  X home                -             raided
         Y home                -             raided
         Z home                -             raided

You played A14 B25 C36. Nests taken: none. Brood saved: 14.
Rival played D5 E13 G6. Nests taken: D E G. Brood saved: 14.
The rival had 3 plans in its mix, and gave this one a chance of 11%.
Against that whole mix, your plan's average lead was +2.3.
The best reply was B25 C36 D14, at +4.9.

=== Night 2 of 5 === Brood saved: you 14, rival 14 =====================
Level 1. Your soldiers: 1 2 3 4 5 6. The rival's: 1 3 5 6.
         door    brood  width  doorway      filled by, strongest first
Yours    A home      3      5  (.....)      1+4  2+3  5
         B home      5      7  (.......)    1+6  2+5  3+4
         C home      6      9  (.........)  3+6  4+5
Empty    H twig      6      5  (.....)      1+4  2+3  5  (rival: 5)
         I twig      4      7  (.......)    1+6  2+5  3+4  (rival: 1+6)
         J twig      5      6  (......)     1+5  2+4  6  (rival: 1+5  6)
         K twig      7      4  (....)       1+3  4  (rival: 1+3)
Rival's  D nest      5      6  (......)     1+5  6
         E nest      4      5  (.....)      5
         G nest      5      7  (.......)    1+6
         X home      3      5  (.....)      5
         Y home      5      7  (.......)    1+6
         Z home      6      9  (.........)  3+6

The rival has committed to its plan.
Waiting for orders: 1 2 3 4 5 6
  A home  (14444)      filled, for 3 brood
Waiting for orders: 2 3 5 6
Staying home: B25 C36

=== Dawn after night 2 =================================================
         door    your heads   rival's heads
Yours    A home  (14444)                     You held it: +3
         B home  (2255555)                   You held it: +5
         C home  (333666666)                 You held it: +6
Empty    H twig   -            -             nobody took it
         I twig   -            -             nobody took it
         J twig   -            -             nobody took it
         K twig   -           (1333)         Rival took it: +7
Rival's  D nest               (666666)       Rival held it: +5
         E nest               (55555)        Rival held it: +4
         G nest                -             raided, and lost
         X home                -             raided
         Y home                -             raided
         Z home                -             raided

You played A14 B25 C36. Nests taken: none. Brood saved: 14.
Rival played D6 E5 K13. Nests taken: K. Brood saved: 16.
The rival had 4 plans in its mix, and gave this one a chance of 62%.
Against that whole mix, your plan's average lead was -2.0.
The best reply was B6 H5 J24 K13, at +2.2.

=== Night 3 of 5 === Brood saved: you 28, rival 30 =====================
Level 1. Your soldiers: 1 2 3 4 5 6. The rival's: 1 3 5 6.
         door    brood  width  doorway      filled by, strongest first
Yours    A home      3      5  (.....)      1+4  2+3  5
         B home      5      7  (.......)    1+6  2+5  3+4
         C home      6      9  (.........)  3+6  4+5
Empty    L twig      5      6  (......)     1+5  2+4  6  (rival: 1+5  6)
         M twig      7      4  (....)       1+3  4  (rival: 1+3)
         N twig      5      7  (.......)    1+6  2+5  3+4  (rival: 1+6)
         O twig      5      8  (........)   2+6  3+5  (rival: 3+5)
Rival's  D nest      5      7  (.......)    1+6
         E nest      4      6  (......)     1+5  6
         K nest      7      5  (.....)      5
         X home      3      5  (.....)      5
         Y home      5      7  (.......)    1+6
         Z home      6      9  (.........)  3+6

The rival has committed to its plan.
Waiting for orders: 1 2 3 4 5 6
  A home  (14444)      filled, for 3 brood
Waiting for orders: 2 3 5 6
Staying home: B25 C36

=== Dawn after night 3 =================================================
         door    your heads   rival's heads
Yours    A home  (14444)                     You held it: +3
         B home  (2255555)                   You held it: +5
         C home  (333666666)                 You held it: +6
Empty    L twig   -            -             nobody took it
         M twig   -           (1333)         Rival took it: +7
         N twig   -            -             nobody took it
         O twig   -            -             nobody took it
Rival's  D nest                -             raided, and lost
         E nest               (666666)       Rival held it: +4
         K nest               (55555)        Rival held it: +7
         X home                -             raided
         Y home                -             raided
         Z home                -             raided

You played A14 B25 C36. Nests taken: none. Brood saved: 14.
Rival played E6 K5 M13. Nests taken: M. Brood saved: 18.
The rival had 2 plans in its mix, and gave this one a chance of 61%.
Against that whole mix, your plan's average lead was -4.4.
The best reply was A2 C45 L6 M13, at -0.4.

=== Night 4 of 5 === Brood saved: you 42, rival 48 =====================
Level 1. Your soldiers: 1 2 3 4 5 6. The rival's: 1 3 5 6.
         door    brood  width  doorway      filled by, strongest first
Yours    A home      3      5  (.....)      1+4  2+3  5
         B home      5      7  (.......)    1+6  2+5  3+4
         C home      6      9  (.........)  3+6  4+5
Empty    P twig      6      5  (.....)      1+4  2+3  5  (rival: 5)
         Q twig      7      7  (.......)    1+6  2+5  3+4  (rival: 1+6)
         R twig      8      8  (........)   2+6  3+5  (rival: 3+5)
         S twig      7      4  (....)       1+3  4  (rival: 1+3)
Rival's  E nest      4      7  (.......)    1+6
         K nest      7      6  (......)     1+5  6
         M nest      7      5  (.....)      5
         X home      3      5  (.....)      5
         Y home      5      7  (.......)    1+6
         Z home      6      9  (.........)  3+6

The rival has committed to its plan.
Waiting for orders: 1 2 3 4 5 6
  A home  (14444)      filled, for 3 brood
Waiting for orders: 2 3 5 6
Staying home: B25 C36

=== Dawn after night 4 =================================================
         door    your heads   rival's heads
Yours    A home  (14444)                     You held it: +3
         B home  (2255555)                   You held it: +5
         C home  (333666666)                 You held it: +6
Empty    P twig   -           (55555)        Rival took it: +6
         Q twig   -            -             nobody took it
         R twig   -            -             nobody took it
         S twig   -           (1333)         Rival took it: +7
Rival's  E nest                -             raided, and lost
         K nest               (666666)       Rival held it: +7
         M nest                -             raided, and lost
         X home                -             raided
         Y home                -             raided
         Z home                -             raided

You played A14 B25 C36. Nests taken: none. Brood saved: 14.
Rival played K6 P5 S13. Nests taken: P S. Brood saved: 20.
The rival had 2 plans in its mix, and gave this one a chance of 17%.
Against that whole mix, your plan's average lead was -6.8.
The best reply was C45 R26 S13, at +0.2.

=== Night 5 of 5 === Brood saved: you 56, rival 68 =====================
Level 1. Your soldiers: 1 2 3 4 5 6. The rival's: 1 3 5 6.
         door    brood  width  doorway      filled by, strongest first
Yours    A home      3      5  (.....)      1+4  2+3  5
         B home      5      7  (.......)    1+6  2+5  3+4
         C home      6      9  (.........)  3+6  4+5
Empty    T twig      5      4  (....)       1+3  4  (rival: 1+3)
         U twig      7      6  (......)     1+5  2+4  6  (rival: 1+5  6)
         V twig      8      8  (........)   2+6  3+5  (rival: 3+5)
         W twig      5      5  (.....)      1+4  2+3  5  (rival: 5)
Rival's  K nest      7      7  (.......)    1+6
         P nest      6      6  (......)     1+5  6
         S nest      7      5  (.....)      5
         X home      3      5  (.....)      5
         Y home      5      7  (.......)    1+6
         Z home      6      9  (.........)  3+6

The rival has committed to its plan.
Waiting for orders: 1 2 3 4 5 6
  A home  (14444)      filled, for 3 brood
Waiting for orders: 2 3 5 6
Staying home: B25 C36

=== Dawn after night 5 =================================================
         door    your heads   rival's heads
Yours    A home  (14444)                     You held it: +3
         B home  (2255555)                   You held it: +5
         C home  (333666666)                 You held it: +6
Empty    T twig   -           (1333)         Rival took it: +5
         U twig   -            -             nobody took it
         V twig   -            -             nobody took it
         W twig   -            -             nobody took it
Rival's  K nest                -             raided, and lost
         P nest               (666666)       Rival held it: +6
         S nest               (55555)        Rival held it: +7
         X home                -             raided
         Y home                -             raided
         Z home                -             raided

You played A14 B25 C36. Nests taken: none. Brood saved: 14.
Rival played P6 S5 T13. Nests taken: T. Brood saved: 18.
The rival had 3 plans in its mix, and gave this one a chance of 91%.
Against that whole mix, your plan's average lead was -3.8.
The best reply was B34 U15 V26, at +2.5.

=== The last night is over =============================================
Brood saved: you 70, rival 86. The rival colony wins.
To play these twigs again, start with --seed 3 --level 1.

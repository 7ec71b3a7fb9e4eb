# A whole game with few orders.
$ --seed 3 --level 1
> d14
> go
> b25
> go
> a23 b16 c45
> go
> c3
> go
> a14 b5
> go
---
[help]

=== Night 1 of 5 === Brood saved: you 0, rival 0 =======================
Level 1. Your soldiers: 1 2 3 4 5 6. The rival's: 1 3 5 6.
         door    brood  width  doorway      filled by, strongest first
Yours    A home      3      5  (.....)      1+4  2+3  5
         B home      5      7  (.......)    1+6  2+5  3+4
         C home      6      9  (.........)  3+6  4+5
Empty    D twig      5      5  (.....)      1+4  2+3  5  (rival: 5)
         E twig      4      4  (....)       1+3  4  (rival: 1+3)
         F twig      4      8  (........)   2+6  3+5  (rival: 3+5)
         G twig      5      6  (......)     1+5  2+4  6  (rival: 1+5  6)
Rival's  X home      3      5  (.....)      5
         Y home      5      7  (.......)    1+6
         Z home      6      9  (.........)  3+6

The rival has committed to its plan.
Waiting for orders: 1 2 3 4 5 6
  D twig  (14444)      filled, for 5 brood
Waiting for orders: 2 3 5 6
Staying home: B25 C36

=== Dawn after night 1 =================================================
         door    your heads   rival's heads
Yours    A home   -                          raided
         B home  (2255555)                   You held it: +5
         C home  (333666666)                 You held it: +6
Empty    D twig  (14444)      (55555)        You took it, two heads to one: +5
         E twig   -           (1333)         Rival took it: +4
         F twig   -            -             nobody took it
         G twig   -           (666666)       Rival took it: +5
Rival's  X home                -             raided
         Y home                -             raided
         Z home                -             raided

You played B25 C36 D14. Nests taken: D. Brood saved: 16.
Rival played D5 E13 G6. Nests taken: E G. Brood saved: 9.
The rival had 3 plans in its mix, and gave this one a chance of 11%.
Against that whole mix, your plan's average lead was +4.9.
No plan would have done better.

=== Night 2 of 5 === Brood saved: you 16, rival 9 ======================
Level 1. Your soldiers: 1 2 3 4 5 6. The rival's: 1 3 5 6.
         door    brood  width  doorway      filled by, strongest first
Yours    A home      3      5  (.....)      1+4  2+3  5
         B home      5      7  (.......)    1+6  2+5  3+4
         C home      6      9  (.........)  3+6  4+5
         D nest      5      6  (......)     1+5  2+4  6
Empty    H twig      6      5  (.....)      1+4  2+3  5  (rival: 5)
         I twig      4      7  (.......)    1+6  2+5  3+4  (rival: 1+6)
         J twig      5      6  (......)     1+5  2+4  6  (rival: 1+5  6)
         K twig      7      4  (....)       1+3  4  (rival: 1+3)
Rival's  E nest      4      5  (.....)      5
         G nest      5      7  (.......)    1+6
         X home      3      5  (.....)      5
         Y home      5      7  (.......)    1+6
         Z home      6      9  (.........)  3+6

The rival has committed to its plan.
Waiting for orders: 1 2 3 4 5 6
  B home  (2255555)    filled, for 5 brood
Waiting for orders: 1 3 4 6
Staying home: A14 C36

=== Dawn after night 2 =================================================
         door    your heads   rival's heads
Yours    A home  (14444)                     You held it: +3
         B home  (2255555)                   You held it: +5
         C home  (333666666)                 You held it: +6
         D nest   -                          raided, and lost
Empty    H twig   -           (55555)        Rival took it: +6
         I twig   -            -             nobody took it
         J twig   -           (666666)       Rival took it: +5
         K twig   -           (1333)         Rival took it: +7
Rival's  E nest                -             raided, and lost
         G nest                -             raided, and lost
         X home                -             raided
         Y home                -             raided
         Z home                -             raided

You played A14 B25 C36. Nests taken: none. Brood saved: 14.
Rival played H5 J6 K13. Nests taken: H J K. Brood saved: 18.
The rival had 3 plans in its mix, and gave this one a chance of 23%.
Against that whole mix, your plan's average lead was -0.2.
The best reply was D6 H5 J24 K13, at +9.3.

=== Night 3 of 5 === Brood saved: you 30, rival 27 =====================
Level 1. Your soldiers: 1 2 3 4 5 6. The rival's: 1 3 5 6.
         door    brood  width  doorway      filled by, strongest first
Yours    A home      3      5  (.....)      1+4  2+3  5
         B home      5      7  (.......)    1+6  2+5  3+4
         C home      6      9  (.........)  3+6  4+5
Empty    L twig      5      6  (......)     1+5  2+4  6  (rival: 1+5  6)
         M twig      7      4  (....)       1+3  4  (rival: 1+3)
         N twig      5      7  (.......)    1+6  2+5  3+4  (rival: 1+6)
         O twig      5      8  (........)   2+6  3+5  (rival: 3+5)
Rival's  H nest      6      6  (......)     1+5  6
         J nest      5      7  (.......)    1+6
         K nest      7      5  (.....)      5
         X home      3      5  (.....)      5
         Y home      5      7  (.......)    1+6
         Z home      6      9  (.........)  3+6

The rival has committed to its plan.
Waiting for orders: 1 2 3 4 5 6
  A home  (22333)      filled, for 3 brood
  B home  (1666666)    filled, for 5 brood
  C home  (444455555)  filled, for 6 brood
Everyone has a doorway. Type go, or move someone.

=== Dawn after night 3 =================================================
         door    your heads   rival's heads
Yours    A home  (22333)                     You held it: +3
         B home  (1666666)                   You held it: +5
         C home  (444455555)                 You held it: +6
Empty    L twig   -            -             nobody took it
         M twig   -           (1333)         Rival took it: +7
         N twig   -            -             nobody took it
         O twig   -            -             nobody took it
Rival's  H nest               (666666)       Rival held it: +6
         J nest                -             raided, and lost
         K nest               (55555)        Rival held it: +7
         X home                -             raided
         Y home                -             raided
         Z home                -             raided

You played A23 B16 C45. Nests taken: none. Brood saved: 14.
Rival played H6 K5 M13. Nests taken: M. Brood saved: 20.
The rival had 2 plans in its mix, and gave this one a chance of 79%.
Against that whole mix, your plan's average lead was -5.8.
The best reply was A2 C45 L6 M13, at -1.8.

=== Night 4 of 5 === Brood saved: you 44, rival 47 =====================
Level 1. Your soldiers: 1 2 3 4 5 6. The rival's: 1 3 5 6.
         door    brood  width  doorway      filled by, strongest first
Yours    A home      3      5  (.....)      1+4  2+3  5
         B home      5      7  (.......)    1+6  2+5  3+4
         C home      6      9  (.........)  3+6  4+5
Empty    P twig      6      5  (.....)      1+4  2+3  5  (rival: 5)
         Q twig      7      7  (.......)    1+6  2+5  3+4  (rival: 1+6)
         R twig      8      8  (........)   2+6  3+5  (rival: 3+5)
         S twig      7      4  (....)       1+3  4  (rival: 1+3)
Rival's  H nest      6      7  (.......)    1+6
         K nest      7      6  (......)     1+5  6
         M nest      7      5  (.....)      5
         X home      3      5  (.....)      5
         Y home      5      7  (.......)    1+6
         Z home      6      9  (.........)  3+6

The rival has committed to its plan.
Waiting for orders: 1 2 3 4 5 6
  C home  (333......)  a gap of 6
Waiting for orders: 1 2 4 5 6
Staying home: A14 B25 C6

=== Dawn after night 4 =================================================
         door    your heads   rival's heads
Yours    A home  (14444)                     You held it: +3
         B home  (2255555)                   You held it: +5
         C home  (333666666)                 You held it: +6
Empty    P twig   -           (55555)        Rival took it: +6
         Q twig   -            -             nobody took it
         R twig   -            -             nobody took it
         S twig   -           (1333)         Rival took it: +7
Rival's  H nest                -             raided, and lost
         K nest               (666666)       Rival held it: +7
         M nest                -             raided, and lost
         X home                -             raided
         Y home                -             raided
         Z home                -             raided

You played A14 B25 C36. Nests taken: none. Brood saved: 14.
Rival played K6 P5 S13. Nests taken: P S. Brood saved: 20.
The rival had 2 plans in its mix, and gave this one a chance of 17%.
Against that whole mix, your plan's average lead was -6.8.
The best reply was C45 R26 S13, at +0.2.

=== Night 5 of 5 === Brood saved: you 58, rival 67 =====================
Level 1. Your soldiers: 1 2 3 4 5 6. The rival's: 1 3 5 6.
         door    brood  width  doorway      filled by, strongest first
Yours    A home      3      5  (.....)      1+4  2+3  5
         B home      5      7  (.......)    1+6  2+5  3+4
         C home      6      9  (.........)  3+6  4+5
Empty    T twig      5      4  (....)       1+3  4  (rival: 1+3)
         U twig      7      6  (......)     1+5  2+4  6  (rival: 1+5  6)
         V twig      8      8  (........)   2+6  3+5  (rival: 3+5)
         W twig      5      5  (.....)      1+4  2+3  5  (rival: 5)
Rival's  K nest      7      7  (.......)    1+6
         P nest      6      6  (......)     1+5  6
         S nest      7      5  (.....)      5
         X home      3      5  (.....)      5
         Y home      5      7  (.......)    1+6
         Z home      6      9  (.........)  3+6

The rival has committed to its plan.
Waiting for orders: 1 2 3 4 5 6
  A home  (14444)      filled, for 3 brood
  B home  (55555..)    a gap of 2
Waiting for orders: 2 3 6
Staying home: B2 C36

=== Dawn after night 5 =================================================
         door    your heads   rival's heads
Yours    A home  (14444)                     You held it: +3
         B home  (2255555)                   You held it: +5
         C home  (333666666)                 You held it: +6
Empty    T twig   -           (1333)         Rival took it: +5
         U twig   -            -             nobody took it
         V twig   -            -             nobody took it
         W twig   -            -             nobody took it
Rival's  K nest                -             raided, and lost
         P nest               (666666)       Rival held it: +6
         S nest               (55555)        Rival held it: +7
         X home                -             raided
         Y home                -             raided
         Z home                -             raided

You played A14 B25 C36. Nests taken: none. Brood saved: 14.
Rival played P6 S5 T13. Nests taken: T. Brood saved: 18.
The rival had 3 plans in its mix, and gave this one a chance of 91%.
Against that whole mix, your plan's average lead was -3.8.
The best reply was B34 U15 V26, at +2.5.

=== The last night is over =============================================
Brood saved: you 72, rival 85. The rival colony wins.
To play these twigs again, start with --seed 3 --level 1.

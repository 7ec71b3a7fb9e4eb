# A game that's lost by staying home.
$ --seed 10
> a14 b25 c36
> go
> a14 b25 c36
> go
> a14 b25 c36
> go
> a14 b25 c36
> go
> a14 b25 c36
> go
---
[help]

=== Night 1 of 5 === Brood saved: you 0, rival 0 =======================
Level 5. Your soldiers: 1 2 3 4 5 6. The rival's: 1 2 3 4 5 6.
         door    brood  width  doorway      filled by, strongest first
Yours    A home      3      5  (.....)      1+4  2+3  5
         B home      5      7  (.......)    1+6  2+5  3+4
         C home      6      9  (.........)  3+6  4+5
Empty    D twig      3      6  (......)     1+5  2+4  6
         E twig      4      4  (....)       1+3  4
         F twig      6      7  (.......)    1+6  2+5  3+4
         G twig      6      5  (.....)      1+4  2+3  5
Rival's  X home      3      5  (.....)      1+4  2+3  5
         Y home      5      7  (.......)    1+6  2+5  3+4
         Z home      6      9  (.........)  3+6  4+5

The rival has committed to its plan.
Waiting for orders: 1 2 3 4 5 6
  A home  (14444)      filled, for 3 brood
  B home  (2255555)    filled, for 5 brood
  C home  (333666666)  filled, for 6 brood
Everyone has a doorway. Type go, or move someone.

=== Dawn after night 1 =================================================
         door    your heads   rival's heads
Yours    A home  (14444)                     You held it: +3
         B home  (2255555)                   You held it: +5
         C home  (333666666)                 You held it: +6
Empty    D twig   -            -             nobody took it
         E twig   -            -             nobody took it
         F twig   -            -             nobody took it
         G twig   -           (14444)        Rival took it: +6
Rival's  X home                -             raided
         Y home               (2255555)      Rival held it: +5
         Z home               (333666666)    Rival held it: +6

You played A14 B25 C36. Nests taken: none. Brood saved: 14.
Rival played G14 Y25 Z36. Nests taken: G. Brood saved: 17.
The rival had 5 plans in its mix, and gave this one a chance of 49%.
Against that whole mix, your plan's average lead was -3.0.
The best reply was B25 C36 G14, at +0.5.

=== Night 2 of 5 === Brood saved: you 14, rival 17 =====================
Level 5. Your soldiers: 1 2 3 4 5 6. The rival's: 1 2 3 4 5 6.
         door    brood  width  doorway      filled by, strongest first
Yours    A home      3      5  (.....)      1+4  2+3  5
         B home      5      7  (.......)    1+6  2+5  3+4
         C home      6      9  (.........)  3+6  4+5
Empty    H twig      4      5  (.....)      1+4  2+3  5
         I twig      4      4  (....)       1+3  4
         J twig      6      8  (........)   2+6  3+5
         K twig      7      6  (......)     1+5  2+4  6
Rival's  G nest      6      6  (......)     1+5  2+4  6
         X home      3      5  (.....)      1+4  2+3  5
         Y home      5      7  (.......)    1+6  2+5  3+4
         Z home      6      9  (.........)  3+6  4+5

The rival has committed to its plan.
Waiting for orders: 1 2 3 4 5 6
  A home  (14444)      filled, for 3 brood
  B home  (2255555)    filled, for 5 brood
  C home  (333666666)  filled, for 6 brood
Everyone has a doorway. Type go, or move someone.

=== Dawn after night 2 =================================================
         door    your heads   rival's heads
Yours    A home  (14444)                     You held it: +3
         B home  (2255555)                   You held it: +5
         C home  (333666666)                 You held it: +6
Empty    H twig   -            -             nobody took it
         I twig   -           (4444)         Rival took it: +4
         J twig   -            -             nobody took it
         K twig   -           (155555)       Rival took it: +7
Rival's  G nest               (666666)       Rival held it: +6
         X home               (22333)        Rival held it: +3
         Y home                -             raided
         Z home                -             raided

You played A14 B25 C36. Nests taken: none. Brood saved: 14.
Rival played G6 I4 K15 X23. Nests taken: I K. Brood saved: 20.
The rival had 5 plans in its mix, and gave this one a chance of 16%.
Against that whole mix, your plan's average lead was -6.0.
The best reply was C45 I13 J26, at -1.7.

=== Night 3 of 5 === Brood saved: you 28, rival 37 =====================
Level 5. Your soldiers: 1 2 3 4 5 6. The rival's: 1 2 3 4 5 6.
         door    brood  width  doorway      filled by, strongest first
Yours    A home      3      5  (.....)      1+4  2+3  5
         B home      5      7  (.......)    1+6  2+5  3+4
         C home      6      9  (.........)  3+6  4+5
Empty    L twig      7      5  (.....)      1+4  2+3  5
         M twig      6      7  (.......)    1+6  2+5  3+4
         N twig      5      4  (....)       1+3  4
         O twig      4      6  (......)     1+5  2+4  6
Rival's  G nest      6      7  (.......)    1+6  2+5  3+4
         I nest      4      5  (.....)      1+4  2+3  5
         K nest      7      7  (.......)    1+6  2+5  3+4
         X home      3      5  (.....)      1+4  2+3  5
         Y home      5      7  (.......)    1+6  2+5  3+4
         Z home      6      9  (.........)  3+6  4+5

The rival has committed to its plan.
Waiting for orders: 1 2 3 4 5 6
  A home  (14444)      filled, for 3 brood
  B home  (2255555)    filled, for 5 brood
  C home  (333666666)  filled, for 6 brood
Everyone has a doorway. Type go, or move someone.

=== Dawn after night 3 =================================================
         door    your heads   rival's heads
Yours    A home  (14444)                     You held it: +3
         B home  (2255555)                   You held it: +5
         C home  (333666666)                 You held it: +6
Empty    L twig   -           (14444)        Rival took it: +7
         M twig   -            -             nobody took it
         N twig   -            -             nobody took it
         O twig   -            -             nobody took it
Rival's  G nest                -             raided, and lost
         I nest                -             raided, and lost
         K nest               (2255555)      Rival held it: +7
         X home                -             raided
         Y home                -             raided
         Z home               (333666666)    Rival held it: +6

You played A14 B25 C36. Nests taken: none. Brood saved: 14.
Rival played K25 L14 Z36. Nests taken: L. Brood saved: 20.
The rival had 6 plans in its mix, and gave this one a chance of 55%.
Against that whole mix, your plan's average lead was -5.4.
The best reply was B25 C36 L14, at -1.4.

=== Night 4 of 5 === Brood saved: you 42, rival 57 =====================
Level 5. Your soldiers: 1 2 3 4 5 6. The rival's: 1 2 3 4 5 6.
         door    brood  width  doorway      filled by, strongest first
Yours    A home      3      5  (.....)      1+4  2+3  5
         B home      5      7  (.......)    1+6  2+5  3+4
         C home      6      9  (.........)  3+6  4+5
Empty    P twig      6      8  (........)   2+6  3+5
         Q twig      6      5  (.....)      1+4  2+3  5
         R twig      8      4  (....)       1+3  4
         S twig      7      6  (......)     1+5  2+4  6
Rival's  K nest      7      8  (........)   2+6  3+5
         L nest      7      6  (......)     1+5  2+4  6
         X home      3      5  (.....)      1+4  2+3  5
         Y home      5      7  (.......)    1+6  2+5  3+4
         Z home      6      9  (.........)  3+6  4+5

The rival has committed to its plan.
Waiting for orders: 1 2 3 4 5 6
  A home  (14444)      filled, for 3 brood
  B home  (2255555)    filled, for 5 brood
  C home  (333666666)  filled, for 6 brood
Everyone has a doorway. Type go, or move someone.

=== Dawn after night 4 =================================================
         door    your heads   rival's heads
Yours    A home  (14444)                     You held it: +3
         B home  (2255555)                   You held it: +5
         C home  (333666666)                 You held it: +6
Empty    P twig   -            -             nobody took it
         Q twig   -            -             nobody took it
         R twig   -           (1333)         Rival took it: +8
         S twig   -           (224444)       Rival took it: +7
Rival's  K nest                -             raided, and lost
         L nest               (666666)       Rival held it: +7
         X home               (55555)        Rival held it: +3
         Y home                -             raided
         Z home                -             raided

You played A14 B25 C36. Nests taken: none. Brood saved: 14.
Rival played L6 R13 S24 X5. Nests taken: R S. Brood saved: 25.
The rival had 4 plans in its mix, and gave this one a chance of 16%.
Against that whole mix, your plan's average lead was -13.0.
The best reply was C45 P26 R13, at -4.2.

=== Night 5 of 5 === Brood saved: you 56, rival 82 =====================
Level 5. Your soldiers: 1 2 3 4 5 6. The rival's: 1 2 3 4 5 6.
         door    brood  width  doorway      filled by, strongest first
Yours    A home      3      5  (.....)      1+4  2+3  5
         B home      5      7  (.......)    1+6  2+5  3+4
         C home      6      9  (.........)  3+6  4+5
Empty    T twig      5      6  (......)     1+5  2+4  6
         U twig      7      5  (.....)      1+4  2+3  5
         V twig      6      8  (........)   2+6  3+5
         W twig      6      4  (....)       1+3  4
Rival's  L nest      7      7  (.......)    1+6  2+5  3+4
         R nest      8      5  (.....)      1+4  2+3  5
         S nest      7      7  (.......)    1+6  2+5  3+4
         X home      3      5  (.....)      1+4  2+3  5
         Y home      5      7  (.......)    1+6  2+5  3+4
         Z home      6      9  (.........)  3+6  4+5

The rival has committed to its plan.
Waiting for orders: 1 2 3 4 5 6
  A home  (14444)      filled, for 3 brood
  B home  (2255555)    filled, for 5 brood
  C home  (333666666)  filled, for 6 brood
Everyone has a doorway. Type go, or move someone.

=== Dawn after night 5 =================================================
         door    your heads   rival's heads
Yours    A home  (14444)                     You held it: +3
         B home  (2255555)                   You held it: +5
         C home  (333666666)                 You held it: +6
Empty    T twig   -            -             nobody took it
         U twig   -            -             nobody took it
         V twig   -           (22666666)     Rival took it: +6
         W twig   -           (1333)         Rival took it: +6
Rival's  L nest               (4444...)      raided, and lost
         R nest               (55555)        Rival held it: +8
         S nest                -             raided, and lost
         X home                -             raided
         Y home                -             raided
         Z home                -             raided

You played A14 B25 C36. Nests taken: none. Brood saved: 14.
Rival played L4 R5 V26 W13. Nests taken: V W. Brood saved: 20.
The rival had 8 plans in its mix, and gave this one a chance of 3%.
Against that whole mix, your plan's average lead was -9.7.
The best reply was C45 V26 W13, at -3.9.

=== The last night is over =============================================
Brood saved: you 70, rival 102. The rival colony wins.
For an easier game, try --level 4.
To play these twigs again, start with --seed 10.

# A plan in the mix that keeps a nest, with the same chance.
$ --seed 1510
> hint
> go
> hint
> go
> hint
> go
> hint
> go
> mix
---
[help]

=== Night 1 of 5 === Brood saved: you 0, rival 0 =======================
Level 5. Your soldiers: 1 2 3 4 5 6. The rival's: 1 2 3 4 5 6.
         door    brood  width  doorway      filled by, strongest first
Yours    A home      3      5  (.....)      1+4  2+3  5
         B home      5      7  (.......)    1+6  2+5  3+4
         C home      6      9  (.........)  3+6  4+5
Empty    D twig      4      5  (.....)      1+4  2+3  5
         E twig      3      4  (....)       1+3  4
         F twig      3      8  (........)   2+6  3+5
         G twig      4      7  (.......)    1+6  2+5  3+4
Rival's  X home      3      5  (.....)      1+4  2+3  5
         Y home      5      7  (.......)    1+6  2+5  3+4
         Z home      6      9  (.........)  3+6  4+5

The rival has committed to its plan.
Waiting for orders: 1 2 3 4 5 6
  B home  (2255555)    filled, for 5 brood
  C home  (333666666)  filled, for 6 brood
  D twig  (14444)      filled, for 4 brood
Everyone has a doorway. Type go, or move someone.

=== Dawn after night 1 =================================================
         door    your heads   rival's heads
Yours    A home   -                          raided
         B home  (2255555)                   You held it: +5
         C home  (333666666)                 You held it: +6
Empty    D twig  (14444)      (14444)        deadlock: nobody took it
         E twig   -            -             nobody took it
         F twig   -            -             nobody took it
         G twig   -            -             nobody took it
Rival's  X home                -             raided
         Y home               (2255555)      Rival held it: +5
         Z home               (333666666)    Rival held it: +6

You played B25 C36 D14. Nests taken: none. Brood saved: 11.
Rival played D14 Y25 Z36. Nests taken: none. Brood saved: 11.
The rival had 5 plans in its mix, and gave this one a chance of 51%.
Against that whole mix, your plan's average lead was +0.6.
No plan would have done better.

=== Night 2 of 5 === Brood saved: you 11, rival 11 =====================
Level 5. Your soldiers: 1 2 3 4 5 6. The rival's: 1 2 3 4 5 6.
         door    brood  width  doorway      filled by, strongest first
Yours    A home      3      5  (.....)      1+4  2+3  5
         B home      5      7  (.......)    1+6  2+5  3+4
         C home      6      9  (.........)  3+6  4+5
Empty    H twig      4      4  (....)       1+3  4
         I twig      7      5  (.....)      1+4  2+3  5
         J twig      7      7  (.......)    1+6  2+5  3+4
         K twig      4      8  (........)   2+6  3+5
Rival's  X home      3      5  (.....)      1+4  2+3  5
         Y home      5      7  (.......)    1+6  2+5  3+4
         Z home      6      9  (.........)  3+6  4+5

The rival has committed to its plan.
Waiting for orders: 1 2 3 4 5 6
  C home  (333666666)  filled, for 6 brood
  I twig  (14444)      filled, for 7 brood
  J twig  (2255555)    filled, for 7 brood
Everyone has a doorway. Type go, or move someone.

=== Dawn after night 2 =================================================
         door    your heads   rival's heads
Yours    A home   -                          raided
         B home   -                          raided
         C home  (333666666)                 You held it: +6
Empty    H twig   -           (4444)         Rival took it: +4
         I twig  (14444)      (22333)        You took it with a wider head: +7
         J twig  (2255555)    (1666666)      Rival took it with a wider head: +7
         K twig   -            -             nobody took it
Rival's  X home               (55555)        Rival held it: +3
         Y home                -             raided
         Z home                -             raided

You played C36 I14 J25. Nests taken: I. Brood saved: 13.
Rival played H4 I23 J16 X5. Nests taken: H J. Brood saved: 14.
The rival had 5 plans in its mix, and gave this one a chance of 16%.
Against that whole mix, your plan's average lead was +0.2.
The best reply was B25 C36 I14, at +0.4.

=== Night 3 of 5 === Brood saved: you 24, rival 25 =====================
Level 5. Your soldiers: 1 2 3 4 5 6. The rival's: 1 2 3 4 5 6.
         door    brood  width  doorway      filled by, strongest first
Yours    A home      3      5  (.....)      1+4  2+3  5
         B home      5      7  (.......)    1+6  2+5  3+4
         C home      6      9  (.........)  3+6  4+5
         I nest      7      6  (......)     1+5  2+4  6
Empty    L twig      7      8  (........)   2+6  3+5
         M twig      4      5  (.....)      1+4  2+3  5
         N twig      4      6  (......)     1+5  2+4  6
         O twig      5      7  (.......)    1+6  2+5  3+4
Rival's  H nest      4      5  (.....)      1+4  2+3  5
         J nest      7      8  (........)   2+6  3+5
         X home      3      5  (.....)      1+4  2+3  5
         Y home      5      7  (.......)    1+6  2+5  3+4
         Z home      6      9  (.........)  3+6  4+5

The rival has committed to its plan.
Waiting for orders: 1 2 3 4 5 6
  I nest  (155555)     filled, for 7 brood
  L twig  (22666666)   filled, for 7 brood
  O twig  (3334444)    filled, for 5 brood
Everyone has a doorway. Type go, or move someone.

=== Dawn after night 3 =================================================
         door    your heads   rival's heads
Yours    A home   -                          raided
         B home   -                          raided
         C home   -                          raided
         I nest  (155555)                    You held it: +7
Empty    L twig  (22666666)   (22666666)     deadlock: nobody took it
         M twig   -           (14444)        Rival took it: +4
         N twig   -            -             nobody took it
         O twig  (3334444)     -             You took it: +5
Rival's  H nest                -             raided, and lost
         J nest               (33355555)     Rival held it: +7
         X home                -             raided
         Y home                -             raided
         Z home                -             raided

You played I15 L26 O34. Nests taken: O. Brood saved: 12.
Rival played J35 L26 M14. Nests taken: M. Brood saved: 11.
The rival had 6 plans in its mix, and gave this one a chance of 42%.
Against that whole mix, your plan's average lead was +0.5.
The best reply was B34 I15 L26, at +1.5.

=== Night 4 of 5 === Brood saved: you 36, rival 36 =====================
Level 5. Your soldiers: 1 2 3 4 5 6. The rival's: 1 2 3 4 5 6.
         door    brood  width  doorway      filled by, strongest first
Yours    A home      3      5  (.....)      1+4  2+3  5
         B home      5      7  (.......)    1+6  2+5  3+4
         C home      6      9  (.........)  3+6  4+5
         I nest      7      7  (.......)    1+6  2+5  3+4
         O nest      5      8  (........)   2+6  3+5
Empty    P twig      7      7  (.......)    1+6  2+5  3+4
         Q twig      7      4  (....)       1+3  4
         R twig      5      5  (.....)      1+4  2+3  5
         S twig      6      6  (......)     1+5  2+4  6
Rival's  J nest      7      9  (.........)  3+6  4+5  (splits at dawn)
         M nest      4      6  (......)     1+5  2+4  6
         X home      3      5  (.....)      1+4  2+3  5
         Y home      5      7  (.......)    1+6  2+5  3+4
         Z home      6      9  (.........)  3+6  4+5

The rival has committed to its plan.
Waiting for orders: 1 2 3 4 5 6
  C home  (444455555)  filled, for 6 brood
  O nest  (22666666)   filled, for 5 brood
  Q twig  (1333)       filled, for 7 brood
Everyone has a doorway. Type go, or move someone.

=== Dawn after night 4 =================================================
         door    your heads   rival's heads
Yours    A home   -                          raided
         B home   -                          raided
         C home  (444455555)                 You held it: +6
         I nest   -                          raided, and lost
         O nest  (22666666)                  You held it: +5
Empty    P twig   -           (1666666)      Rival took it: +7
         Q twig  (1333)       (4444)         You took it, two heads to one: +7
         R twig   -           (22333)        Rival took it: +5
         S twig   -            -             nobody took it
Rival's  J nest                -             raided, and lost
         M nest                -             raided, and lost
         X home               (55555)        Rival held it: +3
         Y home                -             raided
         Z home                -             raided

You played C45 O26 Q13. Nests taken: Q. Brood saved: 18.
Rival played P16 Q4 R23 X5. Nests taken: P R. Brood saved: 15.
The rival had 8 plans in its mix, and gave this one a chance of 17%.
Against that whole mix, your plan's average lead was -0.2.
The best reply was I34 O26 S15, at -0.1.

=== Night 5 of 5 === Brood saved: you 54, rival 51 =====================
Level 5. Your soldiers: 1 2 3 4 5 6. The rival's: 1 2 3 4 5 6.
         door    brood  width  doorway      filled by, strongest first
Yours    A home      3      5  (.....)      1+4  2+3  5
         B home      5      7  (.......)    1+6  2+5  3+4
         C home      6      9  (.........)  3+6  4+5
         O nest      5      9  (.........)  3+6  4+5  (splits at dawn)
         Q nest      7      5  (.....)      1+4  2+3  5
Empty    T twig      6      8  (........)   2+6  3+5
         U twig      7      4  (....)       1+3  4
         V twig      7      6  (......)     1+5  2+4  6
         W twig      5      5  (.....)      1+4  2+3  5
Rival's  P nest      7      8  (........)   2+6  3+5
         R nest      5      6  (......)     1+5  2+4  6
         X home      3      5  (.....)      1+4  2+3  5
         Y home      5      7  (.......)    1+6  2+5  3+4
         Z home      6      9  (.........)  3+6  4+5

The rival has committed to its plan.
Waiting for orders: 1 2 3 4 5 6
On night 4, the rival drew from these plans:
  24%  M6 Q13 R5 S24
  23%  M6 Q13 S24 X5
  17%  P16 Q4 R23 X5  <- played
  13%  M6 Q4 R23 S15
   9%  J45 M6 P2 Q13
   7%  J36 P25 R14
   4%  M6 Q4 S15 X23
   3%  J36 M1 P25 Q4
You leave the branch. Brood saved: you 54, rival 51.
To play these twigs again, start with --seed 1510.

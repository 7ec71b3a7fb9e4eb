# A twig is taken, and then held as a nest until it splits.
$ --seed 3
> f26
> go
> f36
> go
---
[help]

=== Night 1 of 5 === Brood saved: you 0, rival 0 =======================
Level 5. Your soldiers: 1 2 3 4 5 6. The rival's: 1 2 3 4 5 6.
         door    brood  width  doorway      filled by, strongest first
Yours    A home      3      5  (.....)      1+4  2+3  5
         B home      5      7  (.......)    1+6  2+5  3+4
         C home      6      9  (.........)  3+6  4+5
Empty    D twig      5      5  (.....)      1+4  2+3  5
         E twig      4      4  (....)       1+3  4
         F twig      4      8  (........)   2+6  3+5
         G twig      5      6  (......)     1+5  2+4  6
Rival's  X home      3      5  (.....)      1+4  2+3  5
         Y home      5      7  (.......)    1+6  2+5  3+4
         Z home      6      9  (.........)  3+6  4+5

The rival has committed to its plan.
Waiting for orders: 1 2 3 4 5 6
  F twig  (22666666)   filled, for 4 brood
Waiting for orders: 1 3 4 5
Staying home: A14 B5 C3

=== Dawn after night 1 =================================================
         door    your heads   rival's heads
Yours    A home  (14444)                     You held it: +3
         B home  (55555..)                   raided
         C home  (333......)                 raided
Empty    D twig   -           (14444)        Rival took it: +5
         E twig   -            -             nobody took it
         F twig  (22666666)    -             You took it: +4
         G twig   -            -             nobody took it
Rival's  X home                -             raided
         Y home               (2255555)      Rival held it: +5
         Z home               (333666666)    Rival held it: +6

You played A14 B5 C3 F26. Nests taken: F. Brood saved: 7.
Rival played D14 Y25 Z36. Nests taken: D. Brood saved: 16.
The rival had 8 plans in its mix, and gave this one a chance of 49%.
Against that whole mix, your plan's average lead was -8.3.
The best reply was B25 C36 D14, at +0.7.

=== Night 2 of 5 === Brood saved: you 7, rival 16 ======================
Level 5. Your soldiers: 1 2 3 4 5 6. The rival's: 1 2 3 4 5 6.
         door    brood  width  doorway      filled by, strongest first
Yours    A home      3      5  (.....)      1+4  2+3  5
         B home      5      7  (.......)    1+6  2+5  3+4
         C home      6      9  (.........)  3+6  4+5
         F nest      4      9  (.........)  3+6  4+5  (splits at dawn)
Empty    H twig      6      5  (.....)      1+4  2+3  5
         I twig      4      7  (.......)    1+6  2+5  3+4
         J twig      5      6  (......)     1+5  2+4  6
         K twig      7      4  (....)       1+3  4
Rival's  D nest      5      6  (......)     1+5  2+4  6
         X home      3      5  (.....)      1+4  2+3  5
         Y home      5      7  (.......)    1+6  2+5  3+4
         Z home      6      9  (.........)  3+6  4+5

The rival has committed to its plan.
Waiting for orders: 1 2 3 4 5 6
  F nest  (333666666)  filled, for 4 brood
Waiting for orders: 1 2 4 5
Staying home: A14 B25

=== Dawn after night 2 =================================================
         door    your heads   rival's heads
Yours    A home  (14444)                     You held it: +3
         B home  (2255555)                   You held it: +5
         C home   -                          raided
         F nest  (333666666)                 You held it, then it split: +4
Empty    H twig   -            -             nobody took it
         I twig   -            -             nobody took it
         J twig   -           (155555)       Rival took it: +5
         K twig   -           (4444)         Rival took it: +7
Rival's  D nest               (666666)       Rival held it: +5
         X home               (22333)        Rival held it: +3
         Y home                -             raided
         Z home                -             raided

You played A14 B25 F36. Nests taken: none. Brood saved: 12.
Rival played D6 J15 K4 X23. Nests taken: J K. Brood saved: 20.
The rival had 6 plans in its mix, and gave this one a chance of 16%.
Against that whole mix, your plan's average lead was -8.5.
The best reply was B25 C36 H14, at -2.1.

=== Night 3 of 5 === Brood saved: you 19, rival 36 =====================
Level 5. Your soldiers: 1 2 3 4 5 6. The rival's: 1 2 3 4 5 6.
         door    brood  width  doorway      filled by, strongest first
Yours    A home      3      5  (.....)      1+4  2+3  5
         B home      5      7  (.......)    1+6  2+5  3+4
         C home      6      9  (.........)  3+6  4+5
Empty    L twig      5      6  (......)     1+5  2+4  6
         M twig      7      4  (....)       1+3  4
         N twig      5      7  (.......)    1+6  2+5  3+4
         O twig      5      8  (........)   2+6  3+5
Rival's  D nest      5      7  (.......)    1+6  2+5  3+4
         J nest      5      7  (.......)    1+6  2+5  3+4
         K nest      7      5  (.....)      1+4  2+3  5
         X home      3      5  (.....)      1+4  2+3  5
         Y home      5      7  (.......)    1+6  2+5  3+4
         Z home      6      9  (.........)  3+6  4+5

The rival has committed to its plan.
Waiting for orders: 1 2 3 4 5 6
You leave the branch. Brood saved: you 19, rival 36.
To play these twigs again, start with --seed 3.

# Orders at level 6.
$ --level 6 --seed 3
> a3 b6
> d14 f35
> go
> b2
> quit
---
[help]

=== Night 1 of 5 === Brood saved: you 0, rival 0 =======================
Level 6. Your soldiers: 1 2 3 4 5. The rival's: 1 2 3 5 6.
         door    brood  width  doorway      filled by, strongest first
Yours    A home      3      5  (.....)      1+4  2+3  5
         B home      5      7  (.......)    2+5  3+4
         C home      6      9  (.........)  4+5
Empty    D twig      5      5  (.....)      1+4  2+3  5  (rival: 2+3  5)
         E twig      4      4  (....)       1+3  4  (rival: 1+3)
         F twig      4      8  (........)   3+5  (rival: 2+6  3+5)
         G twig      5      6  (......)     1+5  2+4  (rival: 1+5  6)
Rival's  X home      3      5  (.....)      2+3  5
         Y home      5      7  (.......)    1+6  2+5
         Z home      6      9  (.........)  3+6

The rival has committed to its plan.
Waiting for orders: 1 2 3 4 5
There's no soldier 6. Yours are 1 to 5.
  D twig  (14444)      filled, for 5 brood
  F twig  (33355555)   filled, for 4 brood
Waiting for orders: 2
Staying home: B2

=== Dawn after night 1 =================================================
         door    your heads   rival's heads
Yours    A home   -                          raided
         B home  (22.....)                   raided
         C home   -                          raided
Empty    D twig  (14444)       -             You took it: +5
         E twig   -           (1333)         Rival took it: +4
         F twig  (33355555)   (22666666)     Rival took it with a wider head: +4
         G twig   -            -             nobody took it
Rival's  X home               (55555)        Rival held it: +3
         Y home                -             raided
         Z home                -             raided

You played B2 D14 F35. Nests taken: D. Brood saved: 5.
Rival played E13 F26 X5. Nests taken: E F. Brood saved: 11.
The rival had 6 plans in its mix, and gave this one a chance of 35%.
Against that whole mix, your plan's average lead was -2.6.
The best reply was D23 E4 G15, at +0.7.

=== Night 2 of 5 === Brood saved: you 5, rival 11 ======================
Level 6. Your soldiers: 1 2 3 4 5. The rival's: 1 2 3 5 6.
         door    brood  width  doorway      filled by, strongest first
Yours    A home      3      5  (.....)      1+4  2+3  5
         B home      5      7  (.......)    2+5  3+4
         C home      6      9  (.........)  4+5
         D nest      5      6  (......)     1+5  2+4
Empty    H twig      6      5  (.....)      1+4  2+3  5  (rival: 2+3  5)
         I twig      4      7  (.......)    2+5  3+4  (rival: 1+6  2+5)
         J twig      5      6  (......)     1+5  2+4  (rival: 1+5  6)
         K twig      7      4  (....)       1+3  4  (rival: 1+3)
Rival's  E nest      4      5  (.....)      2+3  5
         F nest      4      9  (.........)  3+6  (splits at dawn)
         X home      3      5  (.....)      2+3  5
         Y home      5      7  (.......)    1+6  2+5
         Z home      6      9  (.........)  3+6

The rival has committed to its plan.
Waiting for orders: 1 2 3 4 5
  B home  (22.....)    a gap of 5
Waiting for orders: 1 3 4 5
You leave the branch. Brood saved: you 5, rival 11.
To play these twigs again, start with --seed 3 --level 6.

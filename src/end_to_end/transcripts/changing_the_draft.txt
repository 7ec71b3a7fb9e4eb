# Soldiers join a doorway, and move on from it.
$ --seed 3
> F 2+6, d1
> d4
> g3 g5
> g1 g5
> look
---
[help]

=== Night 1 of 5 === Brood saved: you 0, rival 0 =======================
Level 5. Your soldiers: 1 2 3 4 5 6. The rival's: 1 2 3 4 5 6.
         door    brood  width  doorway      filled by, strongest first
Yours    A home      3      5  (.....)      1+4  2+3  5
         B home      5      7  (.......)    1+6  2+5  3+4
         C home      6      9  (.........)  3+6  4+5
Empty    D twig      5      5  (.....)      1+4  2+3  5
         E twig      4      4  (....)       1+3  4
         F twig      4      8  (........)   2+6  3+5
         G twig      5      6  (......)     1+5  2+4  6
Rival's  X home      3      5  (.....)      1+4  2+3  5
         Y home      5      7  (.......)    1+6  2+5  3+4
         Z home      6      9  (.........)  3+6  4+5

The rival has committed to its plan.
Waiting for orders: 1 2 3 4 5 6
  D twig  (1....)      a gap of 4
  F twig  (22666666)   filled, for 4 brood
Waiting for orders: 3 4 5
  D twig  (14444)      filled, for 5 brood
  F twig  (22666666)   filled, for 4 brood
Waiting for orders: 3 5
3+5 is too wide for door G.
  D twig  (4444.)      a gap of 1
  F twig  (22666666)   filled, for 4 brood
  G twig  (155555)     filled, for 5 brood
Waiting for orders: 3

=== Night 1 of 5 === Brood saved: you 0, rival 0 =======================
Level 5. Your soldiers: 1 2 3 4 5 6. The rival's: 1 2 3 4 5 6.
         door    brood  width  doorway      filled by, strongest first
Yours    A home      3      5  (.....)      1+4  2+3  5
         B home      5      7  (.......)    1+6  2+5  3+4
         C home      6      9  (.........)  3+6  4+5
Empty    D twig      5      5  (.....)      1+4  2+3  5
         E twig      4      4  (....)       1+3  4
         F twig      4      8  (........)   2+6  3+5
         G twig      5      6  (......)     1+5  2+4  6
Rival's  X home      3      5  (.....)      1+4  2+3  5
         Y home      5      7  (.......)    1+6  2+5  3+4
         Z home      6      9  (.........)  3+6  4+5

The rival has committed to its plan.
  D twig  (4444.)      a gap of 1
  F twig  (22666666)   filled, for 4 brood
  G twig  (155555)     filled, for 5 brood
Waiting for orders: 3
You leave the branch. Brood saved: you 0, rival 0.
To play these twigs again, start with --seed 3.

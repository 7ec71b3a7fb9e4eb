# A first night at level 1.
$ --seed 3 --level 1
> quit
---
[help]

=== Night 1 of 5 === Brood saved: you 0, rival 0 =======================
Level 1. Your soldiers: 1 2 3 4 5 6. The rival's: 1 3 5 6.
         door    brood  width  doorway      filled by, strongest first
Yours    A home      3      5  (.....)      1+4  2+3  5
         B home      5      7  (.......)    1+6  2+5  3+4
         C home      6      9  (.........)  3+6  4+5
Empty    D twig      5      5  (.....)      1+4  2+3  5  (rival: 5)
         E twig      4      4  (....)       1+3  4  (rival: 1+3)
         F twig      4      8  (........)   2+6  3+5  (rival: 3+5)
         G twig      5      6  (......)     1+5  2+4  6  (rival: 1+5  6)
Rival's  X home      3      5  (.....)      5
         Y home      5      7  (.......)    1+6
         Z home      6      9  (.........)  3+6

The rival has committed to its plan.
Waiting for orders: 1 2 3 4 5 6
You leave the branch. Brood saved: you 0, rival 0.
To play these twigs again, start with --seed 3 --level 1.

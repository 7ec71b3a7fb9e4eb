# A first night at level 2.
$ --seed 8 --level 2
---
[help]

=== Night 1 of 5 === Brood saved: you 0, rival 0 =======================
Level 2. Your soldiers: 1 2 3 4 5 6. The rival's: 2 3 4 5 6.
         door    brood  width  doorway      filled by, strongest first
Yours    A home      3      5  (.....)      1+4  2+3  5
         B home      5      7  (.......)    1+6  2+5  3+4
         C home      6      9  (.........)  3+6  4+5
Empty    D twig      3      4  (....)       1+3  4  (rival: 4)
         E twig      4      7  (.......)    1+6  2+5  3+4  (rival: 2+5  3+4)
         F twig      5      6  (......)     1+5  2+4  6  (rival: 2+4  6)
         G twig      6      8  (........)   2+6  3+5
Rival's  X home      3      5  (.....)      2+3  5
         Y home      5      7  (.......)    2+5  3+4
         Z home      6      9  (.........)  3+6  4+5

The rival has committed to its plan.
Waiting for orders: 1 2 3 4 5 6
You leave the branch. Brood saved: you 0, rival 0.
To play these twigs again, start with --seed 8 --level 2.

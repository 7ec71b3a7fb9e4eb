# Refused orders leave the draft as it was.
$ --seed 3
> mix
> d14
> b5 c5
> b5 m1
> b5 c123
> b5 a6
> b5 c
>
> quit
---
[help]

=== Night 1 of 5 === Brood saved: you 0, rival 0 =======================
Level 5. Your soldiers: 1 2 3 4 5 6. The rival's: 1 2 3 4 5 6.
         door    brood  width  doorway      filled by, strongest first
Yours    A home      3      5  (.....)      1+4  2+3  5
         B home      5      7  (.......)    1+6  2+5  3+4
         C home      6      9  (.........)  3+6  4+5
Empty    D twig      5      5  (.....)      1+4  2+3  5
         E twig      4      4  (....)       1+3  4
         F twig      4      8  (........)   2+6  3+5
         G twig      5      6  (......)     1+5  2+4  6
Rival's  X home      3      5  (.....)      1+4  2+3  5
         Y home      5      7  (.......)    1+6  2+5  3+4
         Z home      6      9  (.........)  3+6  4+5

The rival has committed to its plan.
Waiting for orders: 1 2 3 4 5 6
The rival's mix stays secret until dawn.
  D twig  (14444)      filled, for 5 brood
Waiting for orders: 2 3 5 6
You named soldier 5 twice, and it can stand in just one place.
There's no door M tonight.
At most two heads can share door C.
6 is too wide for door A.
Type a door's letter and its soldiers, as in a14 or a14 b25, or type help.
  D twig  (14444)      filled, for 5 brood
Waiting for orders: 2 3 5 6
You leave the branch. Brood saved: you 0, rival 0.
To play these twigs again, start with --seed 3.

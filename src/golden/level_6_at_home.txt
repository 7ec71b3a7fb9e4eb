HEADS IN THE DOORWAYS

Your turtle ant soldiers plug nest holes with their heads. They are named for
their widths, from 1 to 6, and so are a rival colony's. Each night you both
send soldiers, in secret, to doors of your own or to empty twigs.
Whoever saves more brood in five nights wins. If you're new, try --level 1.

- A door holds only if one head, or a pair, fills its width exactly. Then its
  brood is saved. Any gap lets the raiders in.
- Fill an empty twig to take it as a nest, and save its brood too. If you both
  fill it, a pair beats a lone head, and between pairs the widest head wins.
  Equal fits are a deadlock, and nobody gets it.
- A nest wears 1 wider each day, and splits after a night at 9. One that's
  raided is lost, but your three homes are always yours.

  a14 b25  send soldiers 1 and 4 to door A, and soldiers 2 and 5 to door B
  go       play the night; soldiers left waiting stay home (A14 B25 C36)
  hint     draft a strong plan, to play or to change
  clear    call all your soldiers back
  look     show the branch again
  mix      show the plans that the rival drew from last night
  help     show this again
  quit     leave the game

=== Night 1 of 5 === Brood saved: you 0, rival 0 =======================
Level 6. Your soldiers: 1 2 3 4 5. The rival's: 1 2 3 5 6.
         door    brood  width  doorway      filled by, strongest first
Yours    A home      3      5  (.....)      1+4  2+3  5
         B home      5      7  (.......)    2+5  3+4
         C home      6      9  (.........)  4+5
Empty    D twig      5      5  (.....)      1+4  2+3  5  (rival: 2+3  5)
         E twig      4      4  (....)       1+3  4  (rival: 1+3)
         F twig      4      8  (........)   3+5  (rival: 2+6  3+5)
         G twig      5      6  (......)     1+5  2+4  (rival: 1+5  6)
Rival's  X home      3      5  (.....)      2+3  5
         Y home      5      7  (.......)    1+6  2+5
         Z home      6      9  (.........)  3+6

The rival has committed to its plan.
Waiting for orders: 1 2 3 4 5
  D twig  (14444)      filled, for 5 brood
Waiting for orders: 2 3 5
Staying home: B25 C3

=== Dawn after night 1 =================================================
         door    your heads   rival's heads
Yours    A home   -                          raided
         B home  (2255555)                   You held it: +5
         C home  (333......)                 raided
Empty    D twig  (14444)       -             You took it: +5
         E twig   -           (1333)         Rival took it: +4
         F twig   -           (22666666)     Rival took it: +4
         G twig   -            -             nobody took it
Rival's  X home               (55555)        Rival held it: +3
         Y home                -             raided
         Z home                -             raided

You played B25 C3 D14. Nests taken: D. Brood saved: 10.
Rival played E13 F26 X5. Nests taken: E F. Brood saved: 11.
The rival had 6 plans in its mix, and gave this one a chance of 35%.
Against that whole mix, your plan's average lead was -0.1.
The best reply was D23 E4 G15, at +0.7.

=== Night 2 of 5 === Brood saved: you 10, rival 11 =====================
Level 6. Your soldiers: 1 2 3 4 5. The rival's: 1 2 3 5 6.
         door    brood  width  doorway      filled by, strongest first
Yours    A home      3      5  (.....)      1+4  2+3  5
         B home      5      7  (.......)    2+5  3+4
         C home      6      9  (.........)  4+5
         D nest      5      6  (......)     1+5  2+4
Empty    H twig      6      5  (.....)      1+4  2+3  5  (rival: 2+3  5)
         I twig      4      7  (.......)    2+5  3+4  (rival: 1+6  2+5)
         J twig      5      6  (......)     1+5  2+4  (rival: 1+5  6)
         K twig      7      4  (....)       1+3  4  (rival: 1+3)
Rival's  E nest      4      5  (.....)      2+3  5
         F nest      4      9  (.........)  3+6  (splits at dawn)
         X home      3      5  (.....)      2+3  5
         Y home      5      7  (.......)    1+6  2+5
         Z home      6      9  (.........)  3+6

The rival has committed to its plan.
Waiting for orders: 1 2 3 4 5
You leave the branch. Brood saved: you 10, rival 11.
To play these twigs again, start with --seed 3 --level 6.

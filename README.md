# Heads in the Doorways

A game of secret deployment for the terminal. Your six turtle ant soldiers have heads 1 to 6 wide,
and so do a rival colony's. Each night you both send every soldier to hold a door of your own or to
seize an empty twig. Whoever saves more brood in five nights wins.

    stet build
    tmp/main             # a new game
    tmp/main --seed 3    # the same twigs each time

## Playing
- A door holds only if one head, or a pair, fills its width exactly. Then its brood is saved.
- Fill an empty twig to take it as a nest, and save its brood too. If you both fill it, a pair beats
  a lone head, and between pairs the widest head wins. Equal fits are a deadlock.
- A nest wears 1 wider each day, and splits after a night at 9. One that's raided is lost, but your
  three homes are always yours.

Type a door's letter and its soldiers, and then `go`. With `--seed 3`, `d14 f26 g5 a3` and `go` give:

    Empty    D twig  (14444)      (22...)        You took it: +5
             E twig   -           (4444)         Rival took it: +4
             F twig  (22666666)    -             You took it: +4
             G twig  (55555.)     (155555)       Rival took it: +5

`hint` drafts a strong plan for you, and `mix` shows the plans that the rival drew from last night.
There are also `clear`, `look`, `help` and `quit`.

The computer lists every legal plan for both colonies, and rehearses the night 2,000 times, with each
side answering what the other has played so far. It then draws one of the plans that kept coming up.

## How it's checked
Proved:
- In a night that's played, every soldier of both colonies is at exactly one doorway, which is its
  colony's own or an empty twig's. No head or pair is too wide for its hole, and at most two share it.
- Nobody holds or takes a door without filling it exactly. A door of your own that you fill holds,
  and a twig that only you fill is yours. A contest for a twig favors neither colony.
- The plan that the computer plays is the one it had at dusk. Orders, `hint` and `clear` change only
  your draft, and refused orders or a refused `go` change nothing.
- Staying home is always a legal plan, and `go` accepts any legal draft.

The computer can't see your plan, since it chooses from the branch and the seed before the night's
draft exists.

Only tested: how lines are read and which soldiers they move, which of two fits wins a twig, the
score, how nests wear and are lost, all that's printed, and that the computer finds a plan, mixes and
plays well. A referee in the tests works whole games out again from the printed text.

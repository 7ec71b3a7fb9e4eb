# Notes

## Rules that must always hold
1. Each night, every soldier that a colony has at this level is at exactly one doorway, and nobody,
   the computer included, puts a head in a hole that's too narrow for it. A soldier that a colony
   lacks is in no draft, hint, mix, best reply or played plan.
2. A door holds, and a twig is taken, only if the heads there fill its width exactly. A door of my
   own that I fill always holds.
3. At every level, the computer commits before it sees my plan, and nothing that I type changes what
   it committed to. The coach speaks only of a night that's over.
4. At every level, the computer plays strong plans, knowing which soldiers I have. It mixes among
   them so that I can't count on one, unless only one is strong. No plan in its mix, hint or best
   reply gives something up for nothing, as by leaving a soldier idle that could fill a twig, or by
   giving up a nest before the last night. README.md says when a nest is given up for nothing.
5. Each dawn shows both plans as they were played, and a colony scores just the brood behind the
   doors that it held or took, by the same rules for both.
6. I always have a legal plan. A line that's refused, whether it's orders or `go`, changes nothing,
   and the game says why.
7. The coach's best reply was legal for me that night, and no legal plan of mine has a higher average
   lead.
8. `go` never moves a soldier that I placed, and a night in which the others stay home goes just as
   it would if I had typed the whole plan.
9. At every level, typing the help's example at the start of a night and then `go` plays that night.
10. The wait before a night never swallows a line that I type, and the same seed and moves give the
    same game with or without it.

## Other rules
- Each night brings four empty twigs of different widths from 4 to 8. They hold 3 to 6 brood on the
  first night, 4 to 7 on the next two, and 5 to 8 on the last two. One that nobody takes is gone by
  the next night.
- A soldier can't attack a nest that the other colony owns, so the colonies meet only at empty twigs.
- Two heads can't overlap. A pair that's wider than its hole is refused like a head that's too wide.
- Soldiers that are sent to a door join those there if there's room, and otherwise take their place,
  which leaves those waiting. All that one line sends to a door arrive together, so `g2 g4` is `g24`,
  and the line is refused if they don't fit by themselves.
- Case, spaces, commas and plus signs don't matter in a line of orders. A blank line shows the draft,
  and a line of spaces counts as blank, even at the wait.
- A soldier that I lack is never waiting, and a line that names it is refused just as for soldier 7.
- "Filled by" lists my fits for my doors and the twigs, and the rival's for its doors. Where the
  rival's fits for a twig differ from mine, they follow in brackets.
- The coach's average lead uses each plan's exact chance, and not its rounded percent. It has a sign,
  and is given to the nearest tenth, with halves away from zero. What rounds to zero is +0.0.
- The coach says that no plan would have done better only if my lead is the highest before rounding.
  So a best reply can have the same figure as my plan.
- Equal totals after the last night are a draw.
- The seed is printed only at the end, in the line on playing again, which adds the level unless
  it's 5.
- A bad seed, or a level that isn't 1 to 6, is refused with exit code 2. `quit` or the end of the
  input leaves the game with exit code 0. Nothing is saved.

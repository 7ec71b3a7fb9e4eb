# Notes

## Open questions
None.

## Rules that must always hold
1. Each night, every soldier that a colony has at this level is at exactly one doorway. One that it
   lacks is in no draft, hint, mix, best reply or played plan.
2. A door holds, and a twig is taken, only if the heads there fill its width exactly. A door of my
   own that I fill always holds.
3. At every level, the computer commits before it sees my plan, and nothing that I type changes what
   it committed to. The coach speaks only of a night that's over.
4. Nobody, the computer included, puts a head in a hole that's too narrow for it.
5. At every level, the computer plays strong plans, knowing which soldiers I have. It mixes among
   them so that I can't count on one, unless only one is strong. Neither it, a hint nor the best reply
   gives something up for nothing, as by leaving a soldier idle that could fill a twig.
6. Each dawn shows both plans as they were played, and a colony scores just the brood behind the
   doors that it held or took, by the same rules for both.
7. I always have a legal plan, and a line that's refused costs me nothing.
8. The coach's best reply was legal for me that night, and no legal plan of mine has a higher average
   lead.
9. `go` never moves a soldier that I placed.
10. A night in which soldiers stay home goes just as it would if I had typed the whole plan.
11. A `go` that's refused changes nothing, and says why.
12. At every level, typing the help's example at the start of a night and then `go` plays that night.
13. Before the last night, no hint, best reply or plan in the rival's mix gives up a nest for nothing,
    at any level. README.md says what that means.
14. The wait before a night never swallows a line that I type, and the same seed and moves give the
    same game with or without it.

## Other rules
- Each night brings four empty twigs of different widths from 4 to 8. They hold 3 to 6 brood on the
  first night, 4 to 7 on the next two, and 5 to 8 on the last two. One that nobody takes is gone by
  the next night.
- A soldier can't attack a nest that the other colony keeps, so the colonies meet only at empty twigs.
- Two heads can't overlap. A pair that's wider than its hole is refused like a head that's too wide.
- Every night starts with all my soldiers waiting. At `go`, those still waiting stay at their usual
  homes, where they may leave a gap: 1 and 4 at A, 2 and 5 at B, and 3 and 6 at C. A line just before
  the dawn lists them, if there are any. Until then, the draft shows them as waiting.
- `go` is refused if none of my soldiers has a doorway, or if a home lacks room for all those waiting
  for it, even if one of the two would fit.
- Soldiers that are sent to a door join those there if there's room, and otherwise take their place.
  All that one line sends to a door arrive together, so `g2 g4` is `g24`, and the line is refused if
  they don't fit by themselves.
- A line of orders is carried out whole or not at all. Case, spaces, commas and plus signs don't
  matter, and a blank line shows the draft.
- The wait before a night is a blank line and then `Press Enter for night 2.`, with that night's
  number. A line of spaces counts as Enter. `look` and `help` never cause a wait, but they end one
  like any other line, so `look` then shows the night twice.
- A soldier that I lack is never waiting, and a line that names it is refused just as for soldier 7.
- A level that isn't 1 to 6 is refused like a bad seed, with exit code 2.
- A line under each night's heading gives the level and both colonies' soldiers.
- "Filled by" lists my fits for my doors and the twigs, and the rival's for its doors. Where the
  rival's fits for a twig differ from mine, they follow in brackets.
- The coach's average lead uses each plan's exact chance, and not its rounded percent. It has a sign,
  and is given to the nearest tenth, with halves away from zero. What rounds to zero is +0.0.
- The coach says that no plan would have done better only if my lead is the highest before rounding.
  So a best reply can have the same figure as my plan.
- Equal totals after the last night are a draw.
- A win suggests the next level up, and a loss the next down, if there is one. A draw or quitting
  suggests nothing. The line on playing again adds the level, unless it's 5.
- A plan that saves a nest has the chance of the one that it stands in for, so it changes no other
  plan, chance or figure. Nests are kept in this way on the last night too, where either would do.
- For variety, the computer and `hint` include plans that are nearly the best. So a perfect reply
  gains about 0.4 brood a night on it, and now and then its plan is worse than another whatever I
  play.
- A seed, a level and the same moves give the same game. The seed is printed only at the end, but the
  computer's plan isn't safe from a player who replays a seed, or searches for it.
- `quit` or the end of the input leaves the game with exit code 0. Nothing is saved.

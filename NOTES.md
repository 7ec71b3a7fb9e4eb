# Notes

## Open questions
SPEC.md is a short brief, so these were decided here.
- May a soldier attack a nest that the rival keeps? No. The brief names only your own doors and
  empty twigs, so the colonies meet only at empty twigs.
- May two heads overlap, and so fill a hole that's narrower than their sum? No. "The right fit" is
  read as exact, and such a pair is refused like a head that's too wide.
- Who gets a twig that both colonies fill? A pair beats a lone head, and of two pairs the one with
  the widest head wins. Otherwise nobody does.
- Should the computer mix when only one plan is strong? No, it plays that one for certain. That's
  about one night in 20,000, as on night 3 of seed 5540 if you stay home. There no reply can exploit
  it, and the next best plan risks 5 more brood.
- How much strength should it give up for variety? About 0.4 brood a night. On about one night in 20,
  its plan is 1 to 3 brood worse than another, whatever you play (seed 1070, night 1), and a hint can
  be too. A perfect player wins about 58 games in 100 and loses 31. With less variety, it would have a
  single plan on up to one night in seven.
- Should it play for the win on the last night? It doesn't look at the score. In about one game in
  100, it passes up a plan that was sure to win, and then loses or draws.
- Must its plan be safe from a player who cheats? It isn't. Replaying a seed repeats its plans. A
  program can also find a new game's seed from two nights' twigs in about 15 seconds, which a 20-digit
  seed in place of today's 9 digits would stop.

## Rules that must always hold
1. Each soldier is at exactly one doorway each night.
2. A door holds, and a twig is taken, only if the heads there fill its width exactly. A door of my
   own that I fill always holds.
3. The computer commits before it sees my plan, and nothing that I type changes what it committed to.
4. Nobody, the computer included, puts a head in a hole that's too narrow for it.
5. The computer plays strong plans, and mixes among them so that I can't count on one. Neither it nor
   a hint gives something up for nothing, as by leaving a soldier idle that could fill a twig.
6. Each dawn shows both plans as they were played, and a colony scores just the brood behind the
   doors that it held or took, by the same rules for both.
7. I always have a legal plan, and a line that's refused costs me nothing.

## Other rules
- Each night brings four empty twigs of different widths from 4 to 8. They hold 3 to 6 brood on the
  first night, 4 to 7 on the next two, and 5 to 8 on the last two. One that nobody takes is gone by
  the next night.
- Every night starts with all soldiers waiting. A spare one still needs a doorway, where it may leave
  a gap.
- Soldiers that are sent to a door join those there if there's room, and otherwise take their place.
  All that one line sends to a door arrive together, so `g2 g4` is `g24`, and the line is refused if
  they don't fit by themselves.
- A line of orders is carried out whole or not at all. Case, spaces, commas and plus signs don't
  matter, and a blank line shows the draft.
- Equal totals after the last night are a draw.
- The computer plays for tonight's margin alone. It includes plans that are nearly the best, so a
  perfect reply gains about 0.4 brood a night on it, and a plan that no reply can exploit may be
  nearly certain, or very rarely certain.
- A seed and the same moves give the same game. The seed is printed only at the end.
- `quit` or the end of the input leaves the game with exit code 0. Nothing is saved.

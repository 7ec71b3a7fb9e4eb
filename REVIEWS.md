# Reviews

## 2027-01-07, of commit 2bb149e
**No bug found.**

### What I tried
- A separate model of the rules played 2,400 whole games against the built program, 400 at each
  level, with 80,000 random lines of orders and 13,000 refused `go`s. It agreed on each draft, refusal,
  `Staying home` line, door, nest, score and winner. It agreed with the coach on nights 1 to 4, as
  closely as the percents in `mix` allow. No hint, best reply or plan that the rival played gave
  something up for nothing.
- On those 12,000 nights, a perfect reply gained 0.36 to 0.44 brood on average, by level, and about
  1.2 at worst, as README.md says. Over 3,000 seeds, the first hint matched the rival's plan no more
  often than later hints did.
- The ticket's six cases and the six changed ones, `go` twice, soldiers that lost their place, and
  level 6's missing soldier.
- Bad and extreme options, CR LF, NUL, invalid UTF-8, no last newline, a line of 300 MB, closed input,
  and the game piped into itself.

### For the owner to decide
NOTES.md names each of these, so I don't count them as bugs. The one that players will meet most
comes first.

1. **`go` is refused when a home has no room for those waiting,** though the ticket says that the
   night is played. The help's own example runs into it: `a5 b34` and `go` print `Not everyone can
   stay home: there's no room for 1 at A, or for 2 at B. Move someone first.` So does `a5` alone,
   which fills a home. Nothing is lost, but the player has to find doorways for spare soldiers, which
   the ticket set out to end. Should they go elsewhere? This is the open question in NOTES.md.
2. **The rival can throw away a certain win,** since it ignores the score on the last night. With
   `--seed 41`, and `hint` and `go` five times, it leads 64 to 59 at the last dusk. N36 P25 T14 would
   win whatever the player did, but it plays N36 T14 U25 and loses 78 to 80. Against that player, it
   lost such a game 8 times in 500 at level 5, and 4 times in 500 at level 6. README.md says that it
   "plays as well as it can". Should it play to win on the last night?
3. **The rival sometimes plays a plan that's worse than another whatever the player does.** It did on
   457 of the 12,000 nights. Is the variety worth that?
4. **Replaying a seed gives away the rival's plan.** With `--seed 3`, it opens with D14 Y25 Z36 every
   time. That matters only if players compare scores on one seed. I didn't try searching for a seed.

## 2027-01-07, of commit 2881c95
**One small bug.** This review looked where the one above didn't.

### The bug: a hint, the best reply or the rival can give up a nest for nothing
Rule 5 in NOTES.md says that none of them "gives something up for nothing". A nest that's raided is
lost for good, but a home never is. So where two plans come to the same tonight, whatever the other
colony does, and only one keeps a nest, that one is the right answer.

| Who | Input | What it did | The right answer |
|-|-|-|-|
| A hint | `--seed 1309`, and `hint`, `go`, `hint`, `go` | C45 H13 K26, and nest D is "raided, and lost" | A4 D5 H13 K26 keeps D |
| The best reply | `--seed 7`, and `hint`, `go`, `hint`, `go` | B25 C36 K14, which loses nest G | C36 G25 K14 keeps G |
| The rival | `--seed 1071`, and `hint` and `go` four times | G45 S16 X23, which loses nest N | N25 S16 Y34 keeps N |

In each row, both plans hold the same brood and have the same heads at the same twigs. In the first,
the best lead to be had on night 3 is +1.0 without D, and +3.9 with it.

On nights 2 to 4 of 3,000 games at level 5, it happened in 356 of 9,000 hints and 212 of 4,852 best
replies, but in only 10 of the rival's 9,000 plans. So it falls mostly on a player who follows the
game's advice. Keeping the nest raised the next night's best lead by 0.4 on average, and by up to 5.3.
Hints and best replies do it at every level.

README.md does say that the coach doesn't look at later nests, and NOTES.md that the computer plays
for tonight's margin. I still count it, since keeping the nest costs none of tonight's margin, and the
ticket for the coach said "Among equals, name any that doesn't give something up for nothing". If the
owner means rule 5 to cover only tonight's brood, it should say so.

### What else I tried
- The coach on night 5, whose mix a player can't see. A scratch copy that prints each plan's tickets
  played 100 games at each level, and its dawns otherwise matched the committed program's. By exact
  fractions over all legal plans, every last lead, best reply and verdict was right, as was the
  chance that's given at all 3,000 dawns.
- The ladder, with four kinds of player and 1,000 games for each at each level. One who plays every
  hint wins 1,000, 998, 994, 966, 459 and 288 games at levels 1 to 6.
- A real terminal: an arrow key, Ctrl-Z and `fg`, Ctrl-D in the middle of a line, Ctrl-C, and near
  misses such as `a5 go` and `exit`. Also a byte-order mark, a folder as input and a full disk as
  output. No line in 900 games was wider than 80 columns.
- Searching for a seed, which the review above left out.

### For the owner to decide
1. **The ladder is uneven.** Nearly all of its climb is from level 4 to 5, as the figures above show.
   And "a harder game" isn't always harder: a greedy player wins 136 games at level 5 and 221 at
   level 6. One who always stays home wins 673 at level 1, 1 at level 2 and 75 at level 3. The
   soldiers are just as the owner's table gives them.
2. **In a window of 24 lines, the dawn's table scrolls away unseen,** since the next night follows at
   once. So do the rules, at the start. The summary and the coach were still in view after night 1,
   but each nest adds a line. Should the game wait after a dawn?
3. **A game's seed can be found while it's being played,** as NOTES.md warns. In three games with no
   `--seed`, the first two nights' twigs left one to four seeds, after 25 seconds on one core. Each
   time, one of them gave the rival's plan for that night. The ticket for the coach settled this as
   acceptable, along with points 2 to 4 of the review above, so those need no new answer.

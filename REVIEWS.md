# Reviews

## 2027-01-07, of commit 2bb149e
**No bug found.**

### What I tried
- A separate model of the rules played 2,400 whole games against the built program, 400 at each
  level, with 80,000 random lines of orders and 13,000 refused `go`s. It agreed on each draft, refusal,
  `Staying home` line, door, nest, score and winner. It agreed with the coach on nights 1 to 4, as
  closely as the percents in `mix` allow. No hint, best reply or plan that the rival played gave
  something up for nothing.
- On those 12,000 nights, a perfect reply gained 0.36 to 0.44 brood on average, by level, and about
  1.2 at worst, as README.md says. Over 3,000 seeds, the first hint matched the rival's plan no more
  often than later hints did.
- The ticket's six cases and the six changed ones, `go` twice, soldiers that lost their place, and
  level 6's missing soldier.
- Bad and extreme options, CR LF, NUL, invalid UTF-8, no last newline, a line of 300 MB, closed input,
  and the game piped into itself.

### For the owner to decide
NOTES.md names each of these, so I don't count them as bugs. The one that players will meet most
comes first.

1. **`go` is refused when a home has no room for those waiting,** though the ticket says that the
   night is played. The help's own example runs into it: `a5 b34` and `go` print `Not everyone can
   stay home: there's no room for 1 at A, or for 2 at B. Move someone first.` So does `a5` alone,
   which fills a home. Nothing is lost, but the player has to find doorways for spare soldiers, which
   the ticket set out to end. Should they go elsewhere? This is the open question in NOTES.md.
2. **The rival can throw away a certain win,** since it ignores the score on the last night. With
   `--seed 41`, and `hint` and `go` five times, it leads 64 to 59 at the last dusk. N36 P25 T14 would
   win whatever the player did, but it plays N36 T14 U25 and loses 78 to 80. Against that player, it
   lost such a game 8 times in 500 at level 5, and 4 times in 500 at level 6. README.md says that it
   "plays as well as it can". Should it play to win on the last night?
3. **The rival sometimes plays a plan that's worse than another whatever the player does.** It did on
   457 of the 12,000 nights. Is the variety worth that?
4. **Replaying a seed gives away the rival's plan.** With `--seed 3`, it opens with D14 Y25 Z36 every
   time. That matters only if players compare scores on one seed. I didn't try searching for a seed.

# Heads in the Doorways

A game of secret deployment for the terminal. Your turtle ant soldiers have heads 1 to 6 wide,
and so do a rival colony's. Each night you both send soldiers to hold doors of your own or to seize
empty twigs, and any of yours with no orders stay home. Whoever saves more brood in five nights wins.

    stet build
    tmp/main --level 1   # start here if you're new
    tmp/main             # an even game, at level 5
    tmp/main --seed 3    # the same twigs each time, and the same rival if you make the same moves

## Playing
- A door holds only if one head, or a pair, fills its width exactly. Then its brood is saved.
- Fill an empty twig to take it as a nest, and save its brood too. If you both fill it, a pair beats
  a lone head, and between pairs the widest head wins. Equal fits are a deadlock.
- A nest wears 1 wider each day, and splits after a night at 9. One that's raided is lost, but your
  three homes are always yours.

Type a door's letter and its soldiers, and then `go`. With `--seed 3`, `d14 f26 g5 a3` and `go` give:

    Empty    D twig  (14444)      (14444)        deadlock: nobody took it
             E twig   -            -             nobody took it
             F twig  (22666666)    -             You took it: +4
             G twig  (55555.)      -             nobody took it

You need only give the orders that matter. At `go`, soldiers that are still waiting stay at their
usual homes: 1 and 4 at A, 2 and 5 at B, and 3 and 6 at C. They count just as if you had sent them.
So `d14` and `go` play B25 C36 D14, and print `Staying home: B25 C36` before the dawn.

`go` is refused if you've sent nobody, so typing it twice doesn't throw away a night. It's also
refused if a home has no room for those waiting, as after `a5`, which leaves none for 1 and 4.

`hint` drafts a strong plan for you, and `mix` shows the plans that the rival drew from last night.
There are also `clear`, `look`, `help` and `quit`.

When input and output are both a terminal, the game waits before each night, so that you can read the
rules or the dawn. Press Enter to see the night. Any other line shows it too, and is then handled as
usual, except that `quit` or the end of the input leaves without showing it.

## Levels
`--level N` picks which soldiers each colony has for the whole game. Doors, nests and scoring are the
same at every level, and a seed gives the same twigs. The rival never goes easy: with the soldiers
that it has, it plays as well as it can for each night's lead. It ignores the score, even on the last
night. A win suggests the next level up, and a loss the next down.

| Level | Your soldiers | The rival's |
|-|-|-|
| 1 | 1 2 3 4 5 6 | 1 3 5 6 |
| 2 | 1 2 3 4 5 6 | 2 3 4 5 6 |
| 3 | 1 2 3 4 5 6 | 1 2 3 5 6 |
| 4 | 1 2 3 4 5 6 | 1 3 4 5 6 |
| 5, the default | 1 2 3 4 5 6 | 1 2 3 4 5 6 |
| 6 | 1 2 3 4 5 | 1 2 3 5 6 |

## The coach
The rival draws its plan from a mix, so a good plan can lose a night by bad luck. Each dawn, a coach
tells you how yours would have done against the whole mix. For the night above, it says:

    Against that whole mix, your plan's average lead was -6.3.
    The best reply was B25 C36 D14, at +0.7.

Your lead is your brood that night less the rival's, averaged over the rival's plans by their
chances. The best reply is the legal plan with the highest average lead. If yours was as high, the
coach says that no plan would have done better. Its figures are for that one night, and put no value
on having a nest later.

## The rival
The computer lists every legal plan for both colonies, and drops those that give something up for
nothing. It rehearses the night 2,000 times, with each side answering what the other has played so
far. It then draws one of the plans that kept coming up.

Two plans are alike if they hold the same total brood behind their colony's own doors, and have
equally strong fits at every twig. A plan gives up a nest for nothing if a legal plan that's alike
keeps all the nests that it keeps, and another too. A nest that splits at dawn isn't kept. The rival,
`hint` and the coach never pick such a plan.

## How it's checked
### Proved
- **Plans.** A plan is legal when each soldier that the colony has is at exactly one doorway, which is
  its own or an empty twig's, with at most two heads to a door and no head or pair too wide for it.
  Both plans in every night that's played are legal. You always have a legal plan, since you can send
  all your soldiers to their usual homes, and `go` accepts any legal plan.
- **Staying home.** `go` never moves a soldier that you placed, and puts each of the others at its
  usual home. It's refused only if you've placed nobody, or a home has no room for those waiting. The
  night, and the game that follows, go just as if you had drafted the whole plan.
- **Levels.** A game keeps the level that it started with. A soldier that a colony lacks is in no
  draft, hint, mix, best reply or played plan.
- **Orders.** A line of orders is accepted just when each door's letter is followed by soldiers that
  you have, none is named twice, and they would fit at those doors with nobody else there. Each then
  stands where you sent it. Any other soldier stays put, unless its doorway is now too full, and then
  it's waiting. Orders, `hint` and `clear` change only your draft. Refused orders, or a refused `go`,
  change nothing.
- **Doors.** Nobody holds or takes a door without filling it exactly. A door of your own that you
  fill holds, and a twig that only you fill is yours. If both fill it, a pair beats a lone head, then
  the widest head wins, and equal fits get nothing. The rule favors neither colony.
- **Score.** Both start at 0, and each night a colony gains just the brood behind the doors that it
  held or took. No door counts for both. The game ends after the fifth night.
- **Nests.** Homes never change. A twig or nest that a colony took or held is its nest the next night,
  1 wider, unless it split. The others are gone. Each night brings four new twigs, with different
  widths and the brood that NOTES.md gives, and they never replace a nest.
- **The commitment.** The computer draws its plan at dusk, before you have a draft, and plays that
  plan. Orders, `hint`, `clear` and a refused `go` can't change it, and `hint` doesn't look at it.
- **The mix.** The computer's list of legal plans leaves none out. Its mix is never empty, and it
  draws from it once, as in a raffle: each plan holds some tickets, which give it its chance.
- **The coach.** Your plan's lead and the best reply's are added up exactly over the rival's mix, with
  each plan counted by its tickets. The best reply was legal for you that night, and no legal plan
  has a higher lead.
- **No nest is given up for nothing** by a hint, a best reply or any plan in the rival's mix, on any
  night and at any level.

### Where the proofs stop
- They cover the rules, and not the code that reads your options and picks the command for each line
  (src/main.stet), or that prints the game (src/view.stet). They take the tables of homes and of each
  level's soldiers as given.
- They don't show that the computer's plan stays secret until dawn. That nothing on the screen gives
  it away early, including a hint or the coach, is only tested.
- They don't rule out a crash. Overflow, indexes and that no night is played after the last are
  checked at run time.
- They say nothing of how random the random numbers are, or of how strong or varied the mix is.
  A mix of one plan meets them.

### Only tested
- **All that's printed,** including the homes' sizes and the reason for a refusal. A referee works
  whole games out again from the printed text: the last draft, both plans, each door's fate, the
  nests, the score and the winner. Other tests check that `mix` shows only a night that's over, and
  that quitting reveals no plan. The coach's averaging and rounding, its choice between its two
  verdicts, each level's soldiers and fits, and the level that's suggested are tested too. So are the
  line that lists who stays home, and which homes a refused `go` names. The examples of orders in the
  help, and in the answer to a line that isn't understood, are played on every night at each level.
- **The wait.** In games of random lines at every level, a terminal prints just what a pipe does, but
  stops before each night. No line is lost, even if it's typed ahead. test/terminal.py tries it at a
  real terminal.
- **That the computer plays well.** On sample first nights, and on later ones with nests, a perfect
  reply gains less than one brood a night more than it would against a perfect mix. That isn't a
  guarantee: in a separate measurement of 8,000 nights, the average was 0.43 and the worst was 1.21.
  Those figures are for level 5. In a sample game at each other level, the test allows up to 1.21, and
  in 500 nights of each, the averages were 0.37 to 0.44. At level 5, the computer has to beat a greedy
  player in 800 of 1,000 games, and wins 847 (test/greedy.py, which needs Python 3.9 or later).
- **That it wastes nothing else.** On sample nights at every level, no plan in its mix or a hint's,
  and no best reply, could hold more brood, or fit a twig better, at no cost elsewhere.
- **That it mixes.** Sample nights at every level have a range of plans. On each night at level 5, its
  likeliest plan is played about as often as its share says, and the same twigs bring different
  plans under different seeds.
- **Seeds.** The twigs vary with the seed and the night, but not with the level or how you play. A
  seed replays its game, and is printed only at the end.

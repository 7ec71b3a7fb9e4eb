# Heads in the Doorways

This is a short game of secret deployment, which you play against the computer in a terminal. Turtle
ant soldiers defend hollow twigs by plugging the doorways with their heads. Your soldiers have heads
1 to 6 wide, and so do a rival colony's. Each night you both send them, in secret, to hold doors of
your own or to seize empty twigs. Whoever saves more brood, the colony's young, in five nights wins.

## Building and starting
You need the Stet toolchain. Run `stet build` in this folder, and it writes the game to tmp/main.
Then start it in one of these ways:

    tmp/main --level 1   # Start here if you're new.
    tmp/main             # This is an even game, at level 5.
    tmp/main --seed 3    # A seed, a level and the same moves always give the same game.

## The rules
- A door holds only if one head, or a pair, fills its width exactly. Then its brood is saved.
- Fill an empty twig to take it as a nest, and save its brood too. If you both fill it, a pair beats
  a lone head, and between pairs the widest head wins. Equal fits are a deadlock.
- A nest wears 1 wider each day, and splits after a night at 9. One that's raided is lost, but your
  three homes are always yours.

## Playing a night
Each night begins with a table of the doors, and with all your soldiers waiting. A soldier is named
for its width. Type a door's letter and the soldiers to send there, and then type `go`.

This command types `f26` and `go` for you, which sends soldiers 2 and 6 to twig F. The `sed` shows
just the first night, and leaves out the help before it.

```sh
printf 'f26\ngo\n' | tmp/main --seed 3 | sed -n '/^=== Night 1/,/^The best reply/p'
```

It prints this:

```text
=== Night 1 of 5 === Brood saved: you 0, rival 0 =======================
Level 5. Your soldiers: 1 2 3 4 5 6. The rival's: 1 2 3 4 5 6.
         door    brood  width  doorway      filled by, strongest first
Yours    A home      3      5  (.....)      1+4  2+3  5
         B home      5      7  (.......)    1+6  2+5  3+4
         C home      6      9  (.........)  3+6  4+5
Empty    D twig      5      5  (.....)      1+4  2+3  5
         E twig      4      4  (....)       1+3  4
         F twig      4      8  (........)   2+6  3+5
         G twig      5      6  (......)     1+5  2+4  6
Rival's  X home      3      5  (.....)      1+4  2+3  5
         Y home      5      7  (.......)    1+6  2+5  3+4
         Z home      6      9  (.........)  3+6  4+5

The rival has committed to its plan.
Waiting for orders: 1 2 3 4 5 6
  F twig  (22666666)   filled, for 4 brood
Waiting for orders: 1 3 4 5
Staying home: A14 B5 C3

=== Dawn after night 1 =================================================
         door    your heads   rival's heads
Yours    A home  (14444)                     You held it: +3
         B home  (55555..)                   raided
         C home  (333......)                 raided
Empty    D twig   -           (14444)        Rival took it: +5
         E twig   -            -             nobody took it
         F twig  (22666666)    -             You took it: +4
         G twig   -            -             nobody took it
Rival's  X home                -             raided
         Y home               (2255555)      Rival held it: +5
         Z home               (333666666)    Rival held it: +6

You played A14 B5 C3 F26. Nests taken: F. Brood saved: 7.
Rival played D14 Y25 Z36. Nests taken: D. Brood saved: 16.
The rival had 8 plans in its mix, and gave this one a chance of 49%.
Against that whole mix, your plan's average lead was -8.3.
The best reply was B25 C36 D14, at +0.7.
```

The two heads filled F, so you took it. They left gaps at B and C, though, and those were raided.

You need only give the orders that matter. At `go`, soldiers that are still waiting stay at their
usual homes: 1 and 4 at A, 2 and 5 at B, and 3 and 6 at C. They count just as if you had sent them,
and the `Staying home` line lists them.

`go` is refused if you've sent nobody, so typing it twice doesn't throw away a night. It's also
refused if a home lacks room for all those waiting for it, as after `a5`, which leaves none for 1
and 4.

| Command | What it does |
|-|-|
| `a14 b25` | It sends soldiers 1 and 4 to door A, and soldiers 2 and 5 to door B. |
| `go` | It plays the night. |
| `hint` | It drafts a strong plan, which you can play or change. |
| `clear` | It calls all your soldiers back. |
| `look` | It shows the doors and your draft again. |
| `mix` | It shows the plans that the rival drew from last night. |
| `help` | It shows the rules and the commands. |
| `quit` | It leaves the game. |

When input and output are both a terminal, the game waits before each night, so that you can read the
rules or the dawn. It says `Press Enter for night 2.`, for example. Any other line shows the night
too, and is then handled as usual, except that `quit` or the end of the input leaves without showing
it.

## Levels
`--level N` picks which soldiers each colony has for the whole game. Doors, nests and scoring are the
same at every level, and a seed gives the same twigs. The rival never goes easy: with the soldiers
that it has, it plays as well as it can for each night's lead. It ignores the score, even on the last
night. A win suggests the next level up, and a loss the next down.

| Level | Your soldiers | The rival's |
|-|-|-|
| 1 | 1 2 3 4 5 6 | 1 3 5 6 |
| 2 | 1 2 3 4 5 6 | 2 3 4 5 6 |
| 3 | 1 2 3 4 5 6 | 1 2 3 5 6 |
| 4 | 1 2 3 4 5 6 | 1 3 4 5 6 |
| 5, the default | 1 2 3 4 5 6 | 1 2 3 4 5 6 |
| 6 | 1 2 3 4 5 | 1 2 3 5 6 |

## The coach
The rival draws its plan from a mix, so a good plan can lose a night by bad luck. Each dawn, a coach
tells you how yours would have done against the whole mix, as in the example's last two lines.

Your lead is your brood that night less the rival's, averaged over the rival's plans by their
chances. The best reply is the legal plan with the highest average lead. If yours was as high, the
coach says that no plan would have done better. Its figures are for that one night, and put no value
on having a nest later.

## The rival
The computer lists every legal plan for both colonies, and drops those that give something up for
nothing. It rehearses the night 2,000 times, with each side answering what the other has played so
far. It then draws one of the plans that came up often, before you give any orders.

For variety, the rival and `hint` include plans that are only nearly the best. So a perfect reply
gains about 0.4 brood a night on the rival, and now and then its plan is worse than another whatever
you play. Its plan also isn't safe from a player who replays a seed, or searches for it.

Two plans are alike if they hold the same total brood behind their colony's own doors, and have
equally strong fits at every twig. A plan gives up a nest for nothing if a legal plan that's alike
keeps all the nests that it keeps, and another too. A nest that splits at dawn isn't kept. The rival,
`hint` and the coach never pick such a plan.

## How it's checked
`stet prove` proves the claims in the code, and `stet test --scripts` runs the tests. Some of the
scripts need Python 3.9 or later.

**These rules are proved,** for every seed and level:
- Both plans in every night are legal. Each soldier that a colony has is at exactly one doorway, and
  no head or pair is too wide for its hole. You always have a legal plan, and `go` accepts any such
  plan.
- Orders that are accepted put soldiers where you sent them. `go` leaves them there, and puts the rest
  at their usual homes. Refused orders, or a refused `go`, change nothing.
- Doors, nests and the score follow the rules above, which favor neither colony.
- The rival draws its plan once, before you have a draft, and plays that plan. Your orders can't
  change it, and `hint` doesn't look at it.
- The coach adds up its leads exactly, and no legal plan has a higher lead than its best reply.
- No hint, best reply or plan in the rival's mix gives up a nest for nothing.

**The proofs stop there.** They take the tables of homes and of each level's soldiers as given. They
don't rule out a crash, since overflow and indexes are checked as the game runs. They also say nothing
of how random the random numbers are.

**The rest is only tested:**
- Reading your options and commands, the wait, and all that's printed are tested on sample games. A
  separate referee works whole games out again from the printed text.
- It's only tested that nothing on the screen gives the rival's plan away before dawn, and that a
  seed replays its game.
- That the rival plays well, varies its plans and wastes nothing else is tested on sample nights. A
  weak mix of just one plan could meet the proofs.

#!/bin/sh
# Plays the built program, $PROGRAM. It runs in an empty folder.
set -eu

for night in 1 2 3 4 5; do printf 'a14 b25 c36\ngo\n'; done > moves

"$PROGRAM" < moves > first
test "$(grep -c '^Rival played' first)" = 5
grep -q '^Brood saved: you 70, rival' first

# The seed that a game prints plays it again.
seed=$(sed -n 's/.*--seed \([0-9]*\)\.$/\1/p' first)
"$PROGRAM" --seed "$seed" < moves > second
diff first second

# A very long line is refused like any other, and the game goes on.
{ printf d; head -c 1000000 /dev/zero | tr '\0' 1; echo; cat moves; } | "$PROGRAM" > long
grep -q '^You named soldier 1 twice' long
grep -q '^Brood saved: you 70, rival' long

#!/usr/bin/env python3
# Checks that at level 5, the rival beats a greedy player in 8 games out of 10. That takes too many
# games for a test that isn't optimized, so this plays them against the built program, $PROGRAM.
# It's about four times quicker with `stet test --thorough --scripts`, which optimizes that.
import functools
import itertools
import multiprocessing
import os
import re
import subprocess
import sys

# The rival wins about 85% of games. Over this many, 80% is four standard deviations below that.
GAME_COUNT = 1000


# Lists each head or pair among these soldiers, with its width, its weight in a tie and those left.
@functools.cache
def groups(soldiers):
    return [
        ("".join(map(str, heads)), sum(heads), sum(26**h for h in heads), soldiers - set(heads))
        for count in (1, 2)
        for heads in itertools.combinations(soldiers, count)
    ]


# Each door is (letter, brood, width). Plays whatever would save the most brood if the rival stayed
# home. Among equals, it sends the widest soldiers to the earliest letters.
def greedy_orders(doors):
    # Returns the best way to post these soldiers at doors[first:], or None if they don't fit.
    @functools.cache
    def best(first, soldiers):
        if not soldiers:
            return (0, 0, "")
        if first == len(doors):
            return None
        letter, brood, width = doors[first]
        ways = [best(first + 1, soldiers)]
        for heads, total, weight, others in groups(soldiers):
            if total <= width and (rest := best(first + 1, others)):
                saved = brood if total == width else 0
                ways.append((rest[0] + saved, rest[1] - first * weight, letter + heads + rest[2]))
        return max(filter(None, ways), default=None)

    return best(0, frozenset(range(1, 7)))[2]


def read_until(game, start):
    text = ""
    for line in game.stdout:
        text += line
        if line.startswith(start):
            return text
    raise EOFError(f"no line starts with {start!r} in:\n{text}")


def rival_wins(seed):
    command = [os.environ["PROGRAM"], "--seed", str(seed), "--level", "5"]
    pipe = subprocess.PIPE
    with subprocess.Popen(command, stdin=pipe, stdout=pipe, text=True) as game:
        for _ in range(5):
            read_until(game, "=== Night")
            open_to_me = read_until(game, "Rival's").rpartition("Rival's")[0]
            rows = re.findall(r"([A-Z]) (?:home|nest|twig) +(\d) +(\d)", open_to_me)
            doors = sorted((letter, int(brood), int(width)) for letter, brood, width in rows)
            print(greedy_orders(doors), "go", sep="\n", file=game.stdin, flush=True)
            read_until(game, "=== Dawn")
        ending = game.stdout.read()
    assert game.returncode == 0 and "The last night is over" in ending, ending
    return "The rival colony wins." in ending


if __name__ == "__main__":
    with multiprocessing.Pool() as pool:
        wins = sum(pool.map(rival_wins, range(GAME_COUNT)))
    print(f"The rival won {wins} of {GAME_COUNT} games.")
    sys.exit(0 if wins * 10 >= GAME_COUNT * 8 else 1)

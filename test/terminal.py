#!/usr/bin/env python3
# Plays the built program, $PROGRAM, at a real terminal, where each prompt has to appear before
# anything more is typed.
import os
import pty
import select
import subprocess

ours, theirs = pty.openpty()
game = subprocess.Popen([os.environ["PROGRAM"], "--seed", "3"], stdin=theirs, stdout=theirs)


# Types the keys, and returns what's on the terminal from then until this ending.
def press(keys, ending):
    os.write(ours, keys.encode())
    text = ""
    while not text.endswith(ending):
        assert select.select([ours], [], [], 60)[0], f"expected {ending!r} after:\n{text}"
        text += os.read(ours, 4096).decode().replace("\r", "")
    return text


try:
    assert "=== Night" not in press("", "leave the game\n\nPress Enter for night 1.\n")
    assert "=== Night 1" in press("\n", "Waiting for orders: 1 2 3 4 5 6\n")
    dawn = press("a14 b25\ngo\n", "\n\nPress Enter for night 2.\n")
    assert "=== Dawn after night 1" in dawn and "=== Night" not in dawn
    assert "=== Night 2" in press("go\n", "The rest will stay home.\n")
    press("a14\ngo\n", "\n\nPress Enter for night 3.\n")

    # This is Ctrl-D, which ends the input.
    assert press("\x04", "--seed 3.\n").startswith("You leave the branch.")
    assert game.wait(60) == 0
finally:
    game.kill()

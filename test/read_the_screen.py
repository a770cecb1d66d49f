#!/usr/bin/env python3
"""Plays 500 walks through the built program, knowing only what it prints.

The reading is worked out from the words of the `habits` page, and not from the game's code. It
keeps every grief that fits what has been seen, and calls once they all agree. So it checks that the
page is true, and that the screen shows enough to win by.
"""
import os
import random
import re
import subprocess

NAMES = ["Cleo", "Royal", "Junie", "Miss Odile", "Desmond"]
TELLS = {"Cleo": "your shoulder", "Royal": "polish", "Junie": "handkerchief"}
GRIEFS = range(1, 11)

game = subprocess.Popen(
    [os.environ["PROGRAM"], "--walk", "0"], stdin=subprocess.PIPE, stdout=subprocess.PIPE, text=True
)


def read_to_prompt():
    screen = ""
    for line in game.stdout:
        screen += line
        if line.startswith(("Your move:", "Name the corner", "Walk it again?")):
            return screen
    raise SystemExit("the game ended early:\n" + screen)


def say(line):
    print(line, file=game.stdin, flush=True)
    return read_to_prompt()


def habit(name, need, yours, corner, promised, ahead, last):
    """Returns the bid, and whether the tell shows."""
    if name == "Cleo":
        is_fib = yours > 0 and all(bid < yours for bid in ahead)
        return (need + yours, True) if is_fib else (need, False)
    if name == "Royal":
        is_fib = need > 0 and all(bid < need for bid in ahead)
        return (max(need - 2, 0), True) if is_fib else (need, False)
    if name == "Junie":
        return last, last < need
    if name == "Miss Odile":
        is_covered = promised is not None and promised >= yours
        return (need if is_covered else max(need, yours + 1)), False
    blocks_walked = corner - 1  # His need has already lost one for each.
    is_covered = promised is not None and promised >= need
    return (need if is_covered else max(need - blocks_walked, 0)), False


class Reading:
    def __init__(self):
        # For each grief that may be yours, the griefs that each musician may then have.
        self.fits = {yours: {name: set(GRIEFS) for name in NAMES} for yours in GRIEFS}
        self.last = None

    def keep(self, name, is_possible):
        for yours, band in list(self.fits.items()):
            band[name] = {grief for grief in band[name] if is_possible(grief, yours)}
            if not band[name]:
                del self.fits[yours]
        assert self.fits, f"{name} broke a habit"

    def watch(self, screen, corner):
        promised, ahead = None, []
        for name, blocks, gesture in re.findall(r"^  ([\w ]+), \w+ +(\d+)  (.*)", screen, re.M):
            seen = (int(blocks), name in TELLS and TELLS[name] in gesture)
            if name == "You":
                promised = seen[0]
            else:
                self.keep(name, lambda grief, yours: seen == habit(
                    name, max(grief - corner, 0), max(yours - corner, 0),
                    corner, promised, ahead, self.last))
            ahead.append(seen[0])
            self.last = seen[0]

    def ask(self, name, corner):
        word = re.search(r'"(\w+),', say("ask " + name))[1].lower()
        need = "none one two three four five six seven".split().index(word)
        self.keep(name, lambda grief, _: max(grief - corner, 0) == need)

    def right_corner(self, pick):
        """With min, the earliest that it could be, and with max, the latest."""
        return pick(max(yours, *map(pick, band.values())) for yours, band in self.fits.items())


def play_walk(screen, rng):
    reading = Reading()
    for corner in GRIEFS:
        reading.watch(screen, corner)
        if corner <= 3:
            reading.ask(["Cleo", "Miss Odile", "Junie"][corner - 1], corner)
        if reading.right_corner(max) <= corner:
            break
        # Now and then, make a raise that can't overshoot.
        offer = re.search(r"raise (?:N \()?(\d+)", screen)
        safe = reading.right_corner(min) - corner
        if offer and int(offer[1]) <= safe and rng.random() < 0.5:
            screen = say(f"raise {rng.randint(int(offer[1]), safe)}")
        else:
            screen = say("pass")
    assert "The whole street dances" in say("call")
    [yours] = reading.fits
    assert "That's the one" in say(yours)


rng = random.Random(0)
screen = read_to_prompt()
for _ in range(500):
    play_walk(screen, rng)
    screen = say("yes")
game.communicate("quit\n")
assert game.returncode == 0

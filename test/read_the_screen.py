#!/usr/bin/env python3
"""Plays 500 walks with the regulars, and 1,500 with guests, through the built program.

It knows only what's printed. The reading is worked out from the words of the `habits` page, and not
from the game's code. It keeps every grief that fits what has been seen, and calls once they all
agree. So it checks that the page is true, and that the screen shows enough to win by.
"""
import os
import random
import re
import subprocess

TELLS = {
    "Cleo": "your shoulder",
    "Royal": "polish",
    "Junie": "handkerchief",
    "Tasha": "takes your arm",
    "Mr. Alcide": "strums",
}
GRIEFS = range(1, 11)

game = subprocess.Popen(
    [os.environ["PROGRAM"], "--walk", "0"], stdin=subprocess.PIPE, stdout=subprocess.PIPE, text=True
)


def read_to_prompt():
    screen = ""
    for line in game.stdout:
        screen += line
        if line.startswith(("Your move:", "Name the corner", "Walk it again?")):
            return screen
    raise SystemExit("the game ended early:\n" + screen)


def say(line):
    print(line, file=game.stdin, flush=True)
    return read_to_prompt()


def bids_on(screen):
    return re.findall(r"^  ([\w. ]+), \w+ +(\d+)  (.*)", screen, re.M)


def habit(name, grief, your_grief, corner, promised, ahead, last):
    """Returns the bid, and whether the tell shows. Yvette's depends on somebody else's grief."""
    need, yours = max(grief - corner, 0), max(your_grief - corner, 0)
    if name == "Tasha":
        return abs(grief - your_grief), your_grief > grief
    if name == "Mr. Alcide":
        return (need, True) if promised is not None and promised >= need else (0, False)
    if name == "Cleo":
        is_fib = yours > 0 and all(bid < yours for bid in ahead)
        return (need + yours, True) if is_fib else (need, False)
    if name == "Royal":
        is_fib = need > 0 and all(bid < need for bid in ahead)
        return (max(need - 2, 0), True) if is_fib else (need, False)
    if name == "Junie":
        return last, last < need
    if name == "Miss Odile":
        is_covered = promised is not None and promised >= yours
        return (need if is_covered else max(need, yours + 1)), False
    blocks_walked = corner - 1  # His need has already lost one for each.
    is_covered = promised is not None and promised >= need
    return (need if is_covered else max(need - blocks_walked, 0)), False


class Reading:
    def __init__(self, names):
        # For each grief that may be yours, the griefs that each musician may then have.
        self.fits = {yours: {name: set(GRIEFS) for name in names} for yours in GRIEFS}
        self.last = None

    def keep(self, name, is_possible):
        for yours, band in list(self.fits.items()):
            band[name] = {grief for grief in band[name] if is_possible(grief, yours)}
            if not band[name]:
                del self.fits[yours]
        assert self.fits, f"{name} broke a habit"

    def watch(self, screen, corner):
        promised, ahead, before = None, [], None
        for name, blocks, gesture in bids_on(screen):
            seen = (int(blocks), name in TELLS and TELLS[name] in gesture)
            if name == "You":
                promised = seen[0]
            elif name == "Yvette":
                assert before not in (None, "You") and (corner, before) != (1, "Royal")
                self.keep(before, lambda grief, _: max(grief - corner, 0) == seen[0])
            else:
                self.keep(name, lambda grief, yours: seen == habit(
                    name, grief, yours, corner, promised, ahead, self.last))
            assert before != "Mr. Alcide"
            before = name
            ahead.append(seen[0])
            self.last = seen[0]

    def ask(self, name, corner):
        word = re.search(r'"(\w+),', say("ask " + name))[1].lower()
        need = "none one two three four five six seven".split().index(word)
        self.keep(name, lambda grief, _: max(grief - corner, 0) == need)

    def right_corner(self, pick):
        """With min, the earliest that it could be, and with max, the latest."""
        return pick(max(yours, *map(pick, band.values())) for yours, band in self.fits.items())


def whom_to_ask(names):
    """Those whom nothing else gives away, from the speaking order at the first corner."""
    spoken_for = names[names.index("Yvette") - 1] if "Yvette" in names else None
    hidden = ["Cleo", "Tasha", "Miss Odile", "Yvette", "Junie"]
    return [name for name in hidden if name in names and name != spoken_for]


def play_walk(screen, rng):
    names = [name for name, _, _ in bids_on(screen)]
    reading, to_ask = Reading(names), whom_to_ask(names)
    for corner in GRIEFS:
        reading.watch(screen, corner)
        if corner <= len(to_ask):
            reading.ask(to_ask[corner - 1], corner)
        if reading.right_corner(max) <= corner:
            break
        # Now and then, make a raise that can't overshoot.
        offer = re.search(r"raise (?:N \()?(\d+)", screen)
        safe = reading.right_corner(min) - corner
        if offer and int(offer[1]) <= safe and rng.random() < 0.5:
            screen = say(f"raise {rng.randint(int(offer[1]), safe)}")
        elif "Mr. Alcide" in names and offer and offer[1] == "1":
            screen = say("raise 1")
        else:
            screen = say("pass")
    assert "The whole street dances" in say("call")
    [yours] = reading.fits
    assert "That's the one" in say(yours)
    return frozenset(names)


rng = random.Random(0)
screen = read_to_prompt()
bands = set()
for walk in range(1, 2001):
    bands.add(play_walk(screen, rng))
    screen = say("guests" if walk == 500 else "yes")
assert len(bands) == 7
game.communicate("quit\n")
assert game.returncode == 0

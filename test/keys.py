#!/usr/bin/env python3
"""Times each key in the built program, $PROGRAM, for two hundred people."""
import itertools
import random

from harness import Program, tables_by_round, write_workshop

PEOPLE = 200
SECONDS = 2
NAMES = [f"P{person:03}" for person in range(PEOPLE)]


def numbered_workshop(pairs, rounds):
    """The pairs name people by their numbers, and each round is a list of everyone's tables."""
    return write_workshop(
        [(name, "") for name in NAMES],
        [(keep, NAMES[one], NAMES[other]) for keep, one, other in pairs],
        [(number, *seat) for number, tables in enumerate(rounds, 1) for seat in zip(tables, NAMES)],
    )


def time_keys(title, folder, tables, keys):
    """Each key has to change the screen."""
    with Program(folder, "--tables", str(tables)) as program:

        def seconds_for(key, limit):
            started = program.seconds_used()
            program.press(key)
            used = program.seconds_used() - started
            assert used < limit, f"{title}: {key!r} took over {limit} s"
            return used

        seconds_for("", 10)
        used, key = max((seconds_for(key, SECONDS), key) for key in keys)
        print(f"{title}: the slowest key was {key!r}, at {used:.2f} s")


def check_set_of_three():
    before = [1 + person // 100 for person in range(PEOPLE)]
    folder = numbered_workshop([("together", 0, 1), ("together", 0, 2)], [before])
    time_keys("a set of three at two tables", folder, 2, "r?\x1b\rs")
    assert tables_by_round(folder)[2] == {1: NAMES[3:103], 2: NAMES[:3] + NAMES[103:]}


def check_shape(tables, set_size, obstacle):
    """Linked sets fill up to a quarter of the seats, and the highlight starts on one.

    The slowest boards have many swaps that lower the repeats, and a reason to offer none of them.
    """
    rng = random.Random(tables)
    linked = range(0, 50 - set_size + 1, set_size)
    pairs = [("together", first, first + i) for first in linked for i in range(1, set_size)]
    others = list(range(50, PEOPLE))
    if obstacle == "uneven":
        before = [1] * 50 + [2 + person % (tables - 1) for person in others]
    else:
        before = [1 + person * tables // PEOPLE for person in range(PEOPLE)]
    for _, first, other in pairs:
        before[other] = before[first]

    rounds = [before]
    if obstacle == "years":
        rounds = [rng.sample(before, PEOPLE) for _ in range(520)] + rounds
    elif obstacle == "acquainted":
        # Each half has met all of the other and few of its own, so swaps add pairs who have met.
        half = list(range(1, 101))
        across = [half + half[turn:] + half[:turn] for turn in range(100)]
        rounds = across + [[1 + person // 10 for person in range(PEOPLE)]] * 30 + rounds
    elif obstacle in ("apart", "uneven"):
        firsts = sorted({*linked, *others})
        pairs += [("apart", a, b) for a, b in itertools.combinations(firsts, 2) if (a + b) % 3]

    title = f"sets of {set_size} at {tables} tables, {obstacle}"
    time_keys(title, numbered_workshop(pairs, rounds), tables, "rn[yn?\x1b\r*nja+-0fu>]")


check_set_of_three()
time_keys("one full table among empty ones", numbered_workshop([], [[1] * PEOPLE]), PEOPLE, "rn")
for tables, set_size in [(2, 2), (2, 3), (2, 10), (3, 3), (5, 4), (20, 5), (40, 3), (200, 3)]:
    for obstacle in ["none", "years", "acquainted", "apart", "uneven"]:
        check_shape(tables, set_size, obstacle)

#!/usr/bin/env python3
"""Times each key in the built program, $PROGRAM, for two hundred people."""
import collections
import csv
import fcntl
import itertools
import os
import pathlib
import pty
import random
import select
import struct
import subprocess
import tempfile
import termios

PEOPLE = 200
SECONDS = 2
END_OF_FRAME = b"\x1b[?2026l"


def make_workshop(pairs, rounds):
    """Each round is a list of everyone's tables."""
    folder = pathlib.Path(tempfile.mkdtemp(dir="."))
    (folder / "roster.csv").write_text("name\n" + "".join(f"P{i:03}\n" for i in range(PEOPLE)))
    (folder / "pairs.csv").write_text(
        "keep,first,second\n" + "".join(f"{keep},P{a:03},P{b:03}\n" for keep, a, b in pairs)
    )
    rows = (
        f"{number},{table},P{person:03}\n"
        for number, tables in enumerate(rounds, 1)
        for person, table in enumerate(tables)
    )
    (folder / "rounds.csv").write_text("round,table,name\n" + "".join(rows))
    return folder


def seconds_used(program):
    """A busy machine hardly changes the processor's time."""
    fields = pathlib.Path(f"/proc/{program.pid}/stat").read_text().rpartition(")")[2].split()
    return (int(fields[11]) + int(fields[12])) / os.sysconf("SC_CLK_TCK")


def time_keys(title, folder, tables, keys):
    """Each key has to change the screen."""
    keyboard, terminal = pty.openpty()
    fcntl.ioctl(terminal, termios.TIOCSWINSZ, struct.pack("4H", 24, 80, 0, 0))
    command = [os.environ["PROGRAM"], folder, "--tables", str(tables)]
    program = subprocess.Popen(command, stdin=terminal, stdout=terminal)

    def wait_for_frame(key, limit):
        started, screen = seconds_used(program), b""
        os.write(keyboard, key.encode())
        for _ in range(300):
            if select.select([keyboard], [], [], 0.1)[0]:
                screen += os.read(keyboard, 1 << 16)
            used = seconds_used(program) - started
            assert used < limit, f"{title}: {key!r} took over {limit} s"
            if END_OF_FRAME in screen:
                return used
        raise AssertionError(f"{title}: {key!r} drew nothing")

    try:
        wait_for_frame("", 10)
        used, key = max((wait_for_frame(key, SECONDS), key) for key in keys)
        print(f"{title}: the slowest key was {key!r}, at {used:.2f} s")
    finally:
        program.kill()
        program.wait()
        os.close(keyboard)
        os.close(terminal)


def check_set_of_three():
    before = [1 + person // 100 for person in range(PEOPLE)]
    folder = make_workshop([("together", 0, 1), ("together", 0, 2)], [before])
    time_keys("a set of three at two tables", folder, 2, "r?\x1b\rs")
    seats = collections.defaultdict(list)
    with open(folder / "rounds.csv", newline="") as file:
        for row in csv.DictReader(file):
            seats[row["name"]].append(row["table"])
    moved = [name for name, (was, now) in seats.items() if was != now]
    assert moved == ["P000", "P001", "P002", "P100", "P101", "P102"]


def check_shape(tables, set_size, obstacle):
    """Linked sets fill up to a quarter of the seats, and the highlight starts on one.

    The slowest boards have many swaps that lower the repeats, and a reason to offer none of them.
    """
    rng = random.Random(tables)
    linked = range(0, 50 - set_size + 1, set_size)
    pairs = [("together", first, first + i) for first in linked for i in range(1, set_size)]
    others = list(range(50, PEOPLE))
    if obstacle == "uneven":
        before = [1] * 50 + [2 + person % (tables - 1) for person in others]
    else:
        before = [1 + person * tables // PEOPLE for person in range(PEOPLE)]
    for _, first, other in pairs:
        before[other] = before[first]

    rounds = [before]
    if obstacle == "years":
        rounds = [rng.sample(before, PEOPLE) for _ in range(520)] + rounds
    elif obstacle == "acquainted":
        # Each half has met all of the other and few of its own, so swaps add pairs who have met.
        half = list(range(1, 101))
        across = [half + half[turn:] + half[:turn] for turn in range(100)]
        rounds = across + [[1 + person // 10 for person in range(PEOPLE)]] * 30 + rounds
    elif obstacle in ("feuds", "uneven"):
        firsts = sorted({*linked, *others})
        pairs += [("apart", a, b) for a, b in itertools.combinations(firsts, 2) if (a + b) % 3]

    title = f"sets of {set_size} at {tables} tables, {obstacle}"
    time_keys(title, make_workshop(pairs, rounds), tables, "rn[yn?\x1b\r*nja+-0fu>]")


check_set_of_three()
time_keys("one full table among empty ones", make_workshop([], [[1] * PEOPLE]), PEOPLE, "rn")
for tables, set_size in [(2, 2), (2, 3), (2, 10), (3, 3), (5, 4), (20, 5), (40, 3), (200, 3)]:
    for obstacle in ["none", "years", "acquainted", "feuds", "uneven"]:
        check_shape(tables, set_size, obstacle)

#!/usr/bin/env python3
"""Types into the built program, $PROGRAM, on a pseudo-terminal, and checks the files it writes.

It makes a round for thirty people with ten years of weekly rounds behind them, and then for a
thousand people with one year, and repeats each with `r`. It also times `b`.
"""
import collections
import csv
import fcntl
import itertools
import os
import pathlib
import pty
import random
import resource
import struct
import subprocess
import termios
import time


def make_workshop(folder, people, rounds):
    names = [f"Guest {number:04}" for number in range(people)]
    folder.mkdir()
    (folder / "roster.csv").write_text(
        "name,experience\n" + "".join(f"{name},{i % 3 + 1}\n" for i, name in enumerate(names))
    )
    (folder / "pairs.csv").write_text(
        f"keep,first,second\ntogether,{names[1]},{names[2]}\napart,{names[3]},{names[4]}\n"
    )
    rng = random.Random(people)
    rows = [
        f"{number},{seat // 5 + 1},{name}\n"
        for number in range(1, rounds + 1)
        for seat, name in enumerate(rng.sample(names, people))
    ]
    (folder / "rounds.csv").write_text("round,table,name\n" + "".join(rows))
    return names


def type_into(folder, keys, *options):
    keyboard, terminal = pty.openpty()
    fcntl.ioctl(terminal, termios.TIOCSWINSZ, struct.pack("4H", 24, 80, 0, 0))
    command = [os.environ["PROGRAM"], folder, *options]
    program = subprocess.Popen(command, stdin=terminal, stdout=terminal)
    os.close(terminal)
    screen = b""
    while b"Unplaced" not in screen:
        screen += os.read(keyboard, 4096)

    os.write(keyboard, keys)
    try:
        while os.read(keyboard, 4096):
            pass
    except OSError:
        pass  # On Linux, this is how a read says that the program has closed the terminal.
    os.close(keyboard)
    assert program.wait() == 0


def tables_by_round(folder):
    rounds = collections.defaultdict(lambda: collections.defaultdict(list))
    with open(folder / "rounds.csv", newline="") as file:
        for row in csv.DictReader(file):
            rounds[int(row["round"])][int(row["table"])].append(row["name"])
    return rounds


def pairs_at(tables):
    return [pair for group in tables.values() for pair in itertools.combinations(sorted(group), 2)]


def check(people, rounds):
    folder = pathlib.Path(f"workshop-{people}")
    names = make_workshop(folder, people, rounds)
    earlier = (folder / "rounds.csv").read_text()
    met = collections.Counter(
        pair for tables in tables_by_round(folder).values() for pair in pairs_at(tables)
    )

    # Mark the first person absent and seat the others. Then come back to make some swaps, and print.
    started = time.monotonic()
    type_into(folder, b"afsq")
    first_try = pairs_at(tables_by_round(folder)[rounds + 1])
    type_into(folder, b"[" + b"n\r" * 10 + b"pq")
    print(f"{people} people after {rounds} rounds: {time.monotonic() - started:.1f} s")

    tables = tables_by_round(folder)[rounds + 1]
    pairs = pairs_at(tables)
    assert (folder / "rounds.csv").read_text().startswith(earlier)
    assert sorted(name for group in tables.values() for name in group) == names[1:]
    assert {len(group) for group in tables.values()} == {4, 5}
    assert (names[1], names[2]) in pairs and (names[3], names[4]) not in pairs
    assert sum(met[pair] for pair in pairs) < sum(met[pair] for pair in first_try)

    pages = (folder / f"round-{rounds + 1}.txt").read_text().split("\f")
    assert [page.splitlines()[3:] for page in pages] == [
        sorted(tables[number]) for number in sorted(tables)
    ]

    # The next week, the same person is absent, and the others go back to their tables.
    started = time.monotonic()
    type_into(folder, b"arsq")
    print(f"r for {people} people: {time.monotonic() - started:.1f} s")
    assert tables_by_round(folder)[rounds + 2] == {
        number: sorted(group) for number, group in tables.items()
    }


def seconds_used():
    usage = resource.getrusage(resource.RUSAGE_CHILDREN)
    return usage.ru_utime + usage.ru_stime


def check_arranging(people, rounds, tables, seconds):
    folder = pathlib.Path(f"arranged-{people}-{rounds}-{tables}")
    names = make_workshop(folder, people, rounds)
    with open(folder / "pairs.csv", "a") as file:
        file.write(f"at,{names[5]},2\n")

        # Sets of three have the most swaps to go through, and the highlight starts on one.
        for first in range(0, people - 8, 12):
            file.writelines(f"together,{names[first]},{names[first + i]}\n" for i in (7, 8))
    earlier = (folder / "rounds.csv").read_text()

    def seats_after(keys):
        (folder / "rounds.csv").write_text(earlier)
        type_into(folder, keys, "--tables", str(tables))
        return tables_by_round(folder)[rounds + 1]

    # A busy machine hardly changes the processor's time. It includes loading and saving.
    started = seconds_used()
    arranged = seats_after(b"bsq")
    used = seconds_used() - started
    print(f"b for {people} people at {tables} tables after {rounds} rounds: {used:.1f} s")
    assert used < seconds

    pairs = pairs_at(arranged)
    assert {len(group) for group in arranged.values()} == {people // tables}
    assert (names[1], names[2]) in pairs and (names[3], names[4]) not in pairs
    assert names[5] in arranged[2]

    # Another run, from another highlight, gives the same seats, and leaves no swap to make.
    assert seats_after(b"kbn\rsq") == arranged


def check_making_room(people, seconds):
    """Each is kept apart from the next in a shuffled row, so two tables hold them just one way."""
    folder = pathlib.Path(f"row-{people}")
    row = random.Random(0).sample(make_workshop(folder, people, 3), people)
    rules = "".join(f"apart,{one},{other}\n" for one, other in zip(row, row[1:]))
    (folder / "pairs.csv").write_text("keep,first,second\n" + rules)

    # If anyone were left unplaced, y would save their blank table, which can't be read as a number.
    started = seconds_used()
    type_into(folder, b"bsyq", "--tables", "2")
    assert seconds_used() - started < seconds
    halves = [sorted(row[::2]), sorted(row[1::2])]
    assert sorted(tables_by_round(folder)[4].values()) == sorted(halves)


check(people=30, rounds=520)
check(people=1000, rounds=52)
check_arranging(people=30, rounds=3, tables=6, seconds=1)
check_arranging(people=30, rounds=520, tables=6, seconds=1)
check_arranging(people=200, rounds=520, tables=40, seconds=10)
check_arranging(people=200, rounds=520, tables=2, seconds=10)
check_making_room(people=30, seconds=1)
check_making_room(people=200, seconds=10)

#!/usr/bin/env python3
"""Types into the built program, $PROGRAM, on a pseudo-terminal, and checks the files it writes.

It makes a round for thirty people with ten years of weekly rounds behind them, and then for a
thousand people with one year, and repeats each with `r`. It also times `b`.
"""
import collections
import itertools
import random
import resource
import time

from harness import Program, tables_by_round, write_workshop


def guests(people):
    return [f"Guest {number:04}" for number in range(people)]


def usual_pairs(names):
    return [("together", names[1], names[2]), ("apart", names[3], names[4])]


def random_workshop(names, pairs, rounds):
    """Each earlier round has everyone at random tables of five."""
    rng = random.Random(len(names))
    seats = [
        (number, seat // 5 + 1, name)
        for number in range(1, rounds + 1)
        for seat, name in enumerate(rng.sample(names, len(names)))
    ]
    return write_workshop([(name, i % 3 + 1) for i, name in enumerate(names)], pairs, seats)


def type_into(folder, keys, *options):
    with Program(folder, *options) as program:
        program.press("", until=b"Unplaced")
        program.finish(keys)
        assert program.process.returncode == 0


def pairs_at(tables):
    return [pair for group in tables.values() for pair in itertools.combinations(sorted(group), 2)]


def check(people, rounds):
    names = guests(people)
    folder = random_workshop(names, usual_pairs(names), rounds)
    earlier = (folder / "rounds.csv").read_text()
    met = collections.Counter(
        pair for tables in tables_by_round(folder).values() for pair in pairs_at(tables)
    )

    # Mark the first person absent and seat the others. Then come back to make some swaps, and print.
    started = time.monotonic()
    type_into(folder, "afsq")
    first_try = pairs_at(tables_by_round(folder)[rounds + 1])
    type_into(folder, "[" + "n\r" * 10 + "pq")
    print(f"{people} people after {rounds} rounds: {time.monotonic() - started:.1f} s")

    tables = tables_by_round(folder)[rounds + 1]
    pairs = pairs_at(tables)
    assert (folder / "rounds.csv").read_text().startswith(earlier)
    assert sorted(name for group in tables.values() for name in group) == names[1:]
    assert {len(group) for group in tables.values()} == {4, 5}
    assert (names[1], names[2]) in pairs and (names[3], names[4]) not in pairs
    assert sum(met[pair] for pair in pairs) < sum(met[pair] for pair in first_try)

    pages = (folder / f"round-{rounds + 1}.txt").read_text().split("\f")
    assert [page.splitlines()[3:] for page in pages] == [
        sorted(tables[number]) for number in sorted(tables)
    ]

    # The next week, the same person is absent, and the others go back to their tables.
    started = time.monotonic()
    type_into(folder, "arsq")
    print(f"r for {people} people: {time.monotonic() - started:.1f} s")
    assert tables_by_round(folder)[rounds + 2] == {
        number: sorted(group) for number, group in tables.items()
    }


def seconds_of_ended_programs():
    usage = resource.getrusage(resource.RUSAGE_CHILDREN)
    return usage.ru_utime + usage.ru_stime


def check_arranging(people, rounds, tables, seconds):
    names = guests(people)
    rules = usual_pairs(names) + [("at", names[5], 2)]

    # Sets of three have the most swaps to go through, and the highlight starts on one.
    for first in range(0, people - 8, 12):
        rules += [("together", names[first], names[first + i]) for i in (7, 8)]
    folder = random_workshop(names, rules, rounds)
    earlier = (folder / "rounds.csv").read_text()

    def seats_after(keys):
        (folder / "rounds.csv").write_text(earlier)
        type_into(folder, keys, "--tables", str(tables))
        return tables_by_round(folder)[rounds + 1]

    # A busy machine hardly changes the processor's time. It includes loading and saving.
    started = seconds_of_ended_programs()
    arranged = seats_after("bsq")
    used = seconds_of_ended_programs() - started
    print(f"b for {people} people at {tables} tables after {rounds} rounds: {used:.1f} s")
    assert used < seconds

    pairs = pairs_at(arranged)
    assert {len(group) for group in arranged.values()} == {people // tables}
    assert (names[1], names[2]) in pairs and (names[3], names[4]) not in pairs
    assert names[5] in arranged[2]

    # Another run, from another highlight, gives the same seats, and leaves no swap to make.
    assert seats_after("kbn\rsq") == arranged


def check_making_room(people, seconds):
    """Each is kept apart from the next in a shuffled row, so two tables hold them just one way."""
    names = guests(people)
    row = random.Random(0).sample(names, people)
    folder = random_workshop(names, [("apart", *pair) for pair in zip(row, row[1:])], 3)

    # If anyone were left unplaced, y would save their blank table, which can't be read as a number.
    started = seconds_of_ended_programs()
    type_into(folder, "bsyq", "--tables", "2")
    assert seconds_of_ended_programs() - started < seconds
    halves = [sorted(row[::2]), sorted(row[1::2])]
    assert sorted(tables_by_round(folder)[4].values()) == sorted(halves)


check(people=30, rounds=520)
check(people=1000, rounds=52)
check_arranging(people=30, rounds=3, tables=6, seconds=1)
check_arranging(people=30, rounds=520, tables=6, seconds=1)
check_arranging(people=200, rounds=520, tables=40, seconds=10)
check_arranging(people=200, rounds=520, tables=2, seconds=10)
check_making_room(people=30, seconds=1)
check_making_room(people=200, seconds=10)

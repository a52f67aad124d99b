#!/usr/bin/env python3
"""Counts the instructions that the built program, $PROGRAM, takes to look for swaps.

A fifth more work is lost in the drift of a clock, but a count is nearly the same on every run.
Each limit is what the release of dc3251d took, rounded up.
"""
import itertools
import os
import pathlib
import platform
import re
import shutil

from harness import Program, linked_threes, numbered_names, well_mixed_workshop

COUNTER = "valgrind --tool=cachegrind --cache-sim=no --log-file=log --cachegrind-out-file=counts"


def reason_to_skip():
    if platform.machine() != "x86_64" or shutil.which("valgrind") is None:
        return "counting instructions needs valgrind on x86-64"

    # Only a development build has this warning in it.
    if b"has held its core" in pathlib.Path(os.environ["PROGRAM"]).read_bytes():
        return "the limits are for the optimized build that --thorough makes"
    return None


def instructions_for(keys, folder):
    with Program(folder, under=COUNTER.split()) as program:
        for key in ["", *keys]:
            program.press(key)
        program.finish("q")
    return int(re.search(r"summary: (\d+)", pathlib.Path("counts").read_text())[1])


def keeps_to_limit(title, people, tables, millions, pairs=None):
    """Returns whether `n` keeps to its limit.

    `b` leaves no swap, so `n` has to search for everyone, as `b` itself does before it ends.
    """
    folder = well_mixed_workshop(people, tables, pairs)
    with Program(folder, "--tables", str(tables)) as program:
        program.press("")
        program.finish("bsq")

    used = (instructions_for("[n", folder) - instructions_for("[", folder)) / 1e6
    print(f"{title}: n took {used:.0f} million instructions, and may take {millions}")
    return used <= millions


if reason := reason_to_skip():
    pathlib.Path(os.environ["SKIP_FILE"]).write_text(reason)
else:
    names = numbered_names(200)
    apart = [("apart", *pair) for pair in itertools.combinations(names, 2)][::20]
    hosts = [("at", name, 1 + person % 4) for person, name in enumerate(names[:8])]
    assert all([
        keeps_to_limit("four large tables", people=200, tables=4, millions=990),
        keeps_to_limit("linked sets", people=200, tables=4, pairs=linked_threes(10), millions=1025),
        keeps_to_limit("keep-apart rules", people=200, tables=4, pairs=apart, millions=1045),
        keeps_to_limit("hosts", people=200, tables=4, pairs=hosts, millions=1000),
        keeps_to_limit("tables of twenty", people=200, tables=10, millions=330),
        keeps_to_limit("tables of five", people=1000, tables=200, millions=546),
    ])

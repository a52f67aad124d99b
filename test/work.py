#!/usr/bin/env python3
"""Counts the instructions that the built program, $PROGRAM, takes to look for swaps.

A fifth more work is lost in the drift of a clock, but a count is nearly the same on every run.
Each limit is what the release of dc3251d took, rounded up.
"""
import os
import pathlib
import platform
import re
import shutil

from harness import Program, well_mixed_workshop

COUNTER = "valgrind --tool=cachegrind --cache-sim=no --log-file=log --cachegrind-out-file=counts"


def reason_to_skip():
    if platform.machine() != "x86_64" or shutil.which("valgrind") is None:
        return "counting instructions needs valgrind on x86-64"

    # Only a development build has this warning in it.
    if b"has held its core" in pathlib.Path(os.environ["PROGRAM"]).read_bytes():
        return "the limits are for the optimized build that --thorough makes"
    return None


def instructions_for(keys, folder):
    with Program(folder, under=COUNTER.split()) as program:
        for key in ["", *keys]:
            program.press(key)
        program.finish("q")
    return int(re.search(r"summary: (\d+)", pathlib.Path("counts").read_text())[1])


def check(title, people, tables, millions):
    """`b` leaves no swap, so `n` has to search for everyone, as `b` itself does before it ends."""
    folder = well_mixed_workshop(people, tables)
    with Program(folder, "--tables", str(tables)) as program:
        program.press("")
        program.finish("bsq")

    used = (instructions_for("[n", folder) - instructions_for("[", folder)) / 1e6
    print(f"{title}: n took {used:.0f} million instructions")
    assert used <= millions, f"{title}: n may take only {millions} million"


if reason := reason_to_skip():
    pathlib.Path(os.environ["SKIP_FILE"]).write_text(reason)
else:
    check("four large tables", people=200, tables=4, millions=990)

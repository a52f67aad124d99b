#!/usr/bin/env python3
"""Checks what `b` and then `n` say in the built program, $PROGRAM, after five well-mixed rounds."""
import re

from harness import Program, well_mixed_workshop


def last_row(drawn):
    """A frame draws only the cells that have changed, so this takes all the frames so far."""
    cells = [" "] * 80
    plain = re.sub(r"\x1b\[[?\d;]*[hlm]", "", drawn.decode())
    for column, erase, text in re.findall(r"\x1b\[24;(\d+)H(\x1b\[2K)?([^\x1b]*)", plain):
        if erase:
            cells = [" "] * 80
        start = int(column) - 1
        cells[start : start + len(text)] = text
    return "".join(cells).rstrip()


def check(people, tables, notice, pairs=None):
    with Program(well_mixed_workshop(people, tables, pairs), "--tables", str(tables)) as program:
        drawn = program.press("")
        for key, expected in [("b", notice), ("n", "There's no swap to offer for anyone.")]:
            drawn += program.press(key)
            assert last_row(drawn) == expected, f"{people} people: {key} said {last_row(drawn)!r}"


if __name__ == "__main__":
    check(500, 4, "Moved 366 people. Repeats 37831 → 37820.")
    check(200, 40, "Found nothing better.")

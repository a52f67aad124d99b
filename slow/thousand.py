#!/usr/bin/env python3
"""Runs test/mixed.py's check for a thousand people at four tables, which can take over a minute.

Run it in an empty folder, with the path of a release in $PROGRAM.
"""
import pathlib
import sys

sys.path.insert(0, str(pathlib.Path(__file__).resolve().parent.parent / "test"))

from harness import linked_threes
from mixed import check

check(1000, 4, "Moved 711 people. Repeats 153786 → 153760.")
check(1000, 4, "Moved 725 people. Repeats 153479 → 153464.", pairs=linked_threes(30))

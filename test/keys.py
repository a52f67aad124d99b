#!/usr/bin/env python3
"""Times each key in the built program, $PROGRAM, for two hundred people."""
import collections
import csv
import fcntl
import os
import pathlib
import pty
import select
import struct
import subprocess
import tempfile
import termios

PEOPLE = 200
SECONDS = 2
END_OF_FRAME = b"\x1b[?2026l"


def make_workshop(pairs, rounds):
    """Each round is a list of everyone's tables."""
    folder = pathlib.Path(tempfile.mkdtemp(dir="."))
    (folder / "roster.csv").write_text("name\n" + "".join(f"P{i:03}\n" for i in range(PEOPLE)))
    (folder / "pairs.csv").write_text(
        "keep,first,second\n" + "".join(f"{keep},P{a:03},P{b:03}\n" for keep, a, b in pairs)
    )
    rows = (
        f"{number},{table},P{person:03}\n"
        for number, tables in enumerate(rounds, 1)
        for person, table in enumerate(tables)
    )
    (folder / "rounds.csv").write_text("round,table,name\n" + "".join(rows))
    return folder


def seconds_used(program):
    """A busy machine hardly changes the processor's time."""
    fields = pathlib.Path(f"/proc/{program.pid}/stat").read_text().rpartition(")")[2].split()
    return (int(fields[11]) + int(fields[12])) / os.sysconf("SC_CLK_TCK")


def time_keys(title, folder, tables, keys):
    """Each key has to change the screen."""
    keyboard, terminal = pty.openpty()
    fcntl.ioctl(terminal, termios.TIOCSWINSZ, struct.pack("4H", 24, 80, 0, 0))
    command = [os.environ["PROGRAM"], folder, "--tables", str(tables)]
    program = subprocess.Popen(command, stdin=terminal, stdout=terminal)

    def wait_for_frame(key, limit):
        started, screen = seconds_used(program), b""
        os.write(keyboard, key.encode())
        for _ in range(300):
            if select.select([keyboard], [], [], 0.1)[0]:
                screen += os.read(keyboard, 1 << 16)
            used = seconds_used(program) - started
            assert used < limit, f"{title}: {key!r} took over {limit} s"
            if END_OF_FRAME in screen:
                return used
        raise AssertionError(f"{title}: {key!r} drew nothing")

    try:
        wait_for_frame("", 10)
        used, key = max((wait_for_frame(key, SECONDS), key) for key in keys)
        print(f"{title}: the slowest key was {key!r}, at {used:.2f} s")
    finally:
        program.kill()
        program.wait()
        os.close(keyboard)
        os.close(terminal)


def check_set_of_three():
    before = [1 + person // 100 for person in range(PEOPLE)]
    folder = make_workshop([("together", 0, 1), ("together", 0, 2)], [before])
    time_keys("a set of three at two tables", folder, 2, "r?\x1b\rs")
    seats = collections.defaultdict(list)
    with open(folder / "rounds.csv", newline="") as file:
        for row in csv.DictReader(file):
            seats[row["name"]].append(row["table"])
    moved = [name for name, (was, now) in seats.items() if was != now]
    assert moved == ["P000", "P001", "P002", "P100", "P101", "P102"]


check_set_of_three()

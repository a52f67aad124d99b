"""What the scripts share: writing a workshop, and running the built program, $PROGRAM, on it."""
import collections
import csv
import fcntl
import os
import pathlib
import pty
import select
import struct
import subprocess
import tempfile
import termios
import time

END_OF_FRAME = b"\x1b[?2026l"

# In seconds. Only a program that's stuck takes this long.
PATIENCE = 120


def write_workshop(roster, pairs=None, rounds=None):
    """Returns a new folder. Each argument is a file's rows, and None leaves that file out."""
    folder = pathlib.Path(tempfile.mkdtemp(dir="."))
    for name, headings, rows in [
        ("roster.csv", ("name", "experience"), roster),
        ("pairs.csv", ("keep", "first", "second"), pairs),
        ("rounds.csv", ("round", "table", "name"), rounds),
    ]:
        if rows is not None:
            with open(folder / name, "w", newline="") as file:
                csv.writer(file, lineterminator="\n").writerows([headings, *rows])
    return folder


def numbered_names(people):
    return [f"P{person:03}" for person in range(people)]


def linked_threes(sets):
    """Returns the rows that link P001 to P003, P004 to P006, and so on."""
    names = numbered_names(1 + 3 * sets)
    firsts = range(1, 3 * sets, 3)
    return [("together", names[first], names[first + i]) for first in firsts for i in (1, 2)]


def well_mixed_workshop(people, tables, pairs=None):
    """In each of five rounds, everyone's seat is their number times some multiplier."""
    names = numbered_names(people)
    rounds = [
        (number, person * multiplier % people // (people // tables) + 1, name)
        for number, multiplier in enumerate([1, 7, 31, 113, 389], 1)
        for person, name in enumerate(names)
    ]
    return write_workshop([(name, "") for name in names], pairs, rounds)


def tables_by_round(folder):
    """Returns the names at each table of each round. Nobody may have been saved unplaced."""
    rounds = collections.defaultdict(lambda: collections.defaultdict(list))
    with open(folder / "rounds.csv", newline="") as file:
        for row in csv.DictReader(file):
            rounds[int(row["round"])][int(row["table"])].append(row["name"])
    return rounds


class Program:
    """The program on a pseudo-terminal of 80 by 24. It's killed at the end of a `with` block."""

    def __init__(self, folder, *options, stderr=None, under=()):
        """`under` is a command that runs the program, such as valgrind."""
        self.keyboard, self.terminal = pty.openpty()
        fcntl.ioctl(self.terminal, termios.TIOCSWINSZ, struct.pack("4H", 24, 80, 0, 0))
        command = [*under, os.environ["PROGRAM"], folder, *options]
        self.process = subprocess.Popen(
            command, stdin=self.terminal, stdout=self.terminal, stderr=stderr
        )

    def __enter__(self):
        return self

    def __exit__(self, *_):
        self.process.kill()
        self.process.wait()
        os.close(self.keyboard)
        os.close(self.terminal)

    def press(self, keys, until=END_OF_FRAME, patience=PATIENCE):
        """Types the keys, and returns what's drawn once that includes `until`."""
        os.write(self.keyboard, keys.encode())
        return self._read_until(lambda drawn: until in drawn, patience)

    def finish(self, keys=""):
        """Types the keys, waits for the program to end, and returns what it drew meanwhile."""
        os.write(self.keyboard, keys.encode())
        return self._read_until(lambda _: self.process.poll() is not None, PATIENCE) + self._read(0)

    def seconds_used(self):
        """Returns the processor's time so far, which a busy machine hardly changes."""
        stat = pathlib.Path(f"/proc/{self.process.pid}/stat").read_text()
        fields = stat.rpartition(")")[2].split()
        return (int(fields[11]) + int(fields[12])) / os.sysconf("SC_CLK_TCK")

    def _read_until(self, is_done, patience):
        drawn, deadline = b"", time.monotonic() + patience
        while not is_done(drawn):
            assert time.monotonic() < deadline, f"gave up waiting, after {drawn[-500:]}"
            drawn += self._read(0.02)
        return drawn

    def _read(self, wait):
        is_ready = select.select([self.keyboard], [], [], wait)[0]
        return os.read(self.keyboard, 1 << 16) if is_ready else b""

#!/usr/bin/env python3
"""Tries the built program, $PROGRAM, with a real named pipe, symbolic link and signal."""
import os
import signal
import subprocess
import termios

from harness import Program, write_workshop

THE_SIX = [(name, "") for name in ["Ann", "Bo", "Cy", "Di", "Ed", "Flo"]]


def check_named_pipe():
    """Nothing writes to the pipe, so reading it would wait forever."""
    folder = write_workshop(THE_SIX)
    with Program(folder) as program:
        program.press("")
        program.press("f")
        os.mkfifo(folder / "pairs.csv")
        program.press("s", until=b"pairs.csv", patience=10)
        program.press("y", until=b"Saved round 1.")


def check_link_out_of_the_folder():
    folder, elsewhere = write_workshop(THE_SIX), write_workshop(THE_SIX, [("apart", "Ann", "Bo")])
    (folder / "pairs.csv").symlink_to((elsewhere / "pairs.csv").resolve())
    with Program(folder, stderr=subprocess.PIPE) as program:
        assert program.finish() == b""
        assert program.process.returncode == 1
        assert b"pairs.csv" in program.process.stderr.read()


def echoes(program):
    local_modes = termios.tcgetattr(program.terminal)[3]
    return bool(local_modes & termios.ECHO)


def check_sigterm():
    folder = write_workshop(THE_SIX)
    with Program(folder) as program:
        program.press("")
        program.press("f")
        assert not echoes(program)
        program.process.terminate()
        assert b"saving" not in program.finish()
        assert program.process.returncode == -signal.SIGTERM
        assert echoes(program) and not (folder / "rounds.csv").exists()


check_named_pipe()
check_link_out_of_the_folder()
check_sigterm()

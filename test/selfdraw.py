"""Runs the built program, and reads what --plan lists."""
import os
import subprocess
from typing import NamedTuple

PROGRAM = os.environ["PROGRAM"]


def run(design, *options, timeout=None):
    """Pipes the design in, and returns the finished process, whether or not it succeeded."""
    command = [PROGRAM, *map(str, options)]
    return subprocess.run(command, input=design, capture_output=True, text=True, timeout=timeout)


def output(design, *options, timeout=None):
    done = run(design, *options, timeout=timeout)
    assert done.returncode == 0, f"it exited with {done.returncode}: {done.stderr}"
    return done.stdout


class Move(NamedTuple):
    """A stroke or a lift. Only a stroke has pieces."""

    start: int
    frames: int
    pieces: list[int]

    @property
    def end(self):
        return self.start + self.frames


class Plan:
    def __init__(self, listing):
        _heading, *rows = listing.splitlines()
        self.moves = [read_move(row) for row in rows]
        self.strokes = [move for move in self.moves if move.pieces]
        self.lifts = [move for move in self.moves if not move.pieces]
        self.pauses = self.lifts[1:-1]
        assert self.moves[::2] == self.lifts and len(self.lifts) == len(self.strokes) + 1, "a lift is out of place"

    def draws_each_once(self, count):
        """Whether it draws just the pieces from 1 to `count`, once each."""
        return sorted(piece for stroke in self.strokes for piece in stroke.pieces) == list(range(1, count + 1))


def read_move(row):
    match row.split():
        case [start, frames, "lift"]:
            return Move(int(start), int(frames), [])
        case [start, frames, "stroke", _number, _noun, *pieces]:
            return Move(int(start), int(frames), [int(piece) for piece in pieces])
    raise AssertionError(f"this is neither a stroke nor a lift: {row}")


def plan(design, *options, timeout=None):
    return Plan(output(design, *options, "--plan", timeout=timeout))

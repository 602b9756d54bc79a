#!/usr/bin/env python3
"""Taking most of the garages off a busy floor costs little more than any other start."""
import os
import pathlib

from support.harness import Client, Server, stock_garages

GARAGES = [f"garage{number}" for number in range(40)]


def restart_with(garages, remove=()):
    """Returns the seconds of processor time that the start took, and the board."""
    with Server(garages, remove=remove) as process:
        fields = pathlib.Path(f"/proc/{process.pid}/stat").read_text().rpartition(")")[2].split()
        ticks = int(fields[11]) + int(fields[12])
        return ticks / os.sysconf("SC_CLK_TCK"), Client().listing("BOARD")


with Server(GARAGES):
    clients = stock_garages(GARAGES)
    assert clients[-1].ask("FITS pump lada volga").startswith("OK")

usual, board = restart_with(GARAGES)
assert sum(line.startswith("RING") for line in board) > 3000

clearing, board = restart_with(GARAGES[-2:], remove=GARAGES[:-2])
assert len(board) == 201 and {line.split()[2] for line in board} == set(GARAGES[-2:])
assert clearing < 10 * usual + 0.5, f"it took {clearing} s, and a usual start takes {usual} s"

#!/usr/bin/env python3
"""Checks that at one kilometer, a field that fits nowhere well isn't far slower than usual."""
import os
import subprocess
import sys
from array import array
from pathlib import Path

sys.dont_write_bytecode = True
from harness import COMMAND, HELD_BACK, WRITTEN
from make_samples import LAND_COVER, SOIL_MOISTURE, grid_section, land_map, message

# The whole Earth is squeezed into 27 degrees of latitude, which keeps the files small.
land = land_map(2)
WIDER, TALLER = 60, 9
GRID = grid_section(43200, TALLER * len(land), (54, 0), (54 - 3248 / 120, 360 - 1 / 120), 120)


def flags(has_value):
    """Takes a function of the Earth's latitude, and of whether a point is on land."""
    cells = [bytes(WIDER), b"\1" * WIDER]
    return array("B", b"".join(
        TALLER * b"".join(cells[bool(has_value(90 - y / 2, is_land))] for is_land in row)
        for y, row in enumerate(land)))


def cpu_seconds(has_value):
    present = flags(has_value)
    Path("grid").write_bytes(message(SOIL_MOISTURE, GRID, present, present))
    child = subprocess.Popen([*COMMAND, "grid"], stdout=subprocess.DEVNULL)
    _, status, usage = os.wait4(child.pid, 0)
    assert os.waitstatus_to_exitcode(status) in (WRITTEN, HELD_BACK), status
    return usage.ru_utime + usage.ru_stime


Path("mask").write_bytes(message(LAND_COVER, GRID, flags(lambda y, is_land: is_land)))
usual = cpu_seconds(lambda y, is_land: is_land and y > -60)
band = cpu_seconds(lambda y, is_land: 20 <= y <= 70)
assert band < 15 * usual, (band, usual)

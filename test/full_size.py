#!/usr/bin/env python3
"""Runs the built program's vector code on grids of a tenth of a degree, in all sixteen orders."""
import random
import sys
from array import array
from pathlib import Path

sys.dont_write_bytecode = True
from harness import HELD_BACK, align
from make_samples import (LAND_COVER, SOIL_MOISTURE, TEMPERATURE, grid_section, joined, land_map,
                          message, scanned, world_section)

PER_DEGREE = 10


def noise(typecode):
    rng = random.Random(1)
    return [array(typecode, rng.randbytes(len(row) * array(typecode).itemsize)) for row in land]


def pacific(rows):
    return joined([row[1100:2401] for row in rows[200:1401]])


land = land_map(PER_DEGREE)
mask_order = dict(mode=0xF0, start=-75)
Path("mask").write_bytes(
    message(LAND_COVER, world_section(PER_DEGREE, **mask_order), scanned(land, **mask_order)))

for typecode, modes in [("H", range(0, 256, 16)), ("I", [0x90, 0x70]), ("Q", [0x90, 0x70])]:
    values = noise(typecode)
    expected = message(TEMPERATURE, world_section(PER_DEGREE, start=180), scanned(values, start=180))
    for mode in modes:
        order = dict(mode=mode, start=mode - 100, repeats_edge=mode % 3 == 0)
        grid = message(TEMPERATURE, world_section(PER_DEGREE, **order), scanned(values, **order))
        assert align([grid]).output == expected, (typecode, order)

values = noise("B")
order = dict(mode=0xB0, start=33)
soil = scanned(values, **order), scanned(land, **order)

report, output = align(
    [message(SOIL_MOISTURE, world_section(PER_DEGREE, **order), *soil)], "-r", "70,110,-50,-120")
assert "1 confirmed" in report, report
cutout = grid_section(1301, 1201, (70, 110), (-50, 240), PER_DEGREE)
assert output == message(SOIL_MOISTURE, cutout, pacific(values), pacific(land))

report, _ = align([message(SOIL_MOISTURE, world_section(PER_DEGREE), *soil)], exit_code=HELD_BACK)
assert "at 90N 33E" in report and "scanning mode 176" in report, report

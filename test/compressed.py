#!/usr/bin/env python3
"""Runs the built program on a file of 700 quarter-degree fields, most of them compressed."""
import math
import random
import sys
from array import array
from itertools import compress
from pathlib import Path

sys.dont_write_bytecode = True
from harness import align
from compress import ccsds, grouped, repacked, simple
from make_samples import (LAND_COVER, SOIL_MOISTURE, TEMPERATURE, land_map, message, scanned,
                          world_section)

PER_DEGREE = 4
ORDER = dict(mode=0x50, start=20, repeats_edge=True)

land = land_map(PER_DEGREE)
mask = message(LAND_COVER, world_section(PER_DEGREE), scanned(land))
Path("mask").write_bytes(repacked(mask, grouped(list(scanned(land)), 0)))

# The highest code is at the South Pole, outside the cutout below, and takes 11 bits.
waves = [int(200 + 200 * math.sin(column / 70)) for column in range(len(land[0]))]
values = [array("H", (wave + row for wave in waves)) for row in range(len(land))]
grid = world_section(PER_DEGREE, **ORDER)
codes, flags = scanned(values, **ORDER), scanned(land, **ORDER)
air, soil = message(TEMPERATURE, grid, codes), message(SOIL_MOISTURE, grid, codes, flags)
all_codes, land_codes = list(codes), list(compress(codes, flags))
with_missing = [code if flag else None for code, flag in zip(codes, flags)]
simple_air = repacked(air, simple(all_codes, 11))
simple_soil = repacked(soil, simple(land_codes, 11))

# Each is a field as it's given, and as it would be in simple packing.
fields = [
    (repacked(air, grouped(all_codes, 2)), simple_air),
    (repacked(air, ccsds(all_codes, 16)), air),
    (repacked(message(SOIL_MOISTURE, grid, codes), grouped(with_missing, 1)), simple_soil),
    (repacked(soil, ccsds(land_codes, 11)), simple_soil),
    (simple_soil, simple_soil),
]

assert align(given for given, _ in fields) == align(plain for _, plain in fields)

CUTOUT = ["-r", "50,170,30,-110"]
cutouts = [align([plain], *CUTOUT).output for _, plain in fields]
chosen = random.Random(1).choices(range(len(fields)), k=700)
report, output = align((fields[i][0] for i in chosen), *CUTOUT)
confirmed = sum(i >= 2 for i in chosen)
assert report == f"grid: written: 700 fields, {confirmed} confirmed by coastlines\n", report
assert output == b"".join(cutouts[i] for i in chosen)

# Each list takes more fields than are posted at once, from among those that it leaves out.
for only, kinds, coasts in [("0.0.0", [0, 1], 0), ("2.0.22", [2, 3, 4], confirmed)]:
    report, output = align((fields[i][0] for i in chosen), *CUTOUT, "--only", only)
    kept = [cutouts[i] for i in chosen if i in kinds]
    assert report == (f"grid: written: {len(kept)} fields, {coasts} confirmed by coastlines, "
                      f"{700 - len(kept)} left out\n"), report
    assert output == b"".join(kept)

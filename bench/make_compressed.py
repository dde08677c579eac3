"""Writes files of 700 compressed fields at 0.25 degrees: python3 bench/make_compressed.py FOLDER

FOLDER gets a mask, and a file for each packing and one that mixes them. That's about 2.5 GB.
"""
import math
import random
import sys
from array import array
from pathlib import Path

sys.dont_write_bytecode = True
sys.path.insert(0, str(Path(__file__).resolve().parent.parent / "demo"))
from compress import ccsds, grouped, repacked
from make_samples import (LAND_COVER, SOIL_MOISTURE, TEMPERATURE, land_map, message, scanned,
                          world_section)

if len(sys.argv) != 2:
    sys.exit("usage: make_compressed.py FOLDER")
folder, rng, grid = Path(sys.argv[1]), random.Random(1), world_section(4)
land = scanned(land_map(4))
codes = [
    int(100 + 50000 * math.sin(row / 720 * math.pi) * (1 + math.sin(column / 40) / 5))
    + rng.randrange(2 << (row + column) // 50 % 6)
    for row in range(721) for column in range(1440)
]
air, soil = (message(kind, grid, array("H", codes)) for kind in [TEMPERATURE, SOIL_MOISTURE])
on_land = [code if flag else None for code, flag in zip(codes, land)]

folder.mkdir(parents=True, exist_ok=True)
(folder / "mask").write_bytes(message(LAND_COVER, grid, land))
by_groups, by_blocks = repacked(air, grouped(codes, 2)), repacked(air, ccsds(codes, 16))
plain = message(SOIL_MOISTURE, grid, array("H", codes), land)
for name, fields in {
    "complex": [by_groups] * 700,
    "missing": [repacked(soil, grouped(on_land, 2))] * 700,
    "ccsds": [by_blocks] * 700,
    "mixed": rng.choices([by_groups, by_blocks, plain], [1, 1, 6], k=700),
}.items():
    with (folder / name).open("wb") as file:
        file.writelines(fields)

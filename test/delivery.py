#!/usr/bin/env python3
"""Runs the built program on files whose fields keep every core busy at once."""
import random
import sys
from array import array
from pathlib import Path

sys.dont_write_bytecode = True
from harness import HELD_BACK, run
from make_samples import (LAND_COVER, SOIL_MOISTURE, TEMPERATURE, land_map, message, scanned,
                          world_section)

PER_DEGREE = 2

rng = random.Random(1)
land = land_map(PER_DEGREE)
Path("mask").write_bytes(message(LAND_COVER, world_section(PER_DEGREE), scanned(land)))


def field(values, is_on_land, **order):
    parameter, present = (SOIL_MOISTURE, scanned(land, **order)) if is_on_land else (TEMPERATURE, None)
    return message(parameter, world_section(PER_DEGREE, **order), scanned(values, **order), present)


# Each is a field as it's given, as it should be written, and whether it has coastlines.
fields = []
for mode in range(0, 256, 16):
    values = [array("H", rng.randbytes(2 * len(row))) for row in land]
    is_on_land = mode % 3 == 0
    given = field(values, is_on_land, mode=mode, start=mode, repeats_edge=mode % 5 == 0)
    fields.append((given, field(values, is_on_land, start=180), is_on_land))

# The longest has more jobs than are posted at once, and is synced as it grows.
files = {f"good{i}": rng.choices(fields, k=count) for i, count in enumerate([100, 1, 30, 2, 9])}
for name, chosen in files.items():
    Path(name).write_bytes(b"".join(given for given, _, _ in chosen))

mislabeled = message(SOIL_MOISTURE, world_section(PER_DEGREE), scanned(values), scanned(land, start=9))
Path("bad").write_bytes(fields[0][0] * 80 + mislabeled + fields[1][0] * 5 + mislabeled + b"GRIB")

held, *lines = run("bad", *files, exit_code=HELD_BACK).splitlines()
assert held.startswith("bad: held back: field 81: ") and "starting at 90N 9E" in held, held
assert sorted(path.name for path in Path("out").iterdir()) == list(files)
assert len(lines) == len(files), lines
for line, (name, chosen) in zip(lines, files.items()):
    count = f"{len(chosen)} field{'s' * (len(chosen) > 1)}"
    confirmed = sum(is_on_land for _, _, is_on_land in chosen)
    assert line == f"{name}: written: {count}, {confirmed} confirmed by coastlines", line
    assert Path("out", name).read_bytes() == b"".join(wanted for _, wanted, _ in chosen), name

# A field keeps its number when many jobs, and many fields that are left out, come before it.
Path("bad").write_bytes((fields[0][0] + fields[1][0]) * 80 + mislabeled + fields[0][0] * 5 + b"GRIB")
report = run("--only", "2.0.22", "bad", exit_code=HELD_BACK)
assert report == held.replace("field 81", "field 161") + "\n", report
assert not Path("out/bad").exists()

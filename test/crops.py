#!/usr/bin/env python3
"""Runs the built program on quarter-degree fields that reach a point beyond the mask's coasts."""
import subprocess
import sys
from array import array
from os import environ
from pathlib import Path

sys.dont_write_bytecode = True
sys.path.insert(0, str(Path(__file__).resolve().parent.parent / "demo"))
from make_samples import (LAND_COVER, NORTHWARD, SOIL_MOISTURE, TEMPERATURE, grid_section, land_map,
                          message, scanned, world_section)

PER_DEGREE = 4
COLUMNS = 360 * PER_DEGREE
FARMS = [(55, 250, 28, 290), (58, 60, 8, 135), (-5, 294, -40, 326)]  # North, west, south and east.
CONFIRMED = "grid: written: 1 field, 1 confirmed by coastlines\n"

land = land_map(PER_DEGREE)
values = [array("H", range(row, row + COLUMNS)) for row in range(len(land))]
Path("mask").write_bytes(message(LAND_COVER, world_section(PER_DEGREE), scanned(land)))


def widened(rows):
    """Adds the eight points around each."""
    wide = []
    for row in range(len(rows)):
        band = [max(column) for column in zip(*rows[max(row - 1, 0):row + 2])]
        wide.append(array("B", map(max, band[-1:] + band[:-1], band, band[1:] + band[:1])))
    return wide


def within(boxes, rows):
    kept = [array("B", bytes(COLUMNS)) for _ in rows]
    for north, west, south, east in boxes:
        columns = slice(west * PER_DEGREE, east * PER_DEGREE + 1)
        for row in range((90 - north) * PER_DEGREE, (90 - south) * PER_DEGREE + 1):
            kept[row][columns] = rows[row][columns]
    return kept


def field(present, start, described_start):
    grid = world_section(PER_DEGREE, start=described_start)
    return message(SOIL_MOISTURE, grid, scanned(values, start=start), scanned(present, start=start))


def align(contents):
    """Returns the exit code, the report, and the output if there is one."""
    output = Path("out/grid")
    output.unlink(missing_ok=True)
    Path("grid").write_bytes(contents)
    command = [environ["PROGRAM"], "-m", "mask", "-o", "out", "grid"]
    result = subprocess.run(command, capture_output=True, text=True)
    return result.returncode, result.stdout, output.read_bytes() if output.exists() else None


wide_land = widened(land)
crop = within(FARMS, wide_land)

for present in [crop, wide_land]:
    code, report, output = align(field(present, 0, 0))
    assert (code, report) == (0, CONFIRMED), report
    assert output == field(present, 180, 180)

    code, report, output = align(field(present, 0, 180))
    assert code == 1 and "starting at 90N 0E " in report and output is None, report

# README.md warns that this field is too sparse to show coasts, so its wrong start isn't noticed.
midlatitudes = scanned(within([(50, 0, -50, 360)], land))
weather = message(TEMPERATURE, world_section(PER_DEGREE, start=180), scanned(values), midlatitudes)
assert align(weather)[:2] == (0, "grid: written: 1 field, 0 confirmed by coastlines\n")


def band(present, north, south, described_north, described_start=0):
    """A land product with only some of the rows."""
    rows = slice((90 - north) * PER_DEGREE, (90 - south) * PER_DEGREE + 1)
    last = (described_north - north + south, (described_start - 1 / PER_DEGREE) % 360)
    first = (described_north, described_start)
    grid = grid_section(COLUMNS, len(land[rows]), first, last, PER_DEGREE)
    return message(SOIL_MOISTURE, grid, scanned(values[rows]), scanned(present[rows]))


# Turned, this crop is more like the sea than it is like the land.
belt = within([(50, 250, 40, 290), (50, 60, 40, 135)], land)
code, report, _ = align(band(belt, 50, 40, 50))
assert (code, report) == (0, CONFIRMED), report

# A degree north, the crop has fewer values at sea than in its own rows, so it isn't moved from there.
for present, norths in [(land, [76, 80, 60]), (wide_land, [76, 80, 60]), (crop, [80, 60])]:
    for north in norths:
        code, report, output = align(band(present, 75, -56, north))
        assert code == 1 and "starting at 75N 0E " in report and output is None, report
        assert report.endswith(" to 0.\n" if present is land else " a few rows out.\n"), report

    code, report, _ = align(band(present, 75, -56, 75))
    assert (code, report) == (0, CONFIRMED), report

# These rows are mostly land, so the water's values would keep to the land once they're turned.
water = [array("B", (1 - flag for flag in row)) for row in land]
for north, south in [(70, 50), (-70, -90)]:
    code, report, _ = align(band(water, north, south, north))
    assert (code, report) == (0, CONFIRMED), report

    code, report, output = align(band(water, north, south, north, described_start=180))
    assert code == 1 and " 0E and running" in report and output is None, report
    assert report.endswith(" to 0.\n"), report


def filled(north, south, in_bitmap, cover=100, start=0):
    """A land product with a bitmap. Its sea is 0, and so is its land beyond `cover` percent."""
    points = [(90 - y / PER_DEGREE, x / PER_DEGREE, land[y][x])
              for y in range((90 - north) * PER_DEGREE, (90 - south) * PER_DEGREE + 1)
              for x in range(COLUMNS)]
    codes = array("B", [on_land * (i % 101 <= cover) * (1 + i % 199)
                        for i, (_, _, on_land) in enumerate(points)])
    present = array("B", [in_bitmap(*point) for point in points])
    last = (south, start + 360 - 1 / PER_DEGREE)
    grid = grid_section(COLUMNS, len(points) // COLUMNS, (north, start), last, PER_DEGREE)
    return message(SOIL_MOISTURE, grid, codes, present)


# Each of these bitmaps resembles the land or the sea, but it's the zeros that show the coasts.
for rolled in [filled(0, -90, lambda y, x, on_land: y >= -65, start=-180),
               filled(90, -60, lambda y, x, on_land: 30 <= y <= 70, cover=25, start=-180)]:
    code, report, output = align(rolled)
    assert code == 1 and "N 0E and running" in report and "mode 0)" in report, report

for correct in [filled(-40, -90, lambda y, x, on_land: on_land or y <= -60),
                filled(90, -90, lambda y, x, on_land: 5 <= y <= 75 and not 180 < x < 350, cover=25)]:
    code, report, _ = align(correct)
    assert (code, report) == (0, CONFIRMED), report


def check_sent_to(north, misplaced):
    code, report, output = align(misplaced)
    assert code == 1 and f"starting at {north}N 0E " in report and output is None, report
    assert "mode 0). Its rows belong further north" in report and report.endswith(" to 0.\n"), report


# In these rows, the zeros of the sea look like the values of a field at sea, with 1 for a filler.
ones = scanned(land[20 * PER_DEGREE:60 * PER_DEGREE + 1])
too_far_south = grid_section(COLUMNS, len(ones) // COLUMNS, (62, 0), (22, 359.75), PER_DEGREE)
check_sent_to(70, message(LAND_COVER, too_far_south, ones))

# Both latitudes have the wrong sign, so the rows are said to run north.
for north in [90, 75]:
    soil = scanned(land[(90 - north) * PER_DEGREE:150 * PER_DEGREE + 1])
    rows = len(soil) // COLUMNS
    swapped = grid_section(COLUMNS, rows, (-north, 0), (60, 359.75), PER_DEGREE, NORTHWARD)
    check_sent_to(north, message(SOIL_MOISTURE, swapped, soil, soil))

#!/usr/bin/env python3
"""Runs the built program's coastline check on quarter-degree fields of the sample Earth.

They include crops, misplaced rows, fields at sea and fillers. Each test_ function is one check.
"""
import sys
from array import array
from pathlib import Path

sys.dont_write_bytecode = True
from harness import HELD_BACK, align
from make_samples import (LAND_COVER, NORTHWARD, SOIL_MOISTURE, TEMPERATURE, grid_section, land_map,
                          message, scanned, world_section)

PER_DEGREE = 4
COLUMNS = 360 * PER_DEGREE
FARMS = [(55, 250, 28, 290), (58, 60, 8, 135), (-5, 294, -40, 326)]  # North, west, south and east.

land = land_map(PER_DEGREE)
values = [array("H", range(row, row + COLUMNS)) for row in range(len(land))]
Path("mask").write_bytes(message(LAND_COVER, world_section(PER_DEGREE), scanned(land)))


def widened(rows):
    """Adds the eight points around each."""
    wide = []
    for row in range(len(rows)):
        band = [max(column) for column in zip(*rows[max(row - 1, 0):row + 2])]
        wide.append(array("B", map(max, band[-1:] + band[:-1], band, band[1:] + band[:1])))
    return wide


def within(boxes, rows):
    kept = [array("B", bytes(COLUMNS)) for _ in rows]
    for north, west, south, east in boxes:
        columns = slice(west * PER_DEGREE, east * PER_DEGREE + 1)
        for row in range((90 - north) * PER_DEGREE, (90 - south) * PER_DEGREE + 1):
            kept[row][columns] = rows[row][columns]
    return kept


def field(present, start, described_start):
    grid = world_section(PER_DEGREE, start=described_start)
    return message(SOIL_MOISTURE, grid, scanned(values, start=start), scanned(present, start=start))


def band(present, north, south, described_north, described_start=0):
    """A land product with only some of the rows."""
    rows = slice((90 - north) * PER_DEGREE, (90 - south) * PER_DEGREE + 1)
    last = (described_north - north + south, (described_start - 1 / PER_DEGREE) % 360)
    first = (described_north, described_start)
    grid = grid_section(COLUMNS, len(land[rows]), first, last, PER_DEGREE)
    return message(SOIL_MOISTURE, grid, scanned(values[rows]), scanned(present[rows]))


def filled(north, south, in_bitmap, cover=100, start=0):
    """A land product with a bitmap. Its sea is 0, and so is its land beyond `cover` percent."""
    points = [(90 - y / PER_DEGREE, x / PER_DEGREE, land[y][x])
              for y in range((90 - north) * PER_DEGREE, (90 - south) * PER_DEGREE + 1)
              for x in range(COLUMNS)]
    codes = array("B", [on_land * (i % 101 <= cover) * (1 + i % 199)
                        for i, (_, _, on_land) in enumerate(points)])
    present = array("B", [in_bitmap(*point) for point in points])
    last = (south, start + 360 - 1 / PER_DEGREE)
    grid = grid_section(COLUMNS, len(points) // COLUMNS, (north, start), last, PER_DEGREE)
    return message(SOIL_MOISTURE, grid, codes, present)


def confirmed(grid):
    """Returns the output."""
    report, output = align([grid])
    assert report == "grid: written: 1 field, 1 confirmed by coastlines\n", report
    return output


def held_back(grid, *phrases, ending="\n"):
    report = align([grid], exit_code=HELD_BACK).report
    assert all(phrase in report for phrase in phrases) and report.endswith(ending), report


wide_land = widened(land)
crop = within(FARMS, wide_land)


def test_values_beyond_the_coast_stand_only_at_their_own_start():
    for present in [crop, wide_land]:
        assert confirmed(field(present, 0, 0)) == field(present, 180, 180)
        held_back(field(present, 0, 180), "starting at 90N 0E ")


def test_a_sparse_weather_field_is_unconfirmed_though_its_start_is_wrong():
    """README.md warns of this."""
    midlatitudes = scanned(within([(50, 0, -50, 360)], land))
    grid = world_section(PER_DEGREE, start=180)
    report = align([message(TEMPERATURE, grid, scanned(values), midlatitudes)]).report
    assert report == "grid: written: 1 field, 0 confirmed by coastlines\n", report


def test_a_crop_stands_though_it_is_more_like_the_sea_once_turned():
    belt = within([(50, 250, 40, 290), (50, 60, 40, 135)], land)
    confirmed(band(belt, 50, 40, 50))


def test_misplaced_rows_are_sent_to_their_own():
    # A degree north, the crop has fewer values at sea than in its own rows, so it isn't moved from
    # there.
    for present, norths in [(land, [76, 80, 60]), (wide_land, [76, 80, 60]), (crop, [80, 60])]:
        ending = " to 0.\n" if present is land else " a few rows out.\n"
        for north in norths:
            held_back(band(present, 75, -56, north), "starting at 75N 0E ", ending=ending)
        confirmed(band(present, 75, -56, 75))


def test_water_in_rows_that_are_mostly_land_is_judged_at_sea():
    """Its values would keep to the land once they're turned."""
    water = [array("B", (1 - flag for flag in row)) for row in land]
    for north, south in [(70, 50), (-70, -90)]:
        confirmed(band(water, north, south, north))
        turned = band(water, north, south, north, described_start=180)
        held_back(turned, " 0E and running", ending=" to 0.\n")


def test_zeros_show_a_wrong_start_though_the_bitmap_resembles_a_coast():
    for rolled in [filled(0, -90, lambda y, x, on_land: y >= -65, start=-180),
                   filled(90, -60, lambda y, x, on_land: 30 <= y <= 70, cover=25, start=-180)]:
        held_back(rolled, "N 0E and running", "mode 0)")


def test_zeros_confirm_a_field_whose_bitmap_fits_better_elsewhere():
    confirmed(filled(-40, -90, lambda y, x, on_land: on_land or y <= -60))
    confirmed(filled(90, -90, lambda y, x, on_land: 5 <= y <= 75 and not 180 < x < 350, cover=25))


def sent_north_to(north, grid):
    move = "mode 0). Its rows belong further north"
    held_back(grid, f"starting at {north}N 0E ", move, ending=" to 0.\n")


def test_misplaced_rows_are_found_though_they_look_like_the_sea():
    """In these rows, the sea's zeros look like the values of a field at sea, with 1 for a filler."""
    ones = scanned(land[20 * PER_DEGREE:60 * PER_DEGREE + 1])
    too_far_south = grid_section(COLUMNS, len(ones) // COLUMNS, (62, 0), (22, 359.75), PER_DEGREE)
    sent_north_to(70, message(LAND_COVER, too_far_south, ones))


def test_rows_whose_latitudes_both_have_the_wrong_sign_are_turned_over():
    for north in [90, 75]:
        soil = scanned(land[(90 - north) * PER_DEGREE:150 * PER_DEGREE + 1])
        rows = len(soil) // COLUMNS
        swapped = grid_section(COLUMNS, rows, (-north, 0), (60, 359.75), PER_DEGREE, NORTHWARD)
        sent_north_to(north, message(SOIL_MOISTURE, swapped, soil, soil))


for name, test in list(globals().items()):
    if name.startswith("test_"):
        test()

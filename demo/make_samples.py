"""Writes sample grids of a rough Earth: python3 demo/make_samples.py FOLDER

The scripts in test/ also use this as a GRIB2 writer that shares no code with the program. A map is
a list of arrays, one for each row from 90N to 90S, and each row starts at Greenwich.
"""
import math
import struct
import sys
from array import array
from itertools import compress
from pathlib import Path

# Each outline is a series of longitudes and latitudes.
CONTINENTS = [
    "-165,68 -95,72 -92,57 -80,52 -75,62 -56,52 -81,30 -97,28 -78,8 -105,20 -125,48 -162,58",
    "-78,8 -62,11 -35,-7 -41,-22 -62,-40 -70,-55 -75,-48 -70,-19 -81,-5",
    "-70,78 -25,83 -22,70 -44,60",
    "-17,15 -6,35 32,31 43,11 51,11 39,-6 40,-16 27,-34 18,-34 9,4 -8,4",
    "-9,37 -3,48 22,58 6,60 25,71 60,69 105,77 180,68 180,63 140,57 120,38 121,26 103,2 91,22"
    " 78,8 68,24 50,29 59,21 44,13 34,37 8,44",
    "114,-22 131,-12 143,-12 154,-27 147,-39 131,-32 116,-35",
    "-180,-91 -180,-78 -75,-73 -60,-64 -50,-78 0,-70 130,-66 180,-78 180,-91",
]

WESTWARD, NORTHWARD, BY_COLUMNS, ALTERNATING = 0x80, 0x40, 0x20, 0x10
WEATHER, LAND_SURFACE = 0, 2
TEMPERATURE, LAND_COVER, SOIL_MOISTURE = (WEATHER, 0), (LAND_SURFACE, 0), (LAND_SURFACE, 22)


def land_map(per_degree):
    outlines = [[tuple(map(int, pair.split(","))) for pair in text.split()] for text in CONTINENTS]
    rows = []
    for row in range(180 * per_degree + 1):
        y = 90 - row / per_degree
        flags = array("B", bytes(360 * per_degree))
        for outline in outlines:
            coasts = sorted(
                round((180 + x1 + (x2 - x1) * (y - y1) / (y2 - y1)) * per_degree)
                for (x1, y1), (x2, y2) in zip(outline, outline[1:] + outline[:1])
                if (y1 > y) != (y2 > y)
            )
            for west, east in zip(coasts[::2], coasts[1::2]):
                flags[west:east] = array("B", [1]) * (east - west)
        rows.append(flags[180 * per_degree:] + flags[:180 * per_degree])
    return rows


def joined(lines):
    return array(lines[0].typecode, b"".join(lines))


def scanned(rows, mode=0, start=0, repeats_edge=False):
    """Returns a map's values in a file's order."""
    first = start % 360 * len(rows[0]) // 360
    if mode & WESTWARD:
        lines = [row[first::-1] + row[:first:-1] for row in rows]
    else:
        lines = [row[first:] + row[:first] for row in rows]
    if repeats_edge:
        lines = [line + line[:1] for line in lines]
    if mode & NORTHWARD:
        lines.reverse()
    if mode & BY_COLUMNS:
        whole, width = joined(lines), len(lines[0])
        lines = [whole[column::width] for column in range(width)]
    if mode & ALTERNATING:
        lines[1::2] = [line[::-1] for line in lines[1::2]]
    return joined(lines)


def section(number, body):
    return struct.pack(">IB", 5 + len(body), number) + body


def grid_section(columns, rows, first, last, per_degree, mode=0):
    def angle(degrees):
        return round(abs(degrees) * 1e6) | (degrees < 0) << 31

    spacing = angle(1 / per_degree)
    return section(3, struct.pack(
        ">BIBBHB15s6IB4IB", 0, columns * rows, 0, 0, 0, 6, b"\xff" * 15, columns, rows,
        0, 0xFFFFFFFF, *map(angle, first), 0x30, *map(angle, last), spacing, spacing, mode))


def world_section(per_degree, mode=0, start=0, repeats_edge=False):
    columns = 360 * per_degree + repeats_edge
    pole = -90 if mode & NORTHWARD else 90
    end = start + (columns - 1) / per_degree * (-1 if mode & WESTWARD else 1)
    first, last = (pole, start % 360), (-pole, end % 360)
    return grid_section(columns, 180 * per_degree + 1, first, last, per_degree, mode)


def message(parameter, grid, values, present=None):
    """Packs an array of values at its own width, leaving out those that aren't present."""
    bitmap = b"\xff"
    if present is not None:
        digits = bytes(present).translate(bytes.maketrans(b"\0\1", b"01"))
        digits += b"0" * (-len(digits) % 8)
        bitmap = b"\0" + int(digits, 2).to_bytes(len(digits) // 8, "big")
    codes = array(values.typecode, values if present is None else compress(values, present))
    if sys.byteorder == "little":
        codes.byteswap()

    discipline, number = parameter
    body = b"".join([
        section(1, struct.pack(">HH3BH7B", 0xFFFF, 0, 4, 0, 0, 2027, 1, 1, 0, 0, 0, 2, 0)),
        grid,
        section(4, struct.pack(">HH5BHBBIBBI6s", 0, 0, 0, number, 0, 255, 255, 0, 0, 1, 0,
                               1, 0, 0, b"\xff" * 6)),
        section(5, struct.pack(">IHfHHBB", len(codes), 0, 0, 0, 0, 8 * codes.itemsize, 0)),
        section(6, bitmap),
        section(7, codes.tobytes()),
    ])
    return b"GRIB" + struct.pack(">HBBQ", 0, discipline, 2, len(body) + 20) + body + b"7777"


def write_samples(folder, per_degree=4):
    land = land_map(per_degree)
    kelvins = [
        array("H", [round(245 + 55 * math.sin(math.radians(i / per_degree)))]) * len(row)
        for i, row in enumerate(land)
    ]
    moisture = [array("H", range(100, 100 + len(row) // 4)) * 4 for row in land]
    winding = dict(mode=NORTHWARD | ALTERNATING, start=20)
    closed = dict(mode=BY_COLUMNS, repeats_edge=True)
    soil = scanned(moisture, **winding), scanned(land, **winding)

    folder.mkdir(parents=True, exist_ok=True)
    for name, contents in {
        "mask": message(LAND_COVER, world_section(per_degree), scanned(land)),
        "air": message(TEMPERATURE, world_section(per_degree, **closed), scanned(kelvins, **closed)),
        "soil": message(SOIL_MOISTURE, world_section(per_degree, **winding), *soil),
        "mislabeled": message(SOIL_MOISTURE, world_section(per_degree), *soil),
        "coarse": message(LAND_COVER, world_section(1), scanned(land_map(1))),
    }.items():
        (folder / f"{name}.grib2").write_bytes(contents)


if __name__ == "__main__":
    if len(sys.argv) != 2:
        sys.exit("usage: make_samples.py FOLDER")
    write_samples(Path(sys.argv[1]))

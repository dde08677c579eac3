"""Writes a day's delivery to time the program on: python3 bench/make_delivery.py FOLDER

FOLDER/4 gets 400 fields at a quarter of a degree, and FOLDER/10 gets 100 at a tenth, each beside
its mask. That's about 1.5 GB. No two fields have the same coasts, unless both have the mask's.
"""
import random
import re
import struct
import sys
from array import array
from multiprocessing import Pool
from pathlib import Path

sys.dont_write_bytecode = True
sys.path.insert(0, str(Path(__file__).resolve().parent.parent / "demo"))
from make_samples import (BY_COLUMNS, LAND_COVER, LAND_SURFACE, WEATHER, land_map, message, scanned,
                          section, world_section)

TO_DIGITS, TO_FLAGS = bytes.maketrans(b"\0\1", b"01"), bytes.maketrans(b"01", b"\0\1")
MODES = [0] * 9 + [0x40] * 7 + [0x10, 0x50, 0x20, 0x60]
COASTS = ["same", "wider", "narrower", "ragged", "ragged", "ragged", "crop", "crop"]
GAPS = ["bitmap"] * 7 + ["nans", "filler", "filler"]


def rough_earth(per_degree):
    """Adds bays, capes, lakes and islands to the hand-drawn Earth, since a real mask has them."""
    rng = random.Random(per_degree)
    rows = land_map(per_degree)
    columns = len(rows[0])
    for radius, count in [(3, 600), (1.2, 4000), (0.5, 16000), (0.2, 40000)]:
        for _ in range(count):
            size = radius * per_degree * rng.uniform(0.5, 1.5)
            reach = int(size) + 1
            y, x = rng.randrange(7 * per_degree, len(rows) - reach), rng.randrange(columns)
            flag = rows[y + rng.randint(-reach, reach - 1)][x - rng.randint(0, 4 * reach)]
            flag ^= rng.random() < 0.02
            for dy in range(-int(size), reach):
                half = int((size * size - dy * dy) ** 0.5)
                for dx in range(-half, half + 1):
                    rows[y + dy][(x + dx - 2 * reach) % columns] = flag
    return rows


def footprint(land, coasts, rng):
    """Returns the points at which a land field has values."""
    columns = len(land[0])
    everywhere = (1 << columns) - 1
    rows = [int(bytes(row).translate(TO_DIGITS), 2) for row in land]

    def widened(rows):
        bands = [rows[max(i - 1, 0)] | row | rows[min(i + 1, len(rows) - 1)]
                 for i, row in enumerate(rows)]
        return [(b | b << 1 | b >> 1 | b << columns - 1 | b >> columns - 1) & everywhere
                for b in bands]

    def some(points):
        return points & rng.getrandbits(columns) & rng.getrandbits(columns)

    wide = widened(rows)
    narrow = [everywhere ^ row for row in widened([everywhere ^ row for row in rows])]
    if coasts == "wider":
        rows = [row | some(near) for row, near in zip(rows, wide)]
    elif coasts == "narrower":
        rows = [row ^ some(row ^ inland) for row, inland in zip(rows, narrow)]
    elif coasts == "ragged":
        rows = [row ^ some(near ^ inland) for row, near, inland in zip(rows, wide, narrow)]
    elif coasts == "crop":
        farms, scale = [0] * len(rows), columns // 360
        for north, west, south, east in rng.sample(
                [(55, 235, 28, 290), (58, 0, 36, 60), (55, 60, 8, 135), (-5, 294, -40, 326),
                 (15, 0, -34, 45), (-20, 114, -39, 154)], rng.randint(2, 6)):
            span = ((1 << (east - west) * scale) - 1) << (360 - east) * scale
            for row in range((90 - north) * scale, (90 - south) * scale):
                farms[row] |= span
        rows = [farm & (row | some(near)) for farm, row, near in zip(farms, rows, wide)]
    return [array("B", f"{row:0{columns}b}".encode().translate(TO_FLAGS)) for row in rows]


def packed(digits):
    digits += b"0" * (-len(digits) % 8)
    return int(digits or b"0", 2).to_bytes(len(digits) // 8, "big")


def field(land, order, described, rng):
    per_degree = len(land[0]) // 360
    gaps = rng.choice(GAPS) if rng.random() < 0.5 else None
    is_float = gaps == "nans" or rng.random() < 0.04
    width = 32 if is_float else rng.randint(12, 24)
    size = len(land) if order["mode"] & BY_COLUMNS else len(land[0]) + order["repeats_edge"]
    points = len(land) * (len(land[0]) + order["repeats_edge"])
    flags = bytes(scanned(footprint(land, rng.choice(COASTS), rng), **order)) if gaps else None

    # Each line is a stretch of this noise. A line's ends are equal, and so are the first and last
    # lines, so that a repeated edge matches.
    noise = b"".join(f"{rng.getrandbits(width - 2):0{width}b}".encode()
                     for _ in range(2 * size))
    gap = {"nans": f"{0x7FC00000:032b}".encode(), "filler": b"1" * width}.get(gaps, b"")
    lines = []
    for at in range(0, points, size):
        start = width * (rng.randrange(size) if 0 < at < points - size else 0)
        line = noise[start:start + width * (size - 1)] + noise[start:start + width]
        if gaps:
            line = b"".join(
                line[width * run.start():width * run.end()] if run[1] else gap * len(run[0])
                for run in re.finditer(b"(\1+)|\0+", flags[at:at + size]))
        lines.append(line)

    digits = b"".join(lines)
    packing = struct.pack(">HB", 4, 1) if is_float else struct.pack(">HfHHBB", 0, 0, 0, 0, width, 0)
    body = b"".join([
        section(1, bytes(16)),
        world_section(per_degree, **described),
        section(4, bytes(29)),
        section(5, struct.pack(">I", len(digits) // width) + packing),
        section(6, b"\0" + packed(flags.translate(TO_DIGITS)) if gaps == "bitmap" else b"\xff"),
        section(7, packed(digits)),
    ])
    discipline = LAND_SURFACE if gaps else WEATHER
    return b"GRIB" + struct.pack(">HBBQ", 0, discipline, 2, len(body) + 20) + body + b"7777"


def write_file(path, land, number, fields):
    rng = random.Random(f"{len(land)} {number}")
    with path.open("wb") as file:
        for _ in range(fields):
            order = dict(mode=rng.choice(MODES), start=rng.choice([0, 0, 180, 180, 20, -30]),
                         repeats_edge=rng.random() < 0.1)
            described = dict(order, start=order["start"] + 180) if number % 20 == 3 else order
            file.write(field(land, order, described, rng))


def write_delivery(folder, per_degree, fields):
    rng = random.Random(fields)
    land = rough_earth(per_degree)
    (folder / "in").mkdir(parents=True, exist_ok=True)
    (folder / "mask").write_bytes(message(LAND_COVER, world_section(per_degree), scanned(land)))
    jobs = []
    while fields > 0:
        count = min(fields, rng.choice([1, 1, 2, 4, 6, 10, 16, 24, 40]))
        jobs.append((folder / "in" / f"{len(jobs):02}.grib2", land, len(jobs), count))
        fields -= count
    with Pool() as pool:
        pool.starmap(write_file, jobs, chunksize=1)


if __name__ == "__main__":
    if len(sys.argv) != 2:
        sys.exit("usage: make_delivery.py FOLDER")
    write_delivery(Path(sys.argv[1]) / "4", 4, 400)
    write_delivery(Path(sys.argv[1]) / "10", 10, 100)

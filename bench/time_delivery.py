"""Times programs on a delivery: python3 bench/time_delivery.py FOLDER PROGRAM...

FOLDER is from make_delivery.py. Each program gets five turns at each of four runs, and has to print
and write the same as the first. The table has the medians of wall time, CPU time and peak memory.
"""
import os
import shutil
import subprocess
import sys
import time
import zlib
from pathlib import Path
from statistics import median

TURNS = int(os.environ.get("TURNS", 5))


def checksum(path):
    total = 0
    with path.open("rb") as file:
        while piece := file.read(1 << 16):
            total = zlib.crc32(piece, total)
    return total


def run(program, folder, options):
    """Returns what the program printed and wrote, and what that cost."""
    out = Path(os.environ.get("OUT", folder / "out"))
    inputs = sorted((folder / "in").iterdir())
    os.sync()
    start = time.perf_counter()
    child = subprocess.Popen([program, "-m", folder / "mask", "-o", out, *options, *inputs],
                             stdout=subprocess.PIPE)
    report = child.stdout.read()
    _, status, usage = os.wait4(child.pid, 0)
    seconds = time.perf_counter() - start
    written = {path.name: checksum(path) for path in out.iterdir()}
    shutil.rmtree(out)
    cost = seconds, usage.ru_utime + usage.ru_stime, usage.ru_maxrss / 1024
    return (status, report, written), cost


delivery, *programs = sys.argv[1:]
for per_degree in ["4", "10"]:
    for name, options in [("whole", []), ("cutout", ["-r", "70,110,-50,-120"])]:
        turns = [[run(program, Path(delivery) / per_degree, options) for program in programs]
                 for _ in range(TURNS)]
        for program, runs in zip(programs, zip(*turns)):
            assert all(answer == turns[0][0][0] for answer, _ in runs), f"{program} differs"
            wall, cpu, memory = map(median, zip(*(cost for _, cost in runs)))
            print(f"1/{per_degree:2} {name:6} {wall:6.3f} s {cpu:6.3f} s CPU {memory:4.0f} MB",
                  program, flush=True)

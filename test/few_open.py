#!/usr/bin/env python3
"""Checks that a limit on open files changes nothing that the built program prints or writes."""
import resource
import shutil
import subprocess
from os import environ
from pathlib import Path

SAMPLES = Path(__file__).resolve().parent / "compressed"

# Most are written, and have a job for each of several cores. The others are held back or refused.
kinds = ["mixed", "groups", "mixed", "first-order", "mixed", "cut-short"]
names = [f"{kinds[i % len(kinds)]}{i}" for i in range(40)]
for i, name in enumerate(names):
    Path(name).write_bytes(8 * (SAMPLES / f"{kinds[i % len(kinds)]}.grib2").read_bytes())


def run(cores, limit=None):
    """Each output replaces an earlier one, which takes a descriptor more than a new one."""
    shutil.rmtree("out", ignore_errors=True)
    Path("out").mkdir()
    for name in names:
        Path("out", name).write_text("an earlier output")

    # A caller may leave some of its own open.
    with open(names[0]) as first, open(names[1]) as second:
        result = subprocess.run(
            [environ["PROGRAM"], "-m", SAMPLES / "mask.grib2", "-o", "out", *names],
            capture_output=True, text=True, env={**environ, "STET_CORES": str(cores)},
            pass_fds=[first.fileno(), second.fileno()],
            preexec_fn=limit and (lambda: resource.setrlimit(resource.RLIMIT_NOFILE, (limit, limit))))
    outputs = {path.name: path.read_bytes() for path in Path("out").iterdir()}
    return result.returncode, result.stdout, result.stderr, outputs


usual = run(cores=4)
assert usual[1].count(": written: ") == 27, usual[:3]
for limit in [*range(16, 32), *range(32, 256, 16)]:
    for cores in [1, 4, 16]:
        limited = run(cores, limit)
        assert limited == usual, (limit, cores, limited[2])

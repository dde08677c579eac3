#!/usr/bin/env python3
"""Checks that a limit on open files changes nothing that the built program prints or writes."""
import resource
import shutil
import subprocess
from os import environ
from pathlib import Path

TESTS = Path(__file__).resolve().parent
SAMPLES = TESTS / "compressed"

# Most are written, and have a job for each of several cores. The others are held back or refused.
kinds = ["mixed", "groups", "mixed", "first-order", "mixed", "cut-short"]
names = [f"{kinds[i % len(kinds)]}{i}" for i in range(40)]
for i, name in enumerate(names):
    Path(name).write_bytes(8 * (SAMPLES / f"{kinds[i % len(kinds)]}.grib2").read_bytes())


def limit_files(limit):
    return lambda: resource.setrlimit(resource.RLIMIT_NOFILE, (limit, limit))


def run(cores, limit=None):
    """Each output replaces an earlier one, which takes a descriptor more than a new one."""
    shutil.rmtree("out", ignore_errors=True)
    Path("out").mkdir()
    for name in names:
        Path("out", name).write_text("an earlier output")

    # A caller may leave some of its own open.
    with open(names[0]) as first, open(names[1]) as second:
        result = subprocess.run(
            [environ["PROGRAM"], "-m", SAMPLES / "mask.grib2", "-o", "out", *names],
            capture_output=True, text=True, env={**environ, "STET_CORES": str(cores)},
            pass_fds=[first.fileno(), second.fileno()],
            preexec_fn=limit and limit_files(limit))
    outputs = {path.name: path.read_bytes() for path in Path("out").iterdir()}
    return result.returncode, result.stdout, result.stderr, outputs


usual = run(cores=4)
assert usual[1].count(": written: ") == 27, usual[:3]
for limit in [*range(16, 32), *range(32, 256, 16)]:
    for cores in [1, 4, 16]:
        limited = run(cores, limit)
        assert limited == usual, (limit, cores, limited[2])

# Every file is written, even if there are far more than may be open.
Path("many").mkdir()
days = [shutil.copy(TESTS / "only/day.grib2", f"many/{i}") for i in range(100)]
for limit in [64, 16]:
    command = [environ["PROGRAM"], "-m", TESTS / "only/mask.grib2", "-o", f"under{limit}", *days]
    report = subprocess.check_output(command, text=True, preexec_fn=limit_files(limit))
    assert report.count(": written: ") == 100, (limit, report)

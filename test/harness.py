"""Runs the built program for the scripts here. Importing this also lets them import from demo/."""
import subprocess
import sys
from collections import namedtuple
from os import environ
from pathlib import Path

sys.path.insert(0, str(Path(__file__).resolve().parent.parent / "demo"))

WRITTEN, HELD_BACK = 0, 1
COMMAND = [environ["PROGRAM"], "-m", "mask", "-o", "out"]

Result = namedtuple("Result", "report output")


def run(*arguments, exit_code=WRITTEN):
    """Checks the exit code, and returns the report. The mask has to be in the file `mask`."""
    result = subprocess.run([*COMMAND, *arguments], capture_output=True, text=True)
    assert result.returncode == exit_code, result
    return result.stdout


def align(messages, *options, exit_code=WRITTEN):
    """Aligns a file named `grid`, and checks that it has an output just if it's written."""
    output = Path("out/grid")
    output.unlink(missing_ok=True)
    with open("grid", "wb") as file:
        file.writelines(messages)
    report = run(*options, "grid", exit_code=exit_code)
    assert output.exists() == (exit_code == WRITTEN), report
    return Result(report, output.read_bytes() if output.exists() else None)

"""Runs the built program, $PROGRAM."""
import json
import os
import re
import resource
import subprocess
import tempfile
from dataclasses import dataclass
from decimal import Decimal
from pathlib import Path
from typing import Optional

from . import printed


@dataclass
class Run:
    conference: dict
    booked: Optional[list]  # The entries that it read.
    saved: Optional[list]   # The entries that it wrote.
    stdout: str
    stderr: str
    exit_code: int
    cpu_seconds: float

    def empty_booths(self):
        return self.stdout.count("EMPTY")

    def gaps(self):
        """Returns the number of empty booths, and of uncovered pairs."""
        return self.empty_booths(), self.stdout.count("UNCOVERED")

    def released_seats(self):
        return self.stdout.count("\nreleased")

    def relayed_pairs(self):
        return int(re.search(r"(\d+) by relay", self.stdout)[1])

    def total_fees(self):
        return Decimal(re.search(r"\nTotal +(\S+)", self.stdout)[1])


def cpu_seconds_so_far():
    return resource.getrusage(resource.RUSAGE_CHILDREN).ru_utime


def run(conference, *options, booked=None, save=False):
    """`booked` has the entries to plan again from. If it saves too, that's to the same file."""
    with tempfile.TemporaryDirectory() as folder:
        file = Path(folder, "booked.json")
        command = [os.environ["PROGRAM"], *options]
        if booked is not None:
            file.write_text(json.dumps({"bookings": booked}))
            command += ["--booked", file]
        if save:
            command += ["--save", file]
        before = cpu_seconds_so_far()
        result = subprocess.run([*command, "-"], input=json.dumps(conference), encoding="utf-8",
                                capture_output=True)
        seconds = cpu_seconds_so_far() - before
        saved = json.loads(file.read_bytes())["bookings"] if save else None
    return Run(conference, booked, saved, result.stdout, result.stderr, result.returncode, seconds)


def plan(conference, *options, booked=None, save=False):
    """Runs it, and checks all that it prints and saves. A failure prints the input."""
    result = run(conference, *options, booked=booked, save=save)
    try:
        printed.check(result)
    except Exception:
        print(*options, json.dumps(conference), json.dumps(booked), "\n" + result.stdout)
        raise
    return result

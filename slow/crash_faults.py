#!/usr/bin/env python3
"""Gives each test of a crash during a save every one of its single faults.

`stet test --thorough` only tries some of them, and fewer as a save gets longer. Run this after any
change to saving. It takes about a minute, and needs `stet` on the PATH.
"""
import json
import subprocess
import sys
from pathlib import Path

PROJECT = Path(__file__).resolve().parent.parent
TITLES = [
    "a crash or a power cut leaves the old trek or the new one",
    "after a crash while days are renumbered, opening the folder puts every card right",
    "nor does it say so at any moment of a save that's killed and tried again",
]

# How far a search gets depends on the machine, so one that falls short is given longer.
SECONDS = [20, 60, 180, 540]
OUT_OF_TIME = 3


def has_every_fault(title, seconds):
    command = ["stet", "test", "src/storage.tests", "--only", title, "--for", f"{seconds}s", "--json"]
    run = subprocess.run(command, cwd=PROJECT, capture_output=True, text=True)
    if run.returncode == OUT_OF_TIME:
        return False
    if run.returncode != 0:
        sys.exit(run.stdout + run.stderr)

    counts = json.loads(run.stdout)["counts"]
    assert counts["tests"] == 1 and counts["faults"] > 0, f"no simulation is titled {title!r}"
    print(f"{counts['faults_tried']} of {counts['faults']} faults in {seconds} s: {title}")
    return counts["faults_tried"] == counts["faults"]


for title in TITLES:
    if not any(has_every_fault(title, seconds) for seconds in SECONDS):
        sys.exit(f"some faults were never tried: {title}")

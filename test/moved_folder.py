#!/usr/bin/env python3
"""Gives an open trek's name to another on a real disk, and then gives it back."""
import os
import time
from pathlib import Path

from terminal import PATIENCE_SECONDS, Program


def files_in(folder):
    return {path.relative_to(folder): path.read_bytes() for path in Path(folder).rglob("*.*")}


def wait_for(path, text):
    deadline = time.monotonic() + PATIENCE_SECONDS
    while not (Path(path).exists() and text in Path(path).read_text()):
        assert time.monotonic() < deadline, f"{path} never had {text!r}"
        time.sleep(0.05)


first = Program("trek", "--sample")
first.press("", "Salkantay")
wait_for("trek/cards/food.txt", "Soup")
os.rename("trek", "trek-old")

second = Program("trek")
second.press("", "New trek")
second.press("T\t\x15Ausangate\r", "Ausangate")
second.quit()
theirs = files_in("trek")

first.press("T\x15Retitled\r", "NOT SAVED")
assert files_in("trek") == theirs

os.rename("trek", "trek-new")
os.rename("trek-old", "trek")
wait_for("trek/trek.json", "Retitled")
first.quit()
assert files_in("trek-new") == theirs

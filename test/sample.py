#!/usr/bin/env python3
"""Types into the built program, and checks the card that it saves."""
from pathlib import Path

from terminal import Program

program = Program("trip", "--sample")
program.press("", "Salkantay")
program.quit()

card = Path("trip/cards/day-01.txt").read_text()
assert "DRAFT" in card and "Lunch stove won't be" in card, card

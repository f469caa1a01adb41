#!/usr/bin/env python3
"""Follows the README's tour of the sample in the built program, and checks the cards."""
import textwrap
from pathlib import Path

from terminal import Program

program = Program("salkantay", "--sample")
program.press("", "Salkantay")
program.press("p", "Problem 1 of 2")
program.press("ll", "No problems today.")
program.press("A4", "loading card for day 1")
program.quit()

first = Path("salkantay/cards/day-01.txt").read_text()
assert "APPROVED" in first and "Warnings" not in first, first
readme = (Path(__file__).resolve().parent.parent / "README.md").read_text()
assert textwrap.indent("".join(first.splitlines(keepends=True)[:7]), "    ") in readme, first
assert "DRAFT" in Path("salkantay/cards/day-02.txt").read_text()

program = Program("salkantay")
program.press("", "APPROVED")
program.quit()

# Closing the window doesn't lose a change that's still waiting to be saved.
program = Program("salkantay")
program.press("", "APPROVED")
program.press("A", "DRAFT")
program.hang_up()
assert "DRAFT" in Path("salkantay/cards/day-01.txt").read_text()

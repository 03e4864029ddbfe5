#!/usr/bin/env python3
"""Needs that rule out nearly every finish of 100 parts mustn't freeze the screen.

    stet build && PROGRAM=$PWD/tmp/main slow/hard_needs.py
"""
import os
import sys
import tempfile

sys.path.append(os.path.join(sys.path[0], "../test"))
from terminal import needs, parts, pick, plain_seconds, teeth_on

folder = tempfile.TemporaryDirectory()
os.chdir(folder.name)

# A slow machine gets longer.
limit = max(10, 6 * plain_seconds(range(10, 110)))


def top_sheet(inventory, keys):
    """Opens two stages of the top row, and prints it, unless nothing fits."""
    return pick(inventory, [("slower", f"{keys}\r\rpq")], limit)


keyed = parts("20DP", 2) + parts("20DP", 2, range(10, 16), "8 mm keyed")
sheet = top_sheet(keyed, "60\r" + needs(output=2, tight=1))
assert "(12.577:1)" in sheet and teeth_on(sheet) == [10, 108, 13, 109, 108, 15], sheet

small = parts("32DP", 2, range(12, 31)) + parts("32DP", 2, range(12, 31), "6 mm d")
sheet = top_sheet(parts("20DP", 2) + small, "60\r" + needs(output=2, tight=1))
assert "(5.893:1)" in sheet and teeth_on(sheet) == [12, 30, 10, 22, 28, 30], sheet

# The needs stay for the next target.
assert top_sheet(parts("20DP", 2) + small, "12\r" + needs(output=2, tight=1) + "t60\r") == sheet

sheet = top_sheet(parts("M0.3", 2), "60\r" + needs(tight=1))
assert sheet.startswith("Ratio      60:1, exactly the target\n") and "Tight" not in sheet, sheet

# The only stages that leave room for the large gear need that same gear.
sheet = top_sheet(parts("M0.3", 1) + parts("M0.3", 1, [1000]), "20000\r" + needs(tight=1))
assert teeth_on(sheet)[-1] == 1000 and "Tight" not in sheet, sheet

# Turns opposite, where the only gear has nothing to mesh with.
for count, keys in [
    (1, "5880:97\r" + needs(motor=1, output=1, turns=2)),
    (1, "60\r" + needs(turns=2)),
    (2, "60\r" + needs(turns=2, gearboxes=1)),
]:
    assert top_sheet(parts("#25", count) + parts("20DP", count, [12]), keys) == ""

#!/usr/bin/env python3
"""Picks from 100 gears that all mesh and share a hole, with the sheet redirected to a file."""
from fractions import Fraction

from terminal import needs, parts, pick, teeth_on

# These are primes, so very few arrangements hit the target. Open two stages, and print.
target = Fraction(97 * 101 * 103, 19 * 29 * 31)
sheet = pick(parts("20DP", 1), [("slower", f"{target}\r\r\rp")])
assert sheet.startswith("Ratio      1009091:17081 (59.077:1), exactly the target\n"), sheet

teeth = teeth_on(sheet)
assert sorted(teeth[0::2]) == [19, 29, 31] and sorted(teeth[1::2]) == [97, 101, 103], sheet

# Turns same, and Tight parts none.
two_each = parts("20DP", 2)
sheet = pick(two_each, [("slower", "60\r" + needs(turns=1, tight=1)), ("9,990 first", "p")])
assert sheet.startswith("Ratio      60:1, exactly the target\n"), sheet
assert teeth_on(sheet) == [10, 75, 10, 80] and "Tight" not in sheet, sheet

# Both holes, Turns opposite and Tight parts none, which takes a search of all three stages.
sheet = pick(two_each, [("slower", "60\r" + needs(motor=1, output=1, turns=2, tight=1) + "p")])
assert sheet.startswith("Ratio      60:1, exactly the target\n"), sheet
assert len(teeth_on(sheet)) == 6 and "Tight" not in sheet, sheet

# Seven of each gear leave one for each of four gearboxes.
sheet = pick(parts("20DP", 7), [("slower", "1000\r" + needs(gearboxes=3) + "p")])
built, fetched = sheet.split("\n\nParts for 4 gearboxes\n")
teeth = teeth_on(built.partition("Tight")[0])
assert len(set(teeth)) == 6, sheet
assert fetched == "".join(f"4 x {count}T 20DP gear (1/2 hex)\n" for count in teeth), sheet

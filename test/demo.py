#!/usr/bin/env python3
"""Runs the built program on the demo fleet, at one reading a second, and audits the printed report
against the input files and the faults that were planted."""
import csv
import os
import re
import subprocess
import sys
from pathlib import Path

make_fleet = Path(__file__).resolve().parent.parent / "demo" / "make_fleet.py"
subprocess.run([sys.executable, make_fleet, "fleet", "--interval", "1"], check=True)
report = subprocess.run([os.environ["PROGRAM"], "fleet"], check=True, capture_output=True, text=True)

sections = {}
for section in report.stdout.split("\n\n"):
    title, *lines = section.splitlines()
    sections[title] = [re.split(r" {2,}", line.strip()) for line in lines[1:]]


def rows_of(name):
    with open(f"fleet/{name}.csv") as file:
        return list(csv.DictReader(file))


def milliliters(liters):
    whole, fraction = liters.split(".")
    return int(whole + fraction.ljust(3, "0"))


receipts = rows_of("receipts")
listed_receipts = [row[1] for row in sections["Unmatched purchases"]]
loss_trips = []
*truck_totals, fleet_total = sections["Totals"]
assert len(truck_totals) == 4
for column in range(1, 8):
    assert milliliters(fleet_total[column]) == sum(milliliters(row[column]) for row in truck_totals)

for truck, unmatched, *totals, _verdict in truck_totals:
    opening, bought, unreceipted, burned, unexplained, closing, _ = map(milliliters, totals)
    assert burned == sum(int(row["used_ml"]) for row in rows_of(f"engine/{truck}"))
    assert bought + milliliters(unmatched) == sum(
        milliliters(row["liters"]) for row in receipts if row["truck"] == truck)
    listed_receipts += [row[3] for row in sections[f"Fill-ups of {truck}"]]

    level, sums = opening, [0, 0, 0, 0]
    for number, _from, _to, *amounts, verdict in sections[f"Trips of {truck}"]:
        start, paid, free, used, missing, end, uncertainty = map(milliliters, amounts)
        assert start == level and start + paid + free - used - missing == end, (truck, number)
        assert verdict == ("LOSS" if missing > uncertainty else "ok"), (truck, number)
        if verdict == "LOSS":
            loss_trips.append([truck, number])
        level, sums = end, [a + b for a, b in zip(sums, [paid, free, used, missing])]
    assert level == closing and sums == [bought, unreceipted, burned, unexplained], truck

assert sorted(listed_receipts) == sorted(row["receipt"] for row in receipts)

losses = sections["Unexplained losses"]
planted = [("PO7731K", 80, "parked")] * 2 + [("KR2218E", 60, "at a fill-up")] * 2
assert [row[:2] for row in losses] == loss_trips and len(losses) == len(planted), losses
for (truck, _, missing, uncertainty, _, _, place), expected in zip(losses, planted):
    assert (truck, place) == (expected[0], expected[2])
    assert abs(float(missing) - expected[1]) <= float(uncertainty) < 15

[fake] = sections["Unmatched purchases"]
assert (fake[0], fake[3]) == ("KR2218E", "75.000")
[(truck, direction, by_receipts, _, _)] = sections["Sensors that seem to read high or low"]
assert (truck, direction) == ("DW9054C", "low") and -7 < float(by_receipts.rstrip("%")) < -5
assert "Fill-ups with no receipt: none" in sections and "Other trips to check: none" in sections

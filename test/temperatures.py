#!/usr/bin/env python3
"""Runs the built program on a month of twin tanks' temperatures, at one row a second. The truck is
parked, its fuel goes between 5 and 35 degrees every day, and 20 liters are stolen once."""
import math
import os
import subprocess
from pathlib import Path

START, DAY, DAYS = 1_799_020_800, 86_400, 30
THEFT = 20 * DAY + 3600


def degrees(second):
    """The right tank is beside the exhaust."""
    left = 20 + 15 * math.cos(2 * math.pi * second / DAY)
    return left, left + 7


def level_row(second):
    liters = (500 if second < THEFT else 480), 400
    heights = (each / (1 - 0.00085 * (warmth - 15)) for each, warmth in zip(liters, degrees(second)))
    return "{},0,{:.1f},{:.1f}\n".format(START + second, *heights)


def write(name, header, rows=()):
    path = Path("fleet") / name
    path.parent.mkdir(parents=True, exist_ok=True)
    with open(path, "w") as file:
        file.write(header + "\n")
        file.writelines(rows)


def section(title):
    """The words of each of its rows."""
    report = subprocess.run([os.environ["PROGRAM"], "fleet"], check=True, capture_output=True, text=True)
    [found] = [each for each in report.stdout.split("\n\n") if each.startswith(title)]
    return [line.split() for line in found.splitlines()[2:]]


write("shapes.csv", "shape,height_mm,liters\nbox,0,0\nbox,600,600")
write("tanks.csv", "truck,tank,shape,accuracy_mm\nWA1,left,box,3\nWA1,right,box,3")
write("receipts.csv", "receipt,truck,time,liters")
write("engine/WA1.csv", "time,used_ml")
write("levels/WA1.csv", "time,speed_kmh,left,right", map(level_row, range(0, DAYS * DAY, 10)))
[uncorrected] = section("Unexplained losses")
assert float(uncorrected[2]) > 40, uncorrected

cells = ["{:.1f},{:.1f}".format(*degrees(second)) for second in range(DAY)]
write("temperatures/WA1.csv", "time,left,right",
      (f"{START + second},{cells[second % DAY]}\n" for second in range(DAYS * DAY)))
[loss] = section("Unexplained losses")
assert abs(float(loss[2]) - 20) < 0.5 and loss[4] == loss[6] == "2027-01-24", loss
assert section("Other trips to check") == []
[corrected] = section("Corrected to 15 degrees")
assert corrected[:3] == ["WA1", "5.0", "42.0"], corrected

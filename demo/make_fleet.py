"""Writes a made-up fleet of four trucks, with known faults for the reconciler to find.

WGM4021  is honest, and has twin tanks.
PO7731K  loses 80 liters on every fourth night.
DW9054C  has a sensor that reads 6% low.
KR2218E  has a driver who puts 60 liters of every third purchase into cans, and who once
         hands in a receipt for fuel that never went near the truck.
"""
import argparse
import math
import random
from datetime import datetime, timezone
from pathlib import Path

START = int(datetime(2027, 1, 4, tzinfo=timezone.utc).timestamp())
HOUR = 3600
TANK_MM = 640
# Each station, and how many hours its till is ahead of UTC.
STATIONS = [("Zgorzelec PL", 1), ("Kassel DE", 1), ("Kaunas LT", 2), ("Dover GB", 0)]


def liters_at(mm):
    """A 600 liter tank with rounded corners, so it's widest halfway up."""
    angle = 2 * math.pi * mm / TANK_MM
    return 600 * (mm / TANK_MM - 0.04 * math.sin(angle))


# The height for each whole number of liters.
HEIGHTS = [min(range(2 * TANK_MM + 1), key=lambda n: abs(liters_at(n / 2) - liters)) / 2
           for liters in range(602)]


def height_of(liters):
    whole = int(liters)
    return HEIGHTS[whole] + (liters - whole) * (HEIGHTS[whole + 1] - HEIGHTS[whole])


class Truck:
    def __init__(self, name, tanks, folder, interval, gain=1.0):
        self.name, self.tanks, self.interval, self.gain = name, tanks, interval, gain
        self.rng = random.Random(name)
        self.now, self.slosh, self.tilt = START, 0.0, 0.0
        self.fuel = 420.0 * len(tanks)
        self.receipts = []
        self.levels = open(folder / "levels" / f"{name}.csv", "w")
        self.engine = open(folder / "engine" / f"{name}.csv", "w")
        self.levels.write(f"time,speed_kmh,{','.join(tanks)}\n")
        self.engine.write("time,used_ml\n")

    def run(self, seconds, speed=0, liters_added=0):
        rows = max(1, int(seconds) // self.interval)
        for _ in range(rows):
            self.now += self.interval
            self.fuel += liters_added / rows
            self.slosh = 35 if speed else self.slosh * math.exp(-self.interval / 15)
            if speed:
                used = round(self.interval * self.rng.uniform(4, 10))
                self.fuel -= used / 1000
                self.engine.write(f"{self.now},{used}\n")
            height = height_of(self.gain * self.fuel / len(self.tanks)) + self.tilt
            readings = (height + self.rng.gauss(0, self.slosh + 0.6) for _ in self.tanks)
            cells = ",".join(f"{min(max(mm, 0), TANK_MM):.1f}" for mm in readings)
            self.levels.write(f"{self.now},{speed},{cells}\n")

    def drive(self, hours):
        self.run(hours * HOUR, speed=self.rng.randint(70, 85))
        self.tilt = self.rng.uniform(-2, 2)

    def pay(self, liters):
        place, zone = self.rng.choice(STATIONS)
        printed = self.now + zone * HOUR + self.rng.randint(-300, 300)
        time = datetime.fromtimestamp(printed, timezone.utc).strftime("%Y-%m-%d %H:%M")
        number = f"{self.name[:2]}-{len(self.receipts) + 1}"
        self.receipts.append(f"{number},{self.name},{time},{liters:.2f},{place}\n")

    def refuel_if_low(self):
        if self.fuel > 230 * len(self.tanks):
            return
        liters = self.rng.uniform(520, 570) * len(self.tanks) - self.fuel
        self.run(300)
        self.run(liters / 2, liters_added=liters)
        in_cans = 60 if self.name == "KR2218E" and len(self.receipts) % 3 == 1 else 0
        self.pay(liters + in_cans)
        self.run(360)

    def work_day(self, day):
        self.run(5 * HOUR)
        for _ in range(2):
            self.drive(self.rng.uniform(3.5, 4.5))
            self.refuel_if_low()
            self.run(0.75 * HOUR)
        if self.name == "KR2218E" and day == 4:
            self.run(5 * HOUR)
            self.pay(75)
        if self.name == "PO7731K" and day % 4 == 2:
            self.run(6 * HOUR)
            self.run(600, liters_added=-80)
        self.run(START + (day + 1) * 24 * HOUR - self.now)


def write_tables(folder, tanks_by_truck, receipts):
    tables = {
        "shapes.csv": ["shape,height_mm,liters\n"]
        + [f"D600,{mm},{liters_at(mm):.3f}\n" for mm in range(0, TANK_MM + 1, 20)],
        "tanks.csv": ["truck,tank,shape,accuracy_mm\n"]
        + [f"{truck},{tank},D600,3\n" for truck, tanks in tanks_by_truck.items() for tank in tanks],
        "receipts.csv": ["receipt,truck,time,liters,place\n"] + receipts,
    }
    for name, rows in tables.items():
        (folder / name).write_text("".join(rows))


def main():
    parser = argparse.ArgumentParser(description=__doc__,
                                     formatter_class=argparse.RawDescriptionHelpFormatter)
    parser.add_argument("folder", type=Path)
    parser.add_argument("--days", type=int, default=8)
    parser.add_argument("--interval", type=int, default=5, help="seconds between readings")
    args = parser.parse_args()
    for name in ["levels", "engine"]:
        (args.folder / name).mkdir(parents=True, exist_ok=True)

    trucks = [
        Truck("WGM4021", ["left", "right"], args.folder, args.interval),
        Truck("PO7731K", ["main"], args.folder, args.interval),
        Truck("DW9054C", ["main"], args.folder, args.interval, gain=0.94),
        Truck("KR2218E", ["main"], args.folder, args.interval),
    ]
    for truck in trucks:
        with truck.levels, truck.engine:
            for day in range(args.days):
                truck.work_day(day)

    write_tables(args.folder, {truck.name: truck.tanks for truck in trucks},
                 [row for truck in trucks for row in truck.receipts])


if __name__ == "__main__":
    main()

#!/usr/bin/env python3
"""Times $PROGRAM on a month of 120 trucks at one reading a second, and checks what each burned.

It writes 9 GB to fleet/ in the current folder, unless that's there from an earlier run. Twelve
trucks are simulated, and the rest are copies of them."""
import os
import shutil
import subprocess
import sys
import time
from multiprocessing import Pool
from pathlib import Path

sys.path.insert(0, str(Path(__file__).resolve().parent.parent / "demo"))
import make_fleet

FOLDER = Path("fleet")
TRUCKS, SIMULATED, DAYS = 120, 12, 30
LOGS = ["levels", "engine"]


def tanks_of(number):
    return ["left", "right"] if number % 4 == 0 else ["main"]


def rewrite_in_rfc_3339(path):
    header, *rows = path.read_text().splitlines(keepends=True)
    with open(path, "w") as file:
        file.write(header)
        for row in rows:
            seconds, rest = row.split(",", 1)
            file.write(time.strftime("%Y-%m-%dT%H:%M:%SZ,", time.gmtime(int(seconds))) + rest)


def simulate(number):
    """Writes the logs of a truck and its copies, and returns their receipts."""
    truck = make_fleet.Truck(f"T{number}", tanks_of(number), FOLDER, interval=1)
    with truck.levels, truck.engine:
        for day in range(DAYS):
            truck.work_day(day)

    names = [f"T{each}" for each in range(number, TRUCKS, SIMULATED)]
    for log in LOGS:
        original = FOLDER / log / f"{truck.name}.csv"
        if number % 3 == 2:
            rewrite_in_rfc_3339(original)
        for name in names[1:]:
            shutil.copyfile(original, FOLDER / log / f"{name}.csv")
    return [f"{name}-{i},{name},{row.split(',', 2)[2]}"
            for name in names for i, row in enumerate(truck.receipts)]


def write_fleet():
    for log in LOGS:
        (FOLDER / log).mkdir(parents=True)
    with Pool() as pool:
        receipts = sum(pool.map(simulate, range(SIMULATED)), [])
    make_fleet.write_tables(FOLDER, {f"T{n}": tanks_of(n) for n in range(TRUCKS)}, receipts)


def burned_by(number):
    with open(FOLDER / "engine" / f"T{number}.csv") as file:
        next(file)
        return sum(int(row.split(",")[1]) for row in file)


def main():
    if not FOLDER.exists():
        write_fleet()
    start = time.monotonic()
    report = subprocess.run([os.environ["PROGRAM"], FOLDER], check=True, stdout=subprocess.PIPE)
    print(f"{time.monotonic() - start:.2f} s")

    burned = [burned_by(number) for number in range(SIMULATED)]
    totals = report.stdout.decode().split("\nTotals\n")[1].splitlines()[1:-1]
    assert len(totals) == TRUCKS
    for number, row in enumerate(map(str.split, totals)):
        assert int(row[5].replace(".", "")) == burned[number % SIMULATED] and row[-1] == "ok", row


if __name__ == "__main__":
    main()

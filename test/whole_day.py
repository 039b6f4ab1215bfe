#!/usr/bin/env python3
"""Opens a whole day's CSV file, about 70 MB, in the built page, and reads back what it finds."""
import math
import os
import random
import sys
import time

sys.dont_write_bytecode = True
from helpers.browser import built_page

RATE = 10
TRIP_AT = 15 * 3600
SPIKE_AT = 3 * 3600
SWING_HEIGHTS = [40, 35, 30, 5, -5, -30, -35, -40]


def millihertz(station, seconds):
    """A fall of 60 mHz a second for 5 s, and a swing with a period of 2.5 s and 3.25% damping."""
    if station == 2 and seconds == SPIKE_AT:
        return -200
    since = seconds - TRIP_AT
    if not 0 < since < 300:
        return 0
    fall = max(-60 * since, min(-300 + 5 * (since - 5), 0))
    turn = math.tau * max(since - 2, 0) / 2.5
    return fall + SWING_HEIGHTS[station] * math.exp(-0.0325 * turn) * math.sin(turn)


def write_day(path):
    noise = random.Random(1)
    stations = range(len(SWING_HEIGHTS))
    with open(path, "w") as out:
        out.write("time," + ",".join(f"S{station}" for station in stations) + "\n")
        for sample in range(86_400 * RATE):
            whole = sample // RATE
            clock = f"{whole // 3600:02}:{whole // 60 % 60:02}:{whole % 60:02}.{sample % RATE}"
            offsets = (millihertz(it, sample / RATE) + 0.4 * noise.random() - 0.2 for it in stations)
            out.write(f"2027-01-09 {clock}," + ",".join(f"{50 + it / 1000:.4f}" for it in offsets) + "\n")


def check(tab, path):
    tab.wait_for(".masthead strong", ["Made-up day 1"])
    started = time.monotonic()
    tab.choose_file(path)
    tab.wait_for(".masthead p", ["day.csv · 8 stations, 10 readings a second, 24 h from 2027-01-09"])
    print(f"{os.path.getsize(path) / 1e6:.0f} MB opened in {time.monotonic() - started:.1f} s.")
    tab.wait_for(".entry small", ["03:00:00 · S2 only", "15:00:00 · 8 of 8 stations"])
    tab.wait_for(".entry .size", ["−300 mHz"])
    tab.wait_for(".mode header strong", ["3.2% damping"])
    tab.wait_for(".mode .sides", ["S0, S1 and S2 swing against S5, S6 and S7. S3 and S4 take little part."])


def check_regions(tab, path):
    """The swings cancel, so the slope is 60 mHz a second, and 2 × 300 GW·s × that ÷ 50 Hz is 720 MW."""
    regions = ["North,100"] * 3 + ["Middle,100"] * 2 + ["South,100"] * 3
    with open(path, "w") as out:
        out.write("station,region,inertia\n" + "".join(f"S{i},{it}\n" for i, it in enumerate(regions)))
    tab.click("Regions")
    tab.wait_for("dialog h2", ["Regions"])
    started = time.monotonic()
    tab.choose_file(path, "dialog")
    tab.wait_for(".power", ["About 720 MW of generation lost"])
    print(f"The regions were used in {time.monotonic() - started:.1f} s.")
    tab.wait_for(".heading p", ["8 of 8 stations fell together, by 20 mHz or more in 2 s. "
                                "100% of the inertia fell, which is more than half, and the weighted "
                                "frequency fell by over 10 mHz, so it's called grid-wide."])
    tab.wait_for(".mode .sides", ["North swings against South. Middle takes little part."])


def main():
    with built_page() as (tab, folder):
        path = os.path.join(folder, "day.csv")
        write_day(path)
        check(tab, path)
        check_regions(tab, os.path.join(folder, "regions.csv"))


if __name__ == "__main__":
    main()

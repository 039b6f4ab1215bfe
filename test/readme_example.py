#!/usr/bin/env python3
"""Runs README.md's example as it's shown, and looks in the built page for what it promises."""
import os
import re
import subprocess
import sys

sys.dont_write_bytecode = True
from helpers.browser import built_page


def expect(tab, readme, selector, texts):
    tab.wait_for(selector, texts)
    for text in texts:
        if text not in " ".join(readme.split()):
            sys.exit(f"The page shows {text!r}, and README.md doesn't.")


def main():
    with open("README.md", encoding="utf-8") as file:
        readme = file.read()

    commands = next(it for it in re.findall(r"```sh\n(.*?)```", readme, re.S) if "trip.csv" in it)
    with built_page() as (tab, folder):
        subprocess.run(["sh", "-ec", commands], cwd=folder, check=True)
        tab.wait_for(".masthead strong", ["Made-up day 1"])
        tab.choose_file(os.path.join(folder, "trip.csv"))
        expect(tab, readme, ".heading h2", ["Grid-wide fall at 12:00:20.0"])
        expect(tab, readme, ".figure", ["−60.0 mHz/s", "49.700 Hz", "35.0 s", "59.0 s"])
        expect(tab, readme, ".figures div:nth-child(2) dd", ["49.700 Hz", "−300 mHz, after 5.0 s"])
        expect(tab, readme, ".mode .sides", ["Ayr and Bude swing against Crewe and Deal."])
        expect(tab, readme, ".mode header strong, .mode .badge", ["3.2% damping", "Dies out too slowly"])
        tab.wait_for(".mode h3", ["Every 2.50 s0.40 Hz"])
        tab.wait_for(".warning", [])

        tab.click("Regions")
        tab.wait_for("dialog h2", ["Regions"])
        tab.choose_file(os.path.join(folder, "regions.csv"), "dialog")
        expect(tab, readme, ".power", ["About 720 MW of generation lost"])
        expect(tab, readme, ".mode .sides", ["North swings against South."])


if __name__ == "__main__":
    main()

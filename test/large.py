#!/usr/bin/env python3
"""Surveys many files, and checks the printed sums. FILES sets how many."""
import os
import re
import subprocess

FILES = int(os.environ.get("FILES", 50_000))
PROJECTS = [f"client-{number}" for number in range(20)]
START = 1_262_304_000  # 2010-01-01

# The pauses are too long for a burst, and too uneven for a timer.
saved = START
for number in range(FILES):
    folder = f"{PROJECTS[number // 7 % 20]}/{number // 10_000}"
    os.makedirs(folder, exist_ok=True)
    saved += 5000 if number % 100 == 0 else 15 + number * 37 % 197
    with open(f"{folder}/{number}.odt", "w"):
        os.utime(f"{folder}/{number}.odt", (saved, saved))


def survey(*options):
    command = [os.environ["PROGRAM"], "--from", "2009-12-01", *options, *PROJECTS]
    return subprocess.check_output(command, text=True, env={"TZ": "CET-1CEST,M3.5.0,M10.5.0/3"})


def durations(before, text):
    found = re.findall(rf"^{before}  ?(\d+)h(\d\d)$", text, re.MULTILINE)
    return [int(hours) * 60 + int(minutes) for hours, minutes in found]


diary = survey("--trust-dates")
assert "Set aside" not in diary
assert len(set(re.findall(r"\d+\.odt", diary))) == FILES

_, *days, whole, _ = diary.split("\n\n")
for day in days:
    [total] = durations(r"\S.* total", day)
    assert total == sum(durations(r"  client-\d+", day)) == sum(durations(r"    \S.*\S", day)), day

[total] = durations("Whole period  total", whole)
assert total == sum(durations(r"  client-\d+", whole))
assert total == sum(durations(r"\S.* total", "\n".join(days))) > 0

# One file in ten ends in a 7.
rest = survey("--trust-dates", "--ignore", "*.log", "--ignore", "*7.odt")
assert f"\n\nSaves left out by --ignore: {FILES // 10}\n\n" in rest
assert "7.odt" not in rest and len(set(re.findall(r"\d+\.odt", rest))) == FILES - FILES // 10

# They were all made just now, so without that option they're one burst.
assert "Whole period  total 0h00" in survey()

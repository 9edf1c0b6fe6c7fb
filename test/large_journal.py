#!/usr/bin/env python3
"""Records 300,000 saves, by several recordings at once, and surveys them. FILES sets how many
files they're spread over."""
import os
import shutil
import subprocess
import time

SAVES = 300_000
FILES = int(os.environ.get("FILES", 60_000))
PROJECTS = [f"client-{number}" for number in range(20)]
SURVEY = [os.environ["PROGRAM"], "--journal", "journal"]
RECORD = [*SURVEY, "--record"]
LETTERS = str.maketrans("0123456789", "abcdefghij")


def timed(label, command):
    start = time.monotonic()
    output = subprocess.check_output(command, text=True, env={"TZ": "UTC"})
    print(f"{label}: {time.monotonic() - start:.1f} s")
    return output


for project in PROJECTS:
    os.mkdir(project)

# The pauses are too long for a burst, and each file's grow too fast for a timer.
saved = 1_262_304_000  # 2010-01-01
for turn in range(SAVES // FILES):
    for number in range(FILES):
        path = f"{PROJECTS[number // 7 % 20]}/{str(number).translate(LETTERS)}.odt"
        saved += 15 + turn
        with open(path, "w"):
            os.utime(path, (saved, saved))

    recordings = [subprocess.Popen([*RECORD, *PROJECTS[part::3]]) for part in range(3)]
    assert [recording.wait() for recording in recordings] == [0, 0, 0]

before = os.stat("journal")
assert timed("recording", [*RECORD, *PROJECTS]) == ""
assert os.stat("journal").st_ctime_ns == before.st_ctime_ns

diary = timed("survey", [*SURVEY, "--from", "2009-12-01", "--trust-dates", *PROJECTS])
assert "Set aside" not in diary

# A save just after midnight is also listed in the day before, and one at 00:00 only there.
lines = [line.strip() for line in diary.splitlines() if ".odt" in line]
lines = [line for line in lines if "(saved on" not in line or line.startswith("00:00")]
assert len(lines) == SAVES
assert sum(line.endswith("(from the journal)") for line in lines) == SAVES - FILES

# Every file gets a new time of change as one more arrives, and then they're all removed. The new
# one has the only date in its month.
for project in PROJECTS:
    for name in os.listdir(project):
        os.chmod(f"{project}/{name}", 0o600)

with open(f"{PROJECTS[-1]}/addendum.pdf", "w"):
    os.utime(f"{PROJECTS[-1]}/addendum.pdf", (1_583_140_000, 1_583_140_000))

assert timed("recording again", [*RECORD, *PROJECTS]) == ""
for project in PROJECTS:
    shutil.rmtree(project)
    os.mkdir(project)

diary = timed("survey again", [*SURVEY, "--month", "2020-03", *PROJECTS])
assert "Whole period  total 0h00" in diary and "1 file unpacked, copied or moved" in diary

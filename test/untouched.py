#!/usr/bin/env python3
"""Has the kernel watch a project during surveys and recordings, to see that no file is opened or
changed."""
import ctypes
import os
import struct
import subprocess

IN_ALL_EVENTS, IN_ISDIR = 0xFFF, 0x40000000
IN_ACCESS, IN_CLOSE_NOWRITE, IN_OPEN = 0x1, 0x10, 0x20
FOLDERS = ["acme", "acme/costs"]
FILES = ["acme/bid.odt", "acme/costs/budget.ods"]


def times():
    return [(s.st_atime_ns, s.st_mtime_ns, s.st_ctime_ns) for s in map(os.stat, FILES)]


os.makedirs("acme/costs")
for number, name in enumerate(FILES):
    with open(name, "w") as file:
        file.write(name)
    os.utime(name, (0, 1_583_140_000 + number * 600))

os.link(FILES[0], "hard-link")
os.symlink(FILES[0], "link")
os.symlink("acme/missing", "link-to-nothing")

libc = ctypes.CDLL(None)
watcher = libc.inotify_init1(os.O_NONBLOCK)
for folder in FOLDERS:
    assert libc.inotify_add_watch(watcher, folder.encode(), IN_ALL_EVENTS) >= 0

before = times()
command = [os.environ["PROGRAM"], "acme"]
subprocess.check_call([*command, "--record", "--journal", "journal"])
for options in [[], ["--journal", "journal"]]:
    diary = subprocess.check_output([*command, "--month", "2020-03", *options], text=True)
    assert "costs/budget.ods" in diary, diary

for options in [[], ["--record"]]:
    for journal in ["acme/journal", FILES[0], "hard-link", "link", "link-to-nothing"]:
        run = subprocess.run([*command, "--journal", journal, *options], capture_output=True)
        assert run.returncode == 2 and b"is inside a project's folder" in run.stderr, run

assert times() == before

# This fails if there are no events, so the watch is known to work.
events = os.read(watcher, 1 << 20)
while events:
    _, mask, _, name_size = struct.unpack_from("iIII", events)
    is_listing = mask & IN_ISDIR and not mask & ~(IN_ISDIR | IN_OPEN | IN_ACCESS | IN_CLOSE_NOWRITE)
    assert is_listing, (hex(mask), events[16 : 16 + name_size])
    events = events[16 + name_size :]

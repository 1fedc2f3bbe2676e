#!/usr/bin/env python3
"""Times eight of the slowest replays at once, in which every picture is ten hours of bleeding.

It takes over four minutes to paint such a past, so the gate doesn't run this. After `stet build`:
    PROGRAM=tmp/main PORT=7000 slow/slowest_replays.py
"""
import re
import sys
import tempfile
import time
from concurrent.futures import ThreadPoolExecutor
from pathlib import Path

sys.path.insert(0, str(Path(__file__).resolve().parent.parent / "test"))
from mural import running_server, say

SOAKING = ["lemon fill 1 1 9 20", "soda fill 28 1 36 20"] + ["water fill 1 1 36 20"] * 2
STEP = 610  # The sheet is soaked again every this many minutes.


def wait_until(minute):
    while int(re.match(r"It's minute (\d+)", say("time"))[1]) < minute:
        time.sleep(0.01)


with tempfile.TemporaryDirectory() as folder, running_server(cwd=folder):
    for picture in range(24):
        for stroke in SOAKING:
            assert say(stroke).startswith("Put ")
        wait_until((picture + 1) * STEP)

    slowest = f"replay color {STEP - 5} {24 * STEP - 5} {STEP}"
    began = time.monotonic()
    with ThreadPoolExecutor(8) as pool:
        replays = [pool.submit(say, slowest, within=10) for _ in range(8)]
        while not all(replay.done() for replay in replays):
            assert say(f"color at {STEP - 5}", within=1).startswith("Minute")
    assert all(replay.result().count("Minute") == 24 for replay in replays)
    print(f"eight replays took {time.monotonic() - began:.1f} s")

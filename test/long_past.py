#!/usr/bin/env python3
"""Times the slowest look back, and replays from there, on a built server with 1,000 sheets kept."""
import re
import time
from concurrent.futures import ThreadPoolExecutor

from mural import running_server, say

with running_server():
    # Each stroke has a minute to itself, and the last leaves the sheet wet for ten hours.
    for stroke in ["lemon fill 1 1 9 20", "soda fill 28 1 36 20", "water fill 1 1 36 20"] * 334:
        assert say(stroke).startswith("Put ")
        time.sleep(1 / 50)
    last = int(re.findall(r"Minute (\d+): 1 stroke", say("history"))[19])
    time.sleep(10)

    # No minute is further than these from a kept sheet, unless the paper has dried in between.
    assert say(f"color at {last + 600}", within=1).startswith("Minute")
    furthest = f"replay color {last + 577} {last + 600} 1"
    replay = say(furthest, within=10)
    assert replay.count("Minute") == 24

    with ThreadPoolExecutor(8) as pool:
        replays = [pool.submit(say, furthest) for _ in range(8)]
        for _ in range(10):
            assert say("water 1 1", within=1).startswith("Put ")
        assert all(other.result() == replay for other in replays)

with running_server():
    assert say(furthest, within=10) == replay
    assert say("look at 0").startswith("Sorry: you can look at minutes")

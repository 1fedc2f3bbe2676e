#!/usr/bin/env python3
"""Times looks on the built server while its disk is full."""
import resource
import subprocess
import threading
import time
from concurrent.futures import ThreadPoolExecutor

from mural import SQUARES, Visitor, running_server

PROBES = [f"probe {x} {y}" for x, y in SQUARES]
LOOKS = ["look", "color", "probe 9 5", "time"] * 100
HOUR = 1  # An hour on the paper takes this many seconds.


def say_all(visitor, lines, within):
    """Sends the lines one after another, and has to get every reply in this many seconds."""
    began, replies = time.monotonic(), []
    for line in lines:
        replies.append(visitor.say(line))
        took = time.monotonic() - began
        assert took < within, f"{len(replies)} of {len(lines)} took {took:.1f} s, at {line}"
    return replies


def paint_until(done):
    painter = Visitor()
    while not done.is_set():
        assert "nothing was painted" in painter.say("soda 1 1")


# The log is dropped, since a limit on the size of files would stop it too.
with running_server(stderr=subprocess.DEVNULL) as server:
    visitor = Visitor()
    for stroke in ["water fill 1 1 36 20", "water fill 1 1 36 20", "lemon fill 1 4 22 6"]:
        assert visitor.say(stroke).startswith("Put ")
    began = time.monotonic()
    say_all(visitor, LOOKS, within=60)
    about_as_quick = 3 * (time.monotonic() - began) + 0.5

    resource.prlimit(server.pid, resource.RLIMIT_FSIZE, (0, 0))
    assert "nothing was painted" in visitor.say("soda 1 1")

    # The sheet is wet for the first ten hours.
    for hours in [0, 1, 4, 6]:
        time.sleep(hours * HOUR)
        say_all(visitor, LOOKS, within=about_as_quick)
    probes = say_all(visitor, PROBES, within=2)

    # Strokes that fail don't slow the looks either.
    done = threading.Event()
    with ThreadPoolExecutor(8) as pool:
        painters = [pool.submit(paint_until, done) for _ in range(8)]
        try:
            time.sleep(0.5)
            say_all(visitor, LOOKS, within=about_as_quick)
        finally:
            done.set()
        for painter in painters:
            painter.result()

# The paper is dry by now, so a server with room has to find the same.
with running_server():
    assert say_all(Visitor(), PROBES, within=60) == probes

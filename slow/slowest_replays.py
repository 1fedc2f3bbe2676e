#!/usr/bin/env python3
"""Times eight of the slowest replays at once, in which every picture is ten hours of bleeding.

It takes over four minutes to paint such a past, so the gate doesn't run this. After `stet build`:
    PROGRAM=tmp/main PORT=7000 slow/slowest_replays.py
"""
import os
import re
import socket
import subprocess
import tempfile
import time
from concurrent.futures import ThreadPoolExecutor

PORT = int(os.environ["PORT"])
STEP = 610  # The sheet is soaked again every this many minutes.


def say(line, within=60):
    began = time.monotonic()
    with socket.create_connection(("127.0.0.1", PORT), timeout=60) as connection:
        connection.sendall(f"{line}\nquit\n".encode())
        _welcome, reply, _goodbye, _ = connection.makefile().read().split("\n\n")
    took = time.monotonic() - began
    assert took < within, f"{line} took {took:.1f} s"
    return reply


def wait_until(minute):
    while int(re.match(r"It's minute (\d+)", say("time"))[1]) < minute:
        time.sleep(0.01)


with tempfile.TemporaryDirectory() as folder:
    program = os.path.abspath(os.environ["PROGRAM"])
    command = [program, "--listen", f"127.0.0.1:{PORT}", "--speed", "3600"]
    server = subprocess.Popen(command, cwd=folder, stdout=subprocess.PIPE)
    try:
        assert server.stdout.readline().startswith(b"listening on")
        for picture in range(24):
            for stroke in ["lemon fill 1 1 9 20", "soda fill 28 1 36 20"] + ["water fill 1 1 36 20"] * 2:
                assert say(stroke).startswith("Put ")
            wait_until((picture + 1) * STEP)

        slowest = f"replay color {STEP - 5} {24 * STEP - 5} {STEP}"
        began = time.monotonic()
        with ThreadPoolExecutor(8) as pool:
            replays = [pool.submit(say, slowest, within=10) for _ in range(8)]
            while not all(replay.done() for replay in replays):
                assert say(f"color at {STEP - 5}", within=1).startswith("Minute")
        assert all(replay.result().count("Minute") == 24 for replay in replays)
        print(f"eight replays took {time.monotonic() - began:.1f} s")
    finally:
        server.kill()
        server.wait()

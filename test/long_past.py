#!/usr/bin/env python3
"""Times the slowest look back, and replays from there, on a built server with 1,000 sheets kept."""
import os
import re
import socket
import subprocess
import time
from concurrent.futures import ThreadPoolExecutor

PORT = int(os.environ["PORT"])


def start():
    command = [os.environ["PROGRAM"], "--listen", f"127.0.0.1:{PORT}", "--speed", "3600"]
    server = subprocess.Popen(command, stdout=subprocess.PIPE)
    assert server.stdout.readline().startswith(b"listening on")
    return server


def say(line, within=60):
    """Sends a line as a new visitor, who has to get the reply within this many seconds."""
    began = time.monotonic()
    with socket.create_connection(("127.0.0.1", PORT), timeout=60) as connection:
        connection.sendall(f"{line}\nquit\n".encode())
        _welcome, reply, _goodbye, _ = connection.makefile().read().split("\n\n")
    took = time.monotonic() - began
    assert took < within, f"{line} took {took:.1f} s"
    return reply


server = start()
try:
    # Each stroke has a minute to itself, and the last leaves the sheet wet for ten hours.
    for stroke in ["lemon fill 1 1 9 20", "soda fill 28 1 36 20", "water fill 1 1 36 20"] * 334:
        assert say(stroke).startswith("Put ")
        time.sleep(1 / 50)
    last = int(re.findall(r"Minute (\d+): 1 stroke", say("history"))[19])
    time.sleep(10)

    # No minute is further than these from a kept sheet, unless the paper has dried in between.
    assert say(f"color at {last + 600}", within=1).startswith("Minute")
    furthest = f"replay color {last + 577} {last + 600} 1"
    replay = say(furthest, within=10)
    assert replay.count("Minute") == 24

    with ThreadPoolExecutor(8) as pool:
        replays = [pool.submit(say, furthest) for _ in range(8)]
        for _ in range(10):
            assert say("water 1 1", within=1).startswith("Put ")
        assert all(other.result() == replay for other in replays)

    server.kill()
    server.wait()
    server = start()
    assert say(furthest, within=10) == replay
    assert say("look at 0").startswith("Sorry: you can look at minutes")
finally:
    server.kill()

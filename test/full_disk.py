#!/usr/bin/env python3
"""Times looks on the built server while its disk is full."""
import os
import resource
import socket
import subprocess
import threading
import time
from concurrent.futures import ThreadPoolExecutor

PORT = int(os.environ["PORT"])
PROBES = [f"probe {x} {y}" for y in range(1, 21) for x in range(1, 37)]
LOOKS = ["look", "color", "probe 9 5", "time"] * 100
HOUR = 1  # An hour on the paper takes this many seconds.


def start():
    command = [os.environ["PROGRAM"], "--listen", f"127.0.0.1:{PORT}", "--speed", "3600"]
    # The log is dropped, since a limit on the size of files would stop it too.
    server = subprocess.Popen(command, stdout=subprocess.PIPE, stderr=subprocess.DEVNULL)
    assert server.stdout.readline().startswith(b"listening on")
    return server


class Visitor:
    def __init__(self):
        self.stream = socket.create_connection(("127.0.0.1", PORT), timeout=60).makefile("rw")
        assert self.read().startswith("Welcome")

    def read(self):
        reply = ""
        while (line := self.stream.readline()) != "\n":
            assert line, "the server hung up"
            reply += line
        return reply

    def say(self, line):
        self.stream.write(line + "\n")
        self.stream.flush()
        return self.read()

    def say_all(self, lines, within):
        """Sends the lines one after another, and has to get every reply in this many seconds."""
        began, replies = time.monotonic(), []
        for line in lines:
            replies.append(self.say(line))
            took = time.monotonic() - began
            assert took < within, f"{len(replies)} of {len(lines)} took {took:.1f} s, at {line}"
        return replies


def paint_until(done):
    painter = Visitor()
    while not done.is_set():
        assert "nothing was painted" in painter.say("soda 1 1")


server = start()
try:
    visitor = Visitor()
    for stroke in ["water fill 1 1 36 20", "water fill 1 1 36 20", "lemon fill 1 4 22 6"]:
        assert visitor.say(stroke).startswith("Put ")
    began = time.monotonic()
    visitor.say_all(LOOKS, within=60)
    about_as_quick = 3 * (time.monotonic() - began) + 0.5

    resource.prlimit(server.pid, resource.RLIMIT_FSIZE, (0, 0))
    assert "nothing was painted" in visitor.say("soda 1 1")

    # The sheet is wet for the first ten hours.
    for hours in [0, 1, 4, 6]:
        time.sleep(hours * HOUR)
        visitor.say_all(LOOKS, within=about_as_quick)
    probes = visitor.say_all(PROBES, within=2)

    # Strokes that fail don't slow the looks either.
    done = threading.Event()
    with ThreadPoolExecutor(8) as pool:
        painters = [pool.submit(paint_until, done) for _ in range(8)]
        try:
            time.sleep(0.5)
            visitor.say_all(LOOKS, within=about_as_quick)
        finally:
            done.set()
        for painter in painters:
            painter.result()

    # The paper is dry by now, so a server with room has to find the same.
    server.kill()
    server.wait()
    server = start()
    assert Visitor().say_all(PROBES, within=60) == probes
finally:
    server.kill()

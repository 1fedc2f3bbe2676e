#!/usr/bin/env python3
"""Runs the built server with a crowd of visitors, the largest strokes, and a kill."""
import os
import re
import socket
import subprocess
import time
from concurrent.futures import ThreadPoolExecutor

PORT = int(os.environ["PORT"])
SQUARES = [(x, y) for y in range(1, 21) for x in range(1, 37)]
DROP = 10_000


def start():
    command = [os.environ["PROGRAM"], "--listen", f"127.0.0.1:{PORT}", "--speed", "3600"]
    server = subprocess.Popen(command, stdout=subprocess.PIPE)
    assert server.stdout.readline().startswith(b"listening on")
    return server


class Visitor:
    def __init__(self):
        self.stream = socket.create_connection(("127.0.0.1", PORT), timeout=60).makefile("rw")
        assert self.read().startswith("Welcome")

    def read(self):
        reply = ""
        while (line := self.stream.readline()) != "\n":
            assert line, "the server hung up"
            reply += line
        return reply

    def say(self, line):
        self.stream.write(line + "\n")
        self.stream.flush()
        return self.read()

    def paint(self, stroke):
        """Returns the number of squares that took it."""
        return int(re.match(r"Put \w+ on (\d+) square", self.say(stroke))[1])


def visit(number):
    """Returns the drops of lemon and of soda that this visitor was told had soaked in."""
    visitor = Visitor()
    x, y = SQUARES[number * 7]
    lemon = visitor.paint(f"lemon {x} {y} {37 - x} 20")
    visitor.paint(f"buffer {x} {y}")
    soda = visitor.paint(f"soda {x} 1 {x} {y}")
    assert visitor.say(f"smudge {x} {y} {37 - x} {21 - y}").startswith("Smudged paint onto ")
    assert len(visitor.say("color").splitlines()) == 22
    return lemon, soda


def units_of(solute, probes):
    """Adds up what's free, absorbed and canceled."""
    pattern = rf"([\d,]+) units? of (?:free {solute}|{solute} here|each)"
    return sum(int(amount.replace(",", "")) for amount in re.findall(pattern, probes))


server = start()
try:
    host = Visitor()
    assert host.paint("water fill 1 1 36 20") == 720
    longest_line = ("lemon" + " 1 1 36 9" * 113).ljust(1024)
    drops = [(host.paint(longest_line), host.paint("soda fill 1 1 36 20"))]
    assert host.say("smudge 1 1 36 20".ljust(1024)).startswith("Smudged paint onto ")
    with ThreadPoolExecutor(100) as pool:
        drops += pool.map(visit, range(100))

    time.sleep(1)  # This is an hour on the paper.
    host.paint("wax fill 1 1 36 20")  # The sheet now holds still to be probed.
    picture = host.say("look")
    server.kill()
    server.wait()

    server = start()
    host = Visitor()
    assert host.say("look") == picture
    probes = "".join(host.say(f"probe {x} {y}") for x, y in SQUARES)
    assert units_of("acid", probes) == DROP * sum(lemon for lemon, _ in drops)
    assert units_of("alkali", probes) == DROP * sum(soda for _, soda in drops)

    server.terminate()
    assert server.wait(10) == 0
finally:
    server.kill()

#!/usr/bin/env python3
"""Runs the built server with a crowd of visitors, the largest strokes, and a kill."""
import re
import time
from concurrent.futures import ThreadPoolExecutor

from mural import SQUARES, Visitor, running_server

DROP = 10_000


def paint(visitor, stroke):
    """Returns the number of squares that took it."""
    return int(re.match(r"Put \w+ on (\d+) square", visitor.say(stroke))[1])


def visit(number):
    """Returns the drops of lemon and of soda that this visitor was told had soaked in."""
    visitor = Visitor()
    x, y = SQUARES[number * 7]
    lemon = paint(visitor, f"lemon {x} {y} {37 - x} 20")
    paint(visitor, f"buffer {x} {y}")
    soda = paint(visitor, f"soda {x} 1 {x} {y}")
    assert visitor.say(f"smudge {x} {y} {37 - x} {21 - y}").startswith("Smudged paint onto ")
    assert len(visitor.say("color").splitlines()) == 22
    return lemon, soda


def units_of(solute, probes):
    """Adds up what's free, absorbed and canceled."""
    pattern = rf"([\d,]+) units? of (?:free {solute}|{solute} here|each)"
    return sum(int(amount.replace(",", "")) for amount in re.findall(pattern, probes))


with running_server():
    host = Visitor()
    assert paint(host, "water fill 1 1 36 20") == 720
    longest_line = ("lemon" + " 1 1 36 9" * 113).ljust(1024)
    drops = [(paint(host, longest_line), paint(host, "soda fill 1 1 36 20"))]
    assert host.say("smudge 1 1 36 20".ljust(1024)).startswith("Smudged paint onto ")
    with ThreadPoolExecutor(100) as pool:
        drops += pool.map(visit, range(100))

    time.sleep(1)  # This is an hour on the paper.
    paint(host, "wax fill 1 1 36 20")  # The sheet now holds still to be probed.
    picture = host.say("look")

with running_server() as server:
    host = Visitor()
    assert host.say("look") == picture
    probes = "\n".join(host.say(f"probe {x} {y}") for x, y in SQUARES)
    assert units_of("acid", probes) == DROP * sum(lemon for lemon, _ in drops)
    assert units_of("alkali", probes) == DROP * sum(soda for _, soda in drops)

    server.terminate()
    assert server.wait(10) == 0

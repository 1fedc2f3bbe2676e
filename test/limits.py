#!/usr/bin/env python3
"""Tries the built server with the longest line, an unfinished line and a full room."""
import resource
import socket
import tempfile
import time

from mural import Visitor, connect, running_server, say

NEW_SHEET = "It's minute 0. You can look back to minute 0."


def try_lines():
    visitor = Visitor()
    assert visitor.say("lemon 9 9".ljust(1024)) == "Put lemon on 1 square."
    assert visitor.say("lemon 9 9".ljust(1025)) == "Sorry: a line can have at most 1024 bytes."

    with connect() as connection:
        connection.sendall(b"soda 20 10\nsoda 21 10")
        connection.shutdown(socket.SHUT_WR)
        _welcome, replies = connection.makefile().read().split("\n\n", 1)
    assert replies == "Put soda on 1 square.\n\n"
    assert visitor.say("probe 20 10").startswith("Square 20 10 is green")
    assert visitor.say("probe 21 10").startswith("Square 21 10 is purple")
    assert visitor.say("history") == "Minute 0: 2 strokes."


def fill_room():
    """Returns the visitors who got in before one was turned away."""
    inside = []
    while True:
        visitor = Visitor(expects_welcome=False)
        reply = visitor.say("time")
        if not reply.startswith("Welcome"):
            assert reply == "Sorry: the room is full. Come back later."
            assert visitor.stream.read() == ""
            visitor.stream.close()
            return inside
        assert visitor.read() == NEW_SHEET
        inside.append(visitor)


def try_full_room():
    inside = fill_room()
    assert 400 <= len(inside) < 512, len(inside)  # Each takes two files, and the server keeps some.
    assert inside[0].say("lemon 1 1") == "Put lemon on 1 square."
    assert inside[0].say("quit") == "Goodbye."
    inside[0].stream.close()
    time.sleep(0.5)
    assert say("history") == "Minute 0: 1 stroke."


def allow_1024_files():
    resource.setrlimit(resource.RLIMIT_NOFILE, (1024, 1024))


for trial in [try_lines, try_full_room]:
    with tempfile.TemporaryDirectory() as folder:
        with running_server(speed=1, cwd=folder, preexec_fn=allow_1024_files):
            trial()

"""What the scripts in test/ and slow/ share: starting the built server, and talking to it."""
import contextlib
import os
import socket
import subprocess
import time

PROGRAM = os.path.abspath(os.environ["PROGRAM"])
ADDRESS = ("127.0.0.1", int(os.environ["PORT"]))
SQUARES = [(x, y) for y in range(1, 21) for x in range(1, 37)]


def command(speed):
    host, port = ADDRESS
    return [PROGRAM, "--listen", f"{host}:{port}", "--speed", str(speed)]


@contextlib.contextmanager
def running_server(speed=3600, **options):
    """Gives a server that's listening, and kills it afterward. The options are Popen's."""
    with subprocess.Popen(command(speed), stdout=subprocess.PIPE, **options) as server:
        try:
            assert server.stdout.readline().startswith(b"listening on")
            yield server
        finally:
            server.kill()


def connect():
    return socket.create_connection(ADDRESS, timeout=60)


class Visitor:
    """A visitor who stays connected. Replies come without the empty line that ends them."""

    def __init__(self, expects_welcome=True):
        self.stream = connect().makefile("rw")
        if expects_welcome:
            assert self.read().startswith("Welcome")

    def read(self):
        reply = ""
        while (line := self.stream.readline()) != "\n":
            assert line, "the server hung up"
            reply += line
        return reply.removesuffix("\n")

    def say(self, line):
        self.stream.write(line + "\n")
        self.stream.flush()
        return self.read()


def say(line, within=60):
    """Sends a line as a new visitor, who has to get the reply within this many seconds."""
    began = time.monotonic()
    with connect() as connection:
        connection.sendall(f"{line}\nquit\n".encode())
        _welcome, reply, _goodbye, _ = connection.makefile().read().split("\n\n")
    took = time.monotonic() - began
    assert took < within, f"{line} took {took:.1f} s"
    return reply

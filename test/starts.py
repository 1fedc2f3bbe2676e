#!/usr/bin/env python3
"""Checks the exit codes of starts that fail, and that they leave the mural as it was."""
import socket
import subprocess
import time

from mural import ADDRESS, command, running_server, say


def exit_code(speed):
    return subprocess.run(command(speed), capture_output=True, timeout=30).returncode


with running_server(speed=1) as server:
    for stroke in ["wax 2 1 1 2", "lemon 1 1"]:
        assert say(stroke).startswith("Put ")
    assert exit_code(speed=1) == 3
    assert exit_code(speed=0) == 2 and exit_code(speed=3601) == 2
    server.terminate()
    assert server.wait(10) == 0

with socket.create_server(ADDRESS):
    assert exit_code(speed=3600) == 1

time.sleep(3)  # This would be three hours, if that start had set the speed.
with running_server(speed=1):
    assert say("time") == "It's minute 0. You can look back to minute 0."

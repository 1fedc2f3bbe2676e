#!/usr/bin/env python3
"""Times looks back on the built server while strangers flood it with theirs."""
import asyncio
import resource
import time

from mural import ADDRESS, connect, running_server

BUSY = "Sorry: the server is too busy to look back, or is closing."
GREETING = [
    "buffer 7 8 7 12",
    "buffer 7 10 12 10",
    "buffer 12 8 12 12",
    "buffer 17 8 17 12",
    "water fill 1 1 36 20",
    "lemon fill 1 4 22 6",
    "lemon fill 1 14 22 16",
]
LOOK, SLOW_LOOK = "look at 420", "color at 600"
REPLAY, SLOW_REPLAY = "replay 0 420 60", "replay 577 600 1"


async def read_reply(reader):
    return (await reader.readuntil(b"\n\n")).decode().removesuffix("\n\n")


# Hundreds of visitors wait at once here, so this can't be the `say` of mural.py, which blocks.
async def say(line, then="", closes_sending_side=False):
    """Sends a line as a new visitor, who has ten seconds to get a replay, or one for the rest."""
    began = time.monotonic()
    reader, writer = await asyncio.open_connection(*ADDRESS, limit=1 << 20)
    assert (await read_reply(reader)).startswith("Welcome")
    writer.write(f"{line}\n{then}".encode())
    if closes_sending_side:
        writer.write_eof()
    reply = await read_reply(reader)
    took = time.monotonic() - began
    writer.close()
    assert took < (10 if line.startswith("replay") else 1), f"{line} took {took:.1f} s"
    return reply


async def crowd(right, line, size):
    """Everyone is answered rightly or refused, in time. Returns how many were answered."""
    replies = await asyncio.gather(*[say(line, closes_sending_side=i % 2) for i in range(size)])
    assert set(replies) <= {right[line], BUSY}
    return replies.count(right[line])


async def look_during_replays(right):
    replays = asyncio.create_task(crowd(right, SLOW_REPLAY, 500))
    await asyncio.sleep(0.5)

    # Not even a visitor's own next replay holds up the reply.
    assert await say(SLOW_LOOK, then=f"{SLOW_REPLAY}\n") == right[SLOW_LOOK]
    while not replays.done():
        assert await say(SLOW_LOOK) == right[SLOW_LOOK]
    assert replays.result() >= 8


async def abandon_replays(right):
    for _ in range(1000):
        with connect() as stranger:
            stranger.sendall(f"{SLOW_REPLAY}\n".encode())

    ten_seconds = asyncio.create_task(asyncio.sleep(10))
    assert await say(LOOK) == right[LOOK]
    assert await say(REPLAY) in (right[REPLAY], BUSY)
    await ten_seconds
    assert await say(REPLAY) == right[REPLAY]


async def main():
    with running_server(speed=1):
        for stroke in GREETING:
            assert (await say(stroke)).startswith("Put ")

    with running_server(speed=3600):
        await asyncio.sleep(10.1)  # This is ten hours on the paper.

        right = {line: await say(line) for line in [LOOK, SLOW_LOOK, REPLAY, SLOW_REPLAY]}
        assert [reply.count("Minute") for reply in right.values()] == [1, 1, 8, 24]
        assert await crowd(right, SLOW_REPLAY, 8) == 8
        assert await crowd(right, SLOW_LOOK, 300) >= 1
        await look_during_replays(right)
        await abandon_replays(right)


# The server needs two files for each visitor.
_, most_files = resource.getrlimit(resource.RLIMIT_NOFILE)
resource.setrlimit(resource.RLIMIT_NOFILE, (most_files, most_files))
asyncio.run(asyncio.wait_for(main(), 120))

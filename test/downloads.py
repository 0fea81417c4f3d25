#!/usr/bin/env python3
"""Two hundred devices download a lesson at once, and the server is killed when they're halfway."""
import asyncio
import os

from school import PIECE_SIZE, Client, hour, running_server, span, timed

LESSON = os.urandom(9 * PIECE_SIZE + 1)
PUPILS = [f"учень-{number}" for number in range(200)]


async def download(pupil, token, pieces):
    device = await Client.open(f"PUPIL {pupil} {token}")
    await device.listing(f"CALL 1000 алгебра {span(0, 3)}")
    return b"".join([await device.fetch() for _ in range(pieces)]), device


async def main():
    with running_server():
        teacher = await Client.open()
        await teacher.ok("CAPACITY 1000000")
        await teacher.publish("алгебра", LESSON, hour(3))
        tokens = [(await teacher.ok(f"ENROLL {pupil} Суми"))[0] for pupil in PUPILS]
        with timed("the first halves"):
            firsts = await asyncio.gather(*map(download, PUPILS, tokens, [5] * len(PUPILS)))

    with running_server() as server:
        seconds = await asyncio.gather(*map(download, PUPILS, tokens, [5] * len(PUPILS)))
        for (first, _), (second, device) in zip(firsts, seconds):
            assert first + second == LESSON
            assert await device.ask("GET") == ["WAIT", "-"]

        assert await (await Client.open()).listing("SHORT алгебра") == []
        server.terminate()
        assert server.wait(10) == 0


asyncio.run(main())

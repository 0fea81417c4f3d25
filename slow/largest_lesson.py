#!/usr/bin/env python3
"""The largest lesson is uploaded, downloaded and dropped, and then the catalog is filled.

It takes over a minute. Run it in an empty folder, with the built server in PROGRAM and a free port
in PORT.
"""
import asyncio
import os
import sys

sys.path.insert(0, os.path.join(os.path.dirname(__file__), "..", "test"))
from school import PIECE_SIZE, Client, hour, running_server, span, timed

SIZE = 1 << 30


async def main():
    with running_server():
        teacher = await Client.open()
        await teacher.ok("CAPACITY 1000000000")
        assert await teacher.ask(f"LESSON film {SIZE + 1} {'0' * 64} {hour(3)}") == ["ERR", "bad"]
        film = os.urandom(SIZE)
        with timed("the upload"):
            await teacher.publish("film", film, hour(3))

        [token] = await teacher.ok("ENROLL ann sumy")
        device = await Client.open(f"PUPIL ann {token}")
        await device.listing(f"CALL 1000000000 film {span(0, 3)}")
        with timed("the download"):
            for start in range(0, SIZE, PIECE_SIZE):
                assert await device.fetch() == film[start : start + PIECE_SIZE]

        last = SIZE // PIECE_SIZE - 1
        assert (await device.ask(f"AGAIN film {last}"))[:3] == ["PIECE", "film", str(last)]
        assert await device.reader.readexactly(PIECE_SIZE) == film[-PIECE_SIZE:]

        with timed("dropping it"):
            await teacher.ok("DROP film")

        assert await teacher.listing("LESSONS") == []

        for number in range(10_000):
            await teacher.ok(f"LESSON {number:064} {SIZE} {'0' * 64} {hour(3)}")
        assert await teacher.ask(f"LESSON extra 1 {'0' * 64} {hour(3)}") == ["ERR", "full"]
        with timed("listing the most lessons"):
            assert len(await device.listing("LESSONS")) == 10_000


asyncio.run(main())

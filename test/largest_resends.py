#!/usr/bin/env python3
"""One device asks for a piece again, while the most other pupils have booked the school's line."""
import asyncio
import hashlib
import os

from school import PIECE_SIZE, Client, ask_all, hour, running_server, span, timed

OTHERS = [f"{number:064}" for number in range(1999)]
LESSONS = [f"{number:064}" for number in range(100)]
CONTENT = os.urandom(3 * PIECE_SIZE)
DIGEST = hashlib.sha256(CONTENT[:PIECE_SIZE]).hexdigest()
AGAIN = f"AGAIN {LESSONS[0]} 0"


async def enroll_olia(teacher):
    [token] = await teacher.ok("ENROLL olia town")
    olia = await Client.open(f"PUPIL olia {token}")
    await olia.ok(f"GOT {LESSONS[0]} 0 {DIGEST}")
    await olia.listing(f"CALL 10000 - {span(0, 3)}")
    return olia


async def fetch_again(olia, times):
    for _ in range(times):
        assert await olia.ask(AGAIN) == ["PIECE", LESSONS[0], "0", str(PIECE_SIZE), DIGEST]
        assert await olia.reader.readexactly(PIECE_SIZE) == CONTENT[:PIECE_SIZE]


async def main():
    with running_server():
        teacher = await Client.open()
        for lesson in LESSONS:
            await teacher.publish(lesson, CONTENT, hour(336))

        tokens = await teacher.enroll_all(OTHERS)
        await ask_all(tokens, lambda _: f"CALL 1 {','.join(LESSONS)} {span(0, 336)}")

        olia = await enroll_olia(teacher)

        # Every hour is full, so each pupil who is booked now is tried in every later one.
        await teacher.ok(f"CAPACITY {len(OTHERS)} {span(0, 300)}")
        with timed("20 refusals"):
            for _ in range(20):
                assert await olia.ask(AGAIN) == ["ERR", "busy"]

        await teacher.ok(f"CAPACITY {len(OTHERS)}")
        with timed("120 pieces, each of which puts off another"):
            await fetch_again(olia, 120)

        assert await olia.ask(AGAIN) == ["ERR", "busy"]

        # A film that's too long for anyone takes all the spare places. Olia's new token starts afresh.
        await teacher.publish("film", bytes(337 * PIECE_SIZE), hour(336))
        await teacher.ok(f"GROUP others {','.join(OTHERS)}")
        await teacher.ok("ASSIGN film others")
        olia = await enroll_olia(teacher)
        with timed("20 pieces, each of which puts off another into a hopeless place"):
            await fetch_again(olia, 20)

        # If an hour has just ended, pupils are listed for missing it.
        for line in await teacher.listing(f"SHORT {LESSONS[-1]}"):
            assert line[5:7] == ["short", "0"]


asyncio.run(main())

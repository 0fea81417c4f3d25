#!/usr/bin/env python3
"""The most pupils, each with the most lessons, the longest names and power in every other hour."""
import asyncio
import collections

from school import PIECE_SIZE, Client, ask_all, hour, running_server, span, timed

PUPILS = [f"{number:064}" for number in range(2000)]
LESSONS = [f"{number:064}" for number in range(100)]
PIECES = 4
CAPACITY = 2000  # This is a little less than they need, which is the hardest case.


def online_hours(pupil):
    return range(2 + int(pupil) % 2, 336, 2)


def call(pupil):
    spans = ",".join(span(each, each + 1) for each in online_hours(pupil))
    return f"CALL {2 + int(pupil) % 5} {','.join(LESSONS)} {spans}"


async def booked_by_hour(tokens):
    booked = collections.Counter()
    for pupil, lines in zip(tokens, await ask_all(tokens, lambda _: "PLAN")):
        online = {hour(each) for each in online_hours(pupil)}
        for _, when, _, pieces in (line for line in lines if line[0] == "call"):
            assert when in online
            booked[when] += int(pieces)
    return booked


async def main():
    with running_server():
        teacher = await Client.open()
        await teacher.ok(f"CAPACITY {CAPACITY}")
        for number, lesson in enumerate(LESSONS):
            await teacher.publish(lesson, bytes(PIECES * PIECE_SIZE), hour(39 + 3 * number))

        tokens = await teacher.enroll_all(PUPILS)
        assert await teacher.ask("ENROLL one-too-many town") == ["ERR", "full"]
        with timed("every device's call"):
            await ask_all(tokens, call)

        # Emptying the plan first makes the next one rewrite every appointment in one change.
        await teacher.ok("CAPACITY 0")
        assert len(await teacher.listing(f"SHORT {LESSONS[0]}")) == len(PUPILS)
        with timed("a whole new plan, and its shortages"):
            await teacher.ok(f"CAPACITY {CAPACITY}")
            assert await teacher.listing("SHORT")

        assert await booked_by_hour(tokens) == {hour(each): CAPACITY for each in range(2, 336)}

        # With hardly any room to spare, moving as few pieces as possible takes long chains.
        with timed("a plan with more room"):
            await teacher.ok("CAPACITY 2600")
        with timed("a plan that moves pieces out of the first week"):
            await teacher.ok(f"CAPACITY 2100 {span(2, 168)}")

        booked = await booked_by_hour(tokens)
        assert all(booked[hour(each)] == 2100 for each in range(2, 168))
        assert max(booked.values()) == 2600


asyncio.run(main())

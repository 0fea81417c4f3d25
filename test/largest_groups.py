#!/usr/bin/env python3
"""The most pupils, each in every group, with the most lessons both assigned and asked for.

Names are the longest, and nearly every hour is split between lessons, so the plan is near the
largest that can be saved.
"""
import asyncio

from school import PIECE_SIZE, Client, ask_all, ask_as, hour, running_server, span, timed

PUPILS = [f"{number:064}" for number in range(2000)]
GROUPS = [f"{number:064}" for number in range(200)]
LESSONS = [f"{number:064}" for number in range(200)]
ASSIGNED, ASKED = LESSONS[::2], LESSONS[1::2]
PIECES, SPEED = 8, 5


async def main():
    with running_server():
        teacher = await Client.open()
        await teacher.ok(f"ENROLL {PUPILS[0]} town")
        for group in GROUPS:
            await teacher.ok(f"GROUP {group} {PUPILS[0]}")
        for lesson in LESSONS:
            await teacher.publish(lesson, bytes(PIECES * PIECE_SIZE), hour(336))
        for lesson in ASSIGNED:
            await teacher.ok(f"ASSIGN {lesson} {','.join(GROUPS)}")

        tokens = await teacher.enroll_all(PUPILS)
        with timed("filling every group"):
            for group in GROUPS:
                assert await teacher.ok(f"GROUP {group} {','.join(PUPILS)}") == ["2000"]

        with timed("GROUPS"):
            assert await teacher.listing("GROUPS") == [
                [group, "pupils", ",".join(PUPILS), "lessons", ",".join(ASSIGNED)]
                for group in GROUPS
            ]

        assert await teacher.ask(f"ASSIGN {ASKED[0]} {GROUPS[0]}") == ["ERR", "full"]
        call = f"CALL {SPEED} {','.join(ASKED)} {span(2, 336)}"
        with timed("every device's call"):
            await ask_all(tokens, lambda _: call)

        with timed("plain SHORT"):
            assert [line[-1] for line in await teacher.listing("SHORT")] == ["2000"] * 200

        # There was no capacity until now, so one change writes every appointment.
        with timed("a whole new plan"):
            await teacher.ok(f"CAPACITY {SPEED * len(PUPILS)}")

        assert await teacher.listing("SHORT") == []
        plan = await ask_as(PUPILS[-1], tokens[PUPILS[-1]], "PLAN")
        assert [line[1] for line in plan if line[0] == "lesson"] == LESSONS

        with timed("ASSIGN, and its plan"):
            assert await teacher.ok(f"ASSIGN {ASSIGNED[0]} {GROUPS[0]}") == ["2000"]
        with timed("removing a group, and its plan"):
            await teacher.ok(f"GROUP {GROUPS[0]} -")

        plan = await ask_as(PUPILS[-1], tokens[PUPILS[-1]], "PLAN")
        assert [line[1] for line in plan if line[0] == "lesson"] == LESSONS[1:]


asyncio.run(main())

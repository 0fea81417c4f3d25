#!/usr/bin/env python3
"""One device opens connections until it's refused, and everyone else can still sign in."""
import asyncio

from school import Client, running_server

MAX_FILES = 512


async def main():
    with running_server(MAX_FILES):
        teacher = await Client.open()
        [greedy], [other] = [await teacher.ok(f"ENROLL {pupil} sumy") for pupil in ["ann", "bo"]]
        held = []
        for _ in range(MAX_FILES):
            try:
                held.append(await Client.open(f"PUPIL ann {greedy}"))
            except (AssertionError, ConnectionError):
                break

        second_teacher, device = await Client.open(), await Client.open(f"PUPIL bo {other}")
        assert await second_teacher.listing("SHORT") == []
        assert await device.ask("GET") == ["WAIT", "-"]
        assert await held[0].ask("GET") == ["WAIT", "-"]


asyncio.run(main())

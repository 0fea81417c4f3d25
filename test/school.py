"""Runs the built server, and talks to it as teachers and devices do. The scripts share this."""
import asyncio
import contextlib
import hashlib
import os
import resource
import subprocess
import time

PORT = int(os.environ["PORT"])
TEACHER_TOKEN = "0123456789abcdef0123456789abcdef"
PIECE_SIZE = 65536
LONGEST_LINE = 1 << 20  # A line of GROUPS may name every pupil and lesson.
DEVICES_AT_ONCE = 500  # A process may be limited to 1,024 sockets.
FIRST_HOUR = int(time.time()) // 3600


def hour(ahead):
    return time.strftime("%Y-%m-%dT%HZ", time.gmtime((FIRST_HOUR + ahead) * 3600))


def span(start, end):
    return f"{hour(start)}/{hour(end)}"


@contextlib.contextmanager
def running_server(max_files=None):
    def limit_files():
        resource.setrlimit(resource.RLIMIT_NOFILE, (max_files, max_files))

    server = subprocess.Popen(
        [os.environ["PROGRAM"], "--listen", f"127.0.0.1:{PORT}"],
        env={**os.environ, "TEACHER_TOKENS": f"iryna:{TEACHER_TOKEN}"},
        stdout=subprocess.PIPE,
        preexec_fn=limit_files if max_files else None,
    )
    try:
        assert server.stdout.readline().startswith(b"listening"), "the server didn't start"
        yield server
    finally:
        server.kill()
        server.wait()


@contextlib.contextmanager
def timed(what):
    start = time.monotonic()
    yield
    print(f"{what}: {time.monotonic() - start:.2f} s", flush=True)


class Client:
    @classmethod
    async def open(cls, greeting=f"TEACHER {TEACHER_TOKEN}"):
        client = cls()
        client.reader, client.writer = await asyncio.open_connection(
            "127.0.0.1", PORT, limit=LONGEST_LINE
        )
        await client.ok(greeting)
        return client

    async def line(self):
        return (await asyncio.wait_for(self.reader.readline(), 120)).decode().split()

    async def ask(self, request, body=b""):
        self.writer.write(request.encode() + b"\n" + body)
        return await self.line()

    async def ok(self, request, body=b""):
        reply = await self.ask(request, body)
        assert reply[:1] == ["OK"], (request[:80], reply)
        return reply[1:]

    async def listing(self, request):
        [count] = await self.ok(request)
        return [(await self.reader.readline()).decode().split() for _ in range(int(count))]

    async def enroll_all(self, pupils):
        """Returns each pupil's token, by name."""
        return {pupil: (await self.ok(f"ENROLL {pupil} town"))[0] for pupil in pupils}

    async def publish(self, name, content, due):
        await self.ok(f"LESSON {name} {len(content)} {hashlib.sha256(content).hexdigest()} {due}")
        for index, start in enumerate(range(0, len(content), PIECE_SIZE)):
            piece = content[start : start + PIECE_SIZE]
            await self.ok(f"PUT {name} {index} {len(piece)}", piece)

    async def fetch(self):
        """Gets, checks and confirms a piece. Returns None if the device has to wait."""
        reply = await self.ask("GET")
        if reply[0] == "WAIT":
            return None
        _, lesson, index, size, expected = reply
        piece = await self.reader.readexactly(int(size))
        digest = hashlib.sha256(piece).hexdigest()
        assert digest == expected
        await self.ok(f"GOT {lesson} {index} {digest}")
        return piece


async def ask_as(pupil, token, request):
    """Asks for a listing, on a connection of its own."""
    device = await Client.open(f"PUPIL {pupil} {token}")
    lines = await device.listing(request)
    device.writer.close()
    return lines


async def ask_all(tokens, request_of):
    """Has each pupil ask for the listing `request_of(pupil)`, and returns those in order."""
    pupils, listings = list(tokens), []
    for first in range(0, len(pupils), DEVICES_AT_ONCE):
        batch = pupils[first : first + DEVICES_AT_ONCE]
        asks = (ask_as(pupil, tokens[pupil], request_of(pupil)) for pupil in batch)
        listings += await asyncio.gather(*asks)
    return listings

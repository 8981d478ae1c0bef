#!/usr/bin/env python3
"""Sends through a slow tunnel, and to a silent server, on real sockets and in real time.

It takes about 18 minutes, so the gate doesn't run it. Build both programs as README.md says, and run
it from the project's top.
"""
import asyncio
import os
import random
import tempfile
import time
from pathlib import Path

SERVER, CLIENT = (Path("tmp", name).resolve() for name in ["server", "client"])
TOKEN = "red-0123456789abcdef"
CHUNK = 16 << 10


async def listen(handle):
    listener = await asyncio.start_server(handle, "127.0.0.1", 0)
    return listener.sockets[0].getsockname()[1]


async def send(port, folder):
    """Returns the exit code, and the seconds that it took."""
    start = time.monotonic()
    client = await asyncio.create_subprocess_exec(
        CLIENT, "--server", f"127.0.0.1:{port}", "send", folder, env={"TOKEN": TOKEN}
    )
    try:
        return await asyncio.wait_for(client.wait(), 25 * 60), time.monotonic() - start
    finally:
        if client.returncode is None:
            client.kill()


def tunnel(server_port, rate):
    """Buffers 2 MiB for each connection, and passes on `rate` bytes a second in all."""
    free_at = 0

    async def fill(reader, buffered):
        while chunk := await reader.read(CHUNK):
            await buffered.put(chunk)
        await buffered.put(b"")

    async def drain(buffered, writer):
        nonlocal free_at
        while chunk := await buffered.get():
            # A sleep that ends late mustn't lower the rate.
            free_at = max(free_at, time.monotonic() - 0.1) + len(chunk) / rate
            await asyncio.sleep(free_at - time.monotonic())
            writer.write(chunk)
        writer.close()

    async def pass_back(reader, writer):
        while chunk := await reader.read(CHUNK):
            writer.write(chunk)
        writer.close()

    async def relay(from_client, to_client):
        from_server, to_server = await asyncio.open_connection("127.0.0.1", server_port)
        buffered = asyncio.Queue((2 << 20) // CHUNK)
        await asyncio.gather(
            fill(from_client, buffered), drain(buffered, to_server), pass_back(from_server, to_client)
        )

    return relay


async def check_a_slow_upload_completes(rate):
    server = await asyncio.create_subprocess_exec(
        *[SERVER, "--listen", "127.0.0.1:0", "--data", f"data{rate}"],
        env={"TEAMS": f"red:{TOKEN}", "ORGANIZERS": "ann:ann-0123456789abcdef"},
        stdout=asyncio.subprocess.PIPE,
    )
    try:
        server_port = int((await server.stdout.readline()).split(b":")[-1])
        exit_code, seconds = await send(await listen(tunnel(server_port, rate)), "app")
        print(f"at {rate} bytes a second: exit code {exit_code} after {seconds:.0f} s")
        assert exit_code == 0
    finally:
        server.kill()
        await server.wait()


async def check_a_silent_server_is_given_up_on(takes_parcel):
    rows = [f"file video {i << 18} {1 << 18} {'ab' * 32}\n" for i in range(16)]
    replies = {
        b"HELLO": "OK team red\n",
        b"SUBMIT": "OK red/1\n",
        b"PLAN": "OK\n0-16 waiting\nEND\n",
        b"PARCEL": f"OK\n{''.join(rows)}END\n",
    }

    has_given_up = asyncio.Event()

    async def stand_in(reader, writer):
        while (line := await reader.readline()) and not line.startswith(b"PUT"):
            writer.write(replies.get(line.split()[0], "").encode())
        await (reader.read() if takes_parcel else has_given_up.wait())

    exit_code, seconds = await send(await listen(stand_in), "app")
    has_given_up.set()
    print(f"silent, {takes_parcel=}: exit code {exit_code} after {seconds:.0f} s")
    assert exit_code == 3 and 12 * 60 <= seconds <= 12 * 60 + 10


async def main():
    Path("app").mkdir()
    Path("app/video").write_bytes(random.Random(1).randbytes(30 << 20))
    results = await asyncio.gather(
        *map(check_a_slow_upload_completes, [30_000, 40_000, 60_000]),
        *map(check_a_silent_server_is_given_up_on, [True, False]),
        return_exceptions=True,
    )
    assert not any(results), results


with tempfile.TemporaryDirectory() as folder:
    os.chdir(folder)
    asyncio.run(main())

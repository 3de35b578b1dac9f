#!/usr/bin/env python3
"""Freezes the built server again and again, in a full warren where some clients flood it. Everyone
else types a raid at the end of each freeze, and must still have time to plead."""
import asyncio, os, signal, string, subprocess

PORT = int(os.environ["PORT"])
RAIDERS, FLOODERS, SPEED = 190, 10, 10
FREEZES = 3


async def hear(reader, *endings):
    """Returns all that arrives, up to the first line that has one of these."""
    told = b""
    while not any(ending in told for ending in endings):
        line = await reader.readline()
        assert line, f"disconnected after {told}"
        told += line
    return told


async def join(name):
    reader, writer = await asyncio.open_connection("127.0.0.1", PORT)
    writer.write(name.encode() + b"\n")
    await hear(reader, b"type help")
    return reader, writer


async def flood(reader, writer):
    while True:
        writer.write(b"look\n" * 200 + b"fly\n")
        await reader.readuntil(b"Rabbits can't do that")


async def raid(reader, writer):
    """Ends once the rabbit is caught. The next freeze outlasts that capture."""
    writer.write(b"raid manor 10\n")
    told = await hear(reader, b"You creep into", b"Not now")
    assert b"Not now" not in told, told
    await hear(reader, b"Type stall")
    writer.write(b"stall\n")
    reply = await reader.readline()
    assert reply.startswith(b"You hem and haw"), reply


async def freeze(raiders):
    server.send_signal(signal.SIGSTOP)
    await asyncio.sleep(60 / SPEED)
    raids = asyncio.gather(*(raid(*raider) for raider in raiders))
    await asyncio.sleep(1 / SPEED)
    server.send_signal(signal.SIGCONT)
    await asyncio.wait_for(raids, 30)


async def main():
    names = ["bun" + first + second for first in "abcdefgh" for second in string.ascii_lowercase]
    players = [await join(name) for name in names[: RAIDERS + FLOODERS]]
    floods = [asyncio.create_task(flood(*player)) for player in players[RAIDERS:]]
    for _ in range(FREEZES):
        await freeze(players[:RAIDERS])
    assert not any(task.done() for task in floods), "the flood stopped"


options = ["--listen", f"127.0.0.1:{PORT}", "--speed", str(SPEED)]
server = subprocess.Popen([os.environ["PROGRAM"], *options], stdout=subprocess.PIPE)
try:
    assert server.stdout.readline().startswith(b"listening")
    asyncio.run(main())
finally:
    server.kill()

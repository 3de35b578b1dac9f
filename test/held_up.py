#!/usr/bin/env python3
"""Freezes the built server again and again, in a full warren where some clients flood it. Everyone
else types a raid at the end of each freeze, and must still have time to plead."""
import asyncio, signal
from harness import fill_warren, running_server

RAIDERS, SPEED = 190, 10
FREEZES = 3


async def flood(player):
    while True:
        player.send("look\n" * 200 + "fly")
        await player.reader.readuntil(b"Rabbits can't do that")


async def raid(player):
    """Ends once the rabbit is caught. The next freeze outlasts that capture."""
    reply = await player.ask("raid manor 10", "You creep into|Not now")
    assert "Not now" not in reply, reply
    await player.hear("Type stall")
    player.send("stall")
    reply = await player.read_line()
    assert reply.startswith("You hem and haw"), reply


async def freeze(server, raiders):
    server.send_signal(signal.SIGSTOP)
    await asyncio.sleep(60 / SPEED)
    raids = asyncio.gather(*(raid(raider) for raider in raiders))
    await asyncio.sleep(1 / SPEED)
    server.send_signal(signal.SIGCONT)
    await asyncio.wait_for(raids, 30)


async def main(server):
    players = await fill_warren()
    floods = [asyncio.create_task(flood(player)) for player in players[RAIDERS:]]
    for _ in range(FREEZES):
        await freeze(server, players[:RAIDERS])
    assert not any(task.done() for task in floods), "the flood stopped"


with running_server("--speed", SPEED) as server:
    asyncio.run(main(server))

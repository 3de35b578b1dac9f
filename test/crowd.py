#!/usr/bin/env python3
"""Fills the built server with players who get caught as often as they can, for longer than the
foxes remember, while one more floods it with commands and reads nothing. Then they fill the foxes'
memories with rumours, and all get caught again, and stall."""
import asyncio, random, time
from harness import connect, fill_warren, running_server

SPEED, GAME_SECONDS = 25, 400
MEETINGS_REMEMBERED = 15
FOXES = ["reynard", "tod", "vesper", "rufus"]
TRICKS = ["beg", "boast", "shrug"]


async def play(player, end):
    """Returns how often the rabbit was caught."""
    captures = 0
    while time.monotonic() < end:
        await player.ask(f"raid {random.choice(FOXES)} 10", "SNAP")
        captures += 1
        plea = f"{random.choice(TRICKS)} {player.home}"
        if "Home" in await player.ask(plea, "Home sweet|back in play"):
            await player.ask(random.choice(["bolt", "howl"]), "bring home|back in play")
        if random.random() < 0.2:
            await player.ask("spy", "creep away")
        if random.random() < 0.2:
            await player.ask("dig", "burrow is ready")
    return captures


async def whisper(player):
    for _ in range(MEETINGS_REMEMBERED):
        await player.ask(f"whisper {random.choice(TRICKS)} {player.home}", "hear your rumour")
    await player.ask(f"raid {random.choice(FOXES)} 10", "SNAP")
    await player.ask("stall", "You now have")
    await player.ask("stall", "stalled already")
    thrown = await player.ask("hush", "flings you")
    assert "I know what makes you howl" in thrown and player.home in thrown, thrown
    await player.ask("bolt", "bring home 10 carrots")


async def main():
    *players, flooder = await fill_warren()
    latecomer = await connect()
    assert "full" in await latecomer.read_line()
    latecomer.writer.close()

    flooder.writer.write(b"look\nwho\n" * 100_000)
    end = time.monotonic() + GAME_SECONDS / SPEED
    captures = await asyncio.gather(*(play(player, end) for player in players))
    assert min(captures) >= 2, captures
    print(f"{sum(captures)} captures")
    await asyncio.gather(*(whisper(player) for player in players))
    for player in players + [flooder]:
        player.writer.transport.abort()


with running_server("--speed", SPEED) as server:
    asyncio.run(main())
    server.terminate()
    assert server.wait(10) == 0

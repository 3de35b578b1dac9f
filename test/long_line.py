#!/usr/bin/env python3
"""Sends the built server very long lines, at the name prompt and from a captive. Each has to get one
refusal, and the server's memory mustn't grow with them."""
import asyncio, re
from harness import connect, running_server

MILLION_SPACES = b" " * 1_000_000


async def send_long_line(player, millions):
    player.writer.write(b"beg scree")
    for _ in range(millions):
        player.writer.write(MILLION_SPACES)
        await asyncio.wait_for(player.writer.drain(), 30)
    player.send("quit")
    assert await player.read_line() == "That line was too long.\n"


def peak_kilobytes(server):
    with open(f"/proc/{server.pid}/status") as status:
        return int(re.search(r"VmHWM:\s*(\d+)", status.read())[1])


async def main(server):
    player = await connect()
    await player.hear("your name")
    at_first = peak_kilobytes(server)

    await send_long_line(player, 100)
    await player.ask("Hazel\nraid manor 10", "Type stall")
    await send_long_line(player, 10)
    await send_long_line(player, 100)
    player.send(f"look\nbeg {player.home}\nbolt")
    assert (await player.read_line()).startswith("Reynard is waiting for you")
    await player.hear("You bring home 10 carrots")

    growth = peak_kilobytes(server) - at_first
    print(f"the server grew by {growth} KB")
    assert growth < 8_000


with running_server() as server:
    asyncio.run(main(server))

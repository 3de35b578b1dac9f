#!/usr/bin/env python3
"""Holds captures to their minute by the real clock, in a full server whose other clients flood it
or stop reading, and which is frozen for a while as an overloaded machine might be."""
import asyncio, multiprocessing, selectors, signal, time
from harness import fill_warren, running_server

CAPTURES = [("reynard", "dawdles"), ("tod", "is silent"), ("vesper", "is silent"), ("rufus", "pesters")]
FLOODERS = 150  # The other 46 read nothing.
FLOOD = b"who\nlook\ntaunt\nfly\n" * 1000
TIME_LIMIT = 80


def flood(connections, replies):
    """Sends on all of them as fast as the server takes it, and reads only on the flooders'."""
    selector = selectors.DefaultSelector()
    for number, connection in enumerate(connections):
        reads = selectors.EVENT_READ if number < FLOODERS else 0
        selector.register(connection, selectors.EVENT_WRITE | reads, number)
    end = time.monotonic() + TIME_LIMIT
    while time.monotonic() < end:
        for key, events in selector.select(0.1):
            try:
                if events & selectors.EVENT_READ:
                    replies[key.data] += len(key.fileobj.recv(1 << 20))
                if events & selectors.EVENT_WRITE:
                    key.fileobj.send(FLOOD)
            except BlockingIOError:
                pass
            except ConnectionError:  # The server drops a client that has read nothing for a minute.
                selector.unregister(key.fileobj)


def start_flood(players):
    """Floods from another process, so as not to delay the captives' timing. Returns how many bytes
    each flooder has been sent, which that process keeps up to date."""
    connections = [player.writer.get_extra_info("socket").dup() for player in players]
    for player in players:
        player.writer.transport.pause_reading()
    processes = multiprocessing.get_context("fork")
    replies = processes.RawArray("q", FLOODERS)
    processes.Process(target=flood, args=(connections, replies), daemon=True).start()
    return replies


async def pester(player):
    while True:
        player.writer.write(b"look\nraid mill\ndig\nspy\n" * 20)
        await asyncio.sleep(0.1)


async def time_capture(player, fox, behavior):
    """Returns how many seconds the capture lasted."""
    player.send(f"raid {fox} 10")
    await player.hear("SNAP", TIME_LIMIT)
    caught = time.monotonic()
    pestering = asyncio.create_task(pester(player)) if behavior == "pesters" else None
    if behavior == "dawdles":
        await asyncio.sleep(27)
        player.send(f"beg {player.home}")
        await asyncio.sleep(12)
        player.send("howl")
    await player.hear("back in play|You bolt", TIME_LIMIT)
    if pestering:
        pestering.cancel()
    return time.monotonic() - caught


async def freeze(server):
    """A clock that didn't catch up after this would keep a silent captive for over a minute."""
    await asyncio.sleep(8)
    server.send_signal(signal.SIGSTOP)
    await asyncio.sleep(22)
    server.send_signal(signal.SIGCONT)


async def main(server):
    players = await fill_warren()
    replies = start_flood(players[len(CAPTURES) :])
    captures = [time_capture(player, *capture) for player, capture in zip(players, CAPTURES)]
    _, *seconds = await asyncio.wait_for(asyncio.gather(freeze(server), *captures), TIME_LIMIT)
    print("captures lasted", [round(length, 1) for length in seconds])
    assert max(seconds) < 60
    assert min(replies) > 100_000, "the flood never reached the game"


with running_server() as server:
    asyncio.run(main(server))

#!/usr/bin/env python3
"""Holds captures to their minute by the real clock, in a full server whose other clients flood it
or stop reading, and which is frozen for a while as an overloaded machine might be."""
import asyncio, multiprocessing, os, re, selectors, signal, socket, string, subprocess, time

PORT = int(os.environ["PORT"])
FLOODERS, NON_READERS = 150, 46
FLOOD = b"who\nlook\ntaunt\nfly\n" * 1000


def join(name):
    """Returns the connection, and the rabbit's home."""
    connection = socket.create_connection(("127.0.0.1", PORT), 30)
    connection.sendall(name.encode() + b"\n")
    told = b""
    while not (home := re.search(rb"at home in the (\w+),", told)):
        more = connection.recv(4096)
        assert more, f"{name} was turned away"
        told += more
    connection.setblocking(False)
    return connection, home[1].decode()


def flood(connections, replies):
    """Sends on all of them as fast as the server takes it, and reads only on the flooders'."""
    selector = selectors.DefaultSelector()
    for number, connection in enumerate(connections):
        reads = selectors.EVENT_READ if number < FLOODERS else 0
        selector.register(connection, selectors.EVENT_WRITE | reads, number)
    end = time.monotonic() + 80
    while time.monotonic() < end:
        for key, events in selector.select(0.1):
            try:
                if events & selectors.EVENT_READ:
                    replies[key.data] += len(key.fileobj.recv(1 << 20))
                if events & selectors.EVENT_WRITE:
                    key.fileobj.send(FLOOD)
            except BlockingIOError:
                pass
            except ConnectionError:  # The server drops a client that has read nothing for a minute.
                selector.unregister(key.fileobj)


async def time_capture(connection, home, fox, behavior):
    """Returns how many seconds the capture lasted."""
    reader, writer = await asyncio.open_connection(sock=connection)

    async def hear(pattern):
        while not re.search(pattern, line := await reader.readline()):
            assert line, f"the captive that {behavior} was disconnected"

    async def pester():
        while True:
            writer.write(b"look\nraid mill\ndig\nspy\n" * 20)
            await asyncio.sleep(0.1)

    writer.write(f"raid {fox} 10\n".encode())
    await hear(b"SNAP")
    caught = time.monotonic()
    pestering = asyncio.create_task(pester()) if behavior == "pesters" else None
    if behavior == "dawdles":
        await asyncio.sleep(27)
        writer.write(f"beg {home}\n".encode())
        await asyncio.sleep(12)
        writer.write(b"howl\n")
    await hear(b"back in play|You bolt")
    if pestering:
        pestering.cancel()
    return time.monotonic() - caught


async def freeze():
    """A clock that didn't catch up after this would keep a silent captive for over a minute."""
    await asyncio.sleep(8)
    server.send_signal(signal.SIGSTOP)
    await asyncio.sleep(22)
    server.send_signal(signal.SIGCONT)


async def main(captives):
    cases = [("reynard", "dawdles"), ("tod", "is silent"), ("vesper", "is silent"), ("rufus", "pesters")]
    captures = [time_capture(*captive, *case) for captive, case in zip(captives, cases)]
    _, *seconds = await asyncio.wait_for(asyncio.gather(freeze(), *captures), 80)
    print("captures lasted", [round(length, 1) for length in seconds])
    assert max(seconds) < 60


options = ["--listen", f"127.0.0.1:{PORT}"]
server = subprocess.Popen([os.environ["PROGRAM"], *options], stdout=subprocess.PIPE)
try:
    assert server.stdout.readline().startswith(b"listening")
    names = ["bun" + first + second for first in "abcdefgh" for second in string.ascii_lowercase]
    players = [join(name) for name in names[: 4 + FLOODERS + NON_READERS]]
    processes = multiprocessing.get_context("fork")
    replies = processes.RawArray("q", FLOODERS)
    crowd = [connection for connection, _ in players[4:]]
    processes.Process(target=flood, args=(crowd, replies), daemon=True).start()
    asyncio.run(main(players[:4]))
    assert min(replies) > 100_000, "the flood never reached the game"
finally:
    server.kill()

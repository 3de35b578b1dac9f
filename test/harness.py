"""What the Python scripts here share. It has no #! line, so it isn't run as a test itself."""
import asyncio, contextlib, os, re, string, subprocess

PORT = int(os.environ["PORT"])
SEATS = 200
NAMES = ["bun" + first + second for first in "abcdefgh" for second in string.ascii_lowercase]


@contextlib.contextmanager
def running_server(*options):
    """Gives the built server's process once it's listening, and kills it afterward."""
    command = [os.environ["PROGRAM"], "--listen", f"127.0.0.1:{PORT}", *map(str, options)]
    server = subprocess.Popen(command, stdout=subprocess.PIPE)
    try:
        assert server.stdout.readline().startswith(b"listening")
        yield server
    finally:
        server.kill()


class Player:
    """One connection. `home` is the latest home that its rabbit has been told."""

    def __init__(self, reader, writer):
        self.reader, self.writer, self.home = reader, writer, None

    def send(self, line):
        self.writer.write(line.encode() + b"\n")

    async def read_line(self, timeout=30):
        line = (await asyncio.wait_for(self.reader.readline(), timeout)).decode()
        assert line, "the server closed the connection"
        if secret := re.search(r"at home in the (\w+),", line):
            self.home = secret[1]
        return line

    async def hear(self, pattern, timeout=30):
        """Reads up to the first line that matches, and returns it."""
        while not re.search(pattern, line := await self.read_line(timeout)):
            pass
        return line

    async def ask(self, line, pattern):
        self.send(line)
        return await self.hear(pattern)

    async def join(self, name):
        await self.ask(name, "Welcome")
        await self.hear("type help")


async def connect():
    return Player(*await asyncio.open_connection("127.0.0.1", PORT))


async def fill_warren():
    """Returns a player in each of the server's places."""
    players = []
    for name in NAMES[:SEATS]:
        players.append(await connect())
        await players[-1].join(name)
    return players

#!/usr/bin/env python3
"""Fills the built server with players who get caught as often as they can, for longer than the
foxes remember, while one more floods it with commands and reads nothing. Then they fill the foxes'
memories with rumours, and all get caught again, and stall."""
import asyncio, os, random, re, socket, string, subprocess, time

PORT = int(os.environ["PORT"])
SEATS, SPEED, GAME_SECONDS = 200, 25, 400
MEETINGS_REMEMBERED = 15
FOXES = ["reynard", "tod", "vesper", "rufus"]


class Player:
    async def join(self, number):
        self.reader, self.writer = await asyncio.open_connection("127.0.0.1", PORT)
        name = "bun" + "".join(string.ascii_lowercase[int(digit)] for digit in str(number))
        await self.ask(name, "Welcome")
        return self

    async def ask(self, command, pattern):
        """Sends a command, and returns the first line that matches."""
        self.writer.write(command.encode() + b"\n")
        while True:
            line = (await asyncio.wait_for(self.reader.readline(), 30)).decode()
            assert line, f"disconnected after {command}"
            if secret := re.search(r"at home in the (\w+)", line):
                self.home = secret[1]
            if re.search(pattern, line):
                return line

    async def play(self, end):
        captures = 0
        while time.monotonic() < end:
            await self.ask(f"raid {random.choice(FOXES)} 10", "SNAP")
            captures += 1
            trick = random.choice(["beg", "boast", "shrug"])
            if "Home" in await self.ask(f"{trick} {self.home}", "Home sweet|back in play"):
                await self.ask(random.choice(["bolt", "howl"]), "bring home|back in play")
            if random.random() < 0.2:
                await self.ask("spy", "creep away")
            if random.random() < 0.2:
                await self.ask("dig", "burrow is ready")
        return captures

    async def whisper(self):
        for _ in range(MEETINGS_REMEMBERED):
            trick = random.choice(["beg", "boast", "shrug"])
            await self.ask(f"whisper {trick} {self.home}", "hear your rumour")
        await self.ask(f"raid {random.choice(FOXES)} 10", "SNAP")
        await self.ask("stall", "You now have")
        await self.ask("stall", "stalled already")
        thrown = await self.ask("hush", "flings you")
        assert "I know what makes you howl" in thrown and self.home in thrown, thrown
        await self.ask("bolt", "bring home 10 carrots")


async def main():
    players = [await Player().join(number) for number in range(SEATS)]
    with socket.create_connection(("127.0.0.1", PORT), 30) as latecomer:
        assert b"full" in latecomer.recv(100)

    flooder = players.pop()
    flooder.writer.write(b"look\nwho\n" * 100_000)
    end = time.monotonic() + GAME_SECONDS / SPEED
    captures = await asyncio.gather(*(player.play(end) for player in players))
    assert min(captures) >= 2, captures
    print(f"{sum(captures)} captures")
    await asyncio.gather(*(player.whisper() for player in players))
    for player in players + [flooder]:
        player.writer.transport.abort()


options = ["--listen", f"127.0.0.1:{PORT}", "--speed", str(SPEED)]
server = subprocess.Popen([os.environ["PROGRAM"], *options], stdout=subprocess.PIPE)
try:
    assert server.stdout.readline().startswith(b"listening")
    asyncio.run(main())
    server.terminate()
    assert server.wait(10) == 0
finally:
    server.kill()

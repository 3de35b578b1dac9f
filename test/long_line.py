#!/usr/bin/env python3
"""Sends the built server very long lines, at the name prompt and from a captive. Each has to get one
refusal, and the server's memory mustn't grow with them."""
import os, re, socket, subprocess

PORT = int(os.environ["PORT"])
MILLION_SPACES = b" " * 1_000_000


def hear(pattern):
    """Reads up to the first line that matches."""
    while not (found := re.search(pattern, line := replies.readline())):
        assert line, f"disconnected before {pattern}"
    return found


def send_long_line(millions):
    connection.sendall(b"beg scree")
    for _ in range(millions):
        connection.sendall(MILLION_SPACES)
    connection.sendall(b"quit\n")
    assert replies.readline() == b"That line was too long.\n"


def peak_kilobytes():
    with open(f"/proc/{server.pid}/status") as status:
        return int(re.search(r"VmHWM:\s*(\d+)", status.read())[1])


options = ["--listen", f"127.0.0.1:{PORT}"]
server = subprocess.Popen([os.environ["PROGRAM"], *options], stdout=subprocess.PIPE)
try:
    assert server.stdout.readline().startswith(b"listening")
    connection = socket.create_connection(("127.0.0.1", PORT), 30)
    replies = connection.makefile("rb")
    hear(b"your name")
    at_first = peak_kilobytes()

    send_long_line(100)
    connection.sendall(b"Hazel\nraid manor 10\n")
    home = hear(rb"at home in the (\w+),")[1]
    hear(b"Type stall")
    send_long_line(10)
    send_long_line(100)
    connection.sendall(b"look\nbeg " + home + b"\nbolt\n")
    assert replies.readline().startswith(b"Reynard is waiting for you")
    hear(b"You bring home 10 carrots")

    growth = peak_kilobytes() - at_first
    print(f"the server grew by {growth} KB")
    assert growth < 8_000
finally:
    server.kill()

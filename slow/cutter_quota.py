#!/usr/bin/env python3
"""Loads the million cutters that a mill may ever have, and then asks for one more.

Run it by hand, after `stet build`:  slow/cutter_quota.py tmp/main
"""
import socket
import subprocess
import sys
import tempfile
import time
from concurrent.futures import ThreadPoolExecutor

QUOTA = 1_000_000
POCKETS = 24
KIND = "ball".ljust(64, "x")  # The longest name makes the largest scrap list.


def start_server(data):
    server = subprocess.Popen(
        [sys.argv[1], "--listen", "127.0.0.1:0", "--data", data,
         "--speed", "1000000", "--flawed", "0"],
        stdout=subprocess.PIPE)
    return server, int(server.stdout.readline().rsplit(b":", 1)[1])


class Client:
    def __init__(self, port):
        self.socket = socket.create_connection(("127.0.0.1", port), timeout=300)
        self.replies = self.socket.makefile("r")

    def ask_all(self, requests):
        self.socket.sendall("".join(request + "\n" for request in requests).encode())
        return [self.replies.readline().rstrip("\n") for _ in requests]

    def ask(self, request):
        return self.ask_all([request])[0]

    def listing(self, request):
        count = int(self.ask(request).removeprefix("OK "))
        return [self.replies.readline().rstrip("\n") for _ in range(count)]


def load_until_refused(port, pocket):
    """Loads and removes cutters in one pocket, and returns the numbers that they were given."""
    client, numbers = Client(port), []
    while True:
        replies = client.ask_all([f"LOAD {pocket} {KIND} 100", f"REMOVE {pocket}"] * 100)
        for loaded, removed in zip(replies[::2], replies[1::2]):
            if loaded.startswith("ERR full "):
                assert removed.startswith("ERR empty "), removed
                return numbers
            assert loaded.startswith("OK ") and removed == "OK", (loaded, removed)
            numbers.append(int(loaded[3:]))


def main(data):
    server, port = start_server(data)
    try:
        # The first cutter stays in the mill, and will snap on its first cut.
        setup = ["DISC w wax", "LOAD 1 flat 100", "BREAK 1 0"]
        assert Client(port).ask_all(setup) == ["OK", "OK 1", "OK"]

        began = time.monotonic()
        with ThreadPoolExecutor(POCKETS - 1) as pool:
            batches = pool.map(lambda p: load_until_refused(port, p), range(2, POCKETS + 1))
            assert sorted(sum(batches, [])) == list(range(2, QUOTA + 1))
        print(f"reached the quota in {time.monotonic() - began:.0f} s")

        # The mill still works, and the scrap list has room for the last cutter.
        client = Client(port)
        night = ["JOB crown finish:w:flat:10", "START", "WAIT 60"]
        assert client.ask_all(night) == ["OK 1", "OK", "OK idle"]

        server.kill()
        server.wait()
        began = time.monotonic()
        server, port = start_server(data)
        print(f"restarted in {time.monotonic() - began:.1f} s")

        client = Client(port)
        assert client.ask("LOAD 1 flat 100").startswith("ERR full ")
        assert "replace pocket 1 flat broken" in client.listing("REPORT")
        assert client.listing("CUTTERS") == []
        for after in range(0, QUOTA, 1000):
            numbers = [int(line.split()[1]) for line in client.listing(f"SCRAP {after}")]
            assert numbers == list(range(after + 1, after + 1001))
        assert client.listing(f"SCRAP {QUOTA}") == []

        server.terminate()
        assert server.wait(30) == 0
    finally:
        server.kill()


with tempfile.TemporaryDirectory() as folder:
    main(f"{folder}/data")

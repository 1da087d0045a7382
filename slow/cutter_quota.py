#!/usr/bin/env python3
"""Loads the million cutters that a mill may ever have, and then asks for one more.

Run it by hand, after `stet build`:  slow/cutter_quota.py tmp/main
"""
import pathlib
import sys
import tempfile
import time
from concurrent.futures import ThreadPoolExecutor

sys.path.insert(0, str(pathlib.Path(__file__).resolve().parent.parent / "test"))
import mill

QUOTA = 1_000_000
POCKETS = 24
KIND = mill.longest_name("ball")  # It makes the largest scrap list.


def start_server(data):
    return mill.running(data, program=sys.argv[1], speed=1_000_000)


def load_until_refused(server, pocket):
    """Loads and removes cutters in one pocket, and returns the numbers that they were given."""
    client, numbers = server.connect(), []
    while True:
        replies = client.ask_all([f"LOAD {pocket} {KIND} 100", f"REMOVE {pocket}"] * 100)
        for loaded, removed in zip(replies[::2], replies[1::2]):
            if loaded.startswith("ERR full "):
                assert removed.startswith("ERR empty "), removed
                return numbers
            assert loaded.startswith("OK ") and removed == "OK", (loaded, removed)
            numbers.append(int(loaded[3:]))


def main(data):
    with start_server(data) as server:
        # The first cutter stays in the mill, and will snap on its first cut.
        setup = ["DISC w wax", "LOAD 1 flat 100", "BREAK 1 0"]
        assert server.connect().ask_all(setup) == ["OK", "OK 1", "OK"]

        began = time.monotonic()
        with ThreadPoolExecutor(POCKETS - 1) as pool:
            batches = pool.map(lambda p: load_until_refused(server, p), range(2, POCKETS + 1))
            assert sorted(sum(batches, [])) == list(range(2, QUOTA + 1))
        print(f"reached the quota in {time.monotonic() - began:.0f} s")

        # The mill still works, and the scrap list has room for the last cutter.
        client = server.connect()
        night = ["JOB crown finish:w:flat:10", "START", "WAIT 60"]
        assert client.ask_all(night) == ["OK 1", "OK", "OK idle"]

    began = time.monotonic()
    with start_server(data) as server:
        print(f"restarted in {time.monotonic() - began:.1f} s")

        client = server.connect()
        assert client.ask("LOAD 1 flat 100").startswith("ERR full ")
        assert "replace pocket 1 flat broken" in client.listing("REPORT")
        assert client.listing("CUTTERS") == []
        for after in range(0, QUOTA, 1000):
            numbers = [int(line.split()[1]) for line in client.listing(f"SCRAP {after}")]
            assert numbers == list(range(after + 1, after + 1001))
        assert client.listing(f"SCRAP {QUOTA}") == []

        server.shut_down(30)


with tempfile.TemporaryDirectory() as folder:
    main(f"{folder}/data")

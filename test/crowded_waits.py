#!/usr/bin/env python3
"""Crowds the built server with WAITs, under a limit of 1,024 open files, and then stops the mill.
"""
import contextlib
import itertools
import tempfile
import time

import mill
from mill import Client

OPEN_FILES = 1024
CROWD = 900
PLACES = 256


def expect(got, wanted):
    assert got == wanted, f"got {got!r}, and wanted {wanted!r}"


@contextlib.contextmanager
def mill_in_long_pass(memory="2G"):
    data = tempfile.mkdtemp(dir=".")
    with mill.running(data, timeout=30, memory=memory, open_files=OPEN_FILES) as server:
        client = server.connect()
        for request in ["DISC c cocr", "LOAD 1 ball 2000000", "JOB bar finish:c:ball:120000",
                        "START", "WAIT 1"]:
            client.ask_ok(request)
        client.hang_up()
        yield server


def abandoned_waits_leave_room_for_stop():
    with mill_in_long_pass() as server:
        for _ in range(CROWD):
            client = server.connect()
            client.send("WAIT 3600")
            client.hang_up()
        expect(server.connect().ask("STOP"), "OK")


def any_crowd_leaves_room_for_stop(leave, waits, memory):
    """Each client sends that many WAITs together. Less memory means fewer connections."""
    print(f"{leave.__name__} after {waits} WAITs, in {memory}", flush=True)
    with mill_in_long_pass(memory) as server:
        crowd = []
        for _ in range(CROWD):
            client = server.connect()
            client.send("WAIT 0", *["WAIT 3600"] * waits)
            expect(client.read(), "OK working")
            leave(client)
            crowd.append(client)
        expect(server.connect().ask("STOP"), "OK")


def fill_every_place(server):
    """The reply to WAIT 0 is sent as the next WAIT begins to wait."""
    crowd = [server.connect() for _ in range(PLACES)]
    for client in crowd:
        expect(client.ask("WAIT 0\nWAIT 3600"), "OK working")
    assert server.connect().ask("WAIT 1").startswith("ERR full ")
    return crowd


def a_reset_frees_a_place_and_a_half_close_keeps_it():
    with mill_in_long_pass() as server:
        for client in fill_every_place(server):
            client.reset()
        time.sleep(2)

        crowd = fill_every_place(server)
        for client in crowd:
            client.finish_sending()
        time.sleep(2)
        assert server.connect().ask("WAIT 1").startswith("ERR full ")
        expect(server.connect().ask("STOP"), "OK")
        for client in crowd:
            expect(client.read(), "OK stopped")


abandoned_waits_leave_room_for_stop()
for case in itertools.product(
        [Client.hang_up, Client.reset, Client.finish_sending], [1, 20], ["2G", "256M", "64M"]):
    any_crowd_leaves_room_for_stop(*case)
a_reset_frees_a_place_and_a_half_close_keeps_it()

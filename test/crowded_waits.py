#!/usr/bin/env python3
"""Crowds the built server with WAITs, under a limit of 1,024 open files, and then stops the mill.

The test runner sets PROGRAM and PORT.
"""
import contextlib
import itertools
import os
import resource
import socket
import struct
import subprocess
import tempfile
import time

PORT = int(os.environ["PORT"])
OPEN_FILES = 1024
CROWD = 900
PLACES = 256


class Client:
    def __init__(self):
        self.socket = socket.create_connection(("127.0.0.1", PORT), timeout=30)
        self.replies = self.socket.makefile("r")

    def send(self, request):
        self.socket.sendall(f"{request}\n".encode())

    def read(self):
        return self.replies.readline().rstrip("\n")

    def ask(self, request):
        self.send(request)
        return self.read()

    def hang_up(self):
        self.replies.close()
        self.socket.close()

    def reset(self):
        self.socket.setsockopt(socket.SOL_SOCKET, socket.SO_LINGER, struct.pack("ii", 1, 0))
        self.hang_up()

    def finish_sending(self):
        self.socket.shutdown(socket.SHUT_WR)


def expect(got, wanted):
    assert got == wanted, f"got {got!r}, and wanted {wanted!r}"


@contextlib.contextmanager
def mill_in_long_pass(memory="2G"):
    server = subprocess.Popen(
        [os.environ["PROGRAM"], "--listen", f"127.0.0.1:{PORT}", "--flawed", "0",
         "--data", tempfile.mkdtemp(dir=".")],
        stdout=subprocess.PIPE,
        env={**os.environ, "STET_MEMORY": memory},
        preexec_fn=lambda: resource.setrlimit(resource.RLIMIT_NOFILE, (OPEN_FILES, OPEN_FILES)))
    try:
        assert server.stdout.readline().startswith(b"listening on ")
        client = Client()
        for request in ["DISC c cocr", "LOAD 1 ball 2000000", "JOB bar finish:c:ball:120000",
                        "START", "WAIT 1"]:
            assert client.ask(request).startswith("OK"), request
        client.hang_up()
        yield
    finally:
        server.kill()
        server.wait()


def abandoned_waits_leave_room_for_stop():
    with mill_in_long_pass():
        for _ in range(CROWD):
            client = Client()
            client.send("WAIT 3600")
            client.hang_up()
        expect(Client().ask("STOP"), "OK")


def any_crowd_leaves_room_for_stop(leave, waits, memory):
    """Each client sends that many WAITs together. Less memory means fewer connections."""
    print(f"{leave.__name__} after {waits} WAITs, in {memory}", flush=True)
    with mill_in_long_pass(memory):
        crowd = []
        for _ in range(CROWD):
            client = Client()
            client.send("\n".join(["WAIT 0"] + ["WAIT 3600"] * waits))
            expect(client.read(), "OK working")
            leave(client)
            crowd.append(client)
        expect(Client().ask("STOP"), "OK")


def fill_every_place():
    """The reply to WAIT 0 is sent as the next WAIT begins to wait."""
    crowd = [Client() for _ in range(PLACES)]
    for client in crowd:
        expect(client.ask("WAIT 0\nWAIT 3600"), "OK working")
    assert Client().ask("WAIT 1").startswith("ERR full ")
    return crowd


def a_reset_frees_a_place_and_a_half_close_keeps_it():
    with mill_in_long_pass():
        for client in fill_every_place():
            client.reset()
        time.sleep(2)

        crowd = fill_every_place()
        for client in crowd:
            client.finish_sending()
        time.sleep(2)
        assert Client().ask("WAIT 1").startswith("ERR full ")
        expect(Client().ask("STOP"), "OK")
        for client in crowd:
            expect(client.read(), "OK stopped")


abandoned_waits_leave_room_for_stop()
for case in itertools.product(
        [Client.hang_up, Client.reset, Client.finish_sending], [1, 20], ["2G", "256M", "64M"]):
    any_crowd_leaves_room_for_stop(*case)
a_reset_frees_a_place_and_a_half_close_keeps_it()

#!/usr/bin/env python3
"""Crowds the built server with WAITs, under a limit of 1,024 open files, and then stops the mill.

The test runner sets PROGRAM and PORT.
"""
import contextlib
import os
import resource
import socket
import subprocess
import tempfile

PORT = int(os.environ["PORT"])
OPEN_FILES = 1024
CROWD = 900


class Client:
    def __init__(self):
        self.socket = socket.create_connection(("127.0.0.1", PORT), timeout=30)
        self.replies = self.socket.makefile("r")

    def send(self, request):
        self.socket.sendall(f"{request}\n".encode())

    def read(self):
        return self.replies.readline().rstrip("\n")

    def ask(self, request):
        self.send(request)
        return self.read()

    def hang_up(self):
        self.replies.close()
        self.socket.close()


def expect(got, wanted):
    assert got == wanted, f"got {got!r}, and wanted {wanted!r}"


@contextlib.contextmanager
def mill_in_long_pass():
    server = subprocess.Popen(
        [os.environ["PROGRAM"], "--listen", f"127.0.0.1:{PORT}", "--flawed", "0",
         "--data", tempfile.mkdtemp(dir=".")],
        stdout=subprocess.PIPE,
        preexec_fn=lambda: resource.setrlimit(resource.RLIMIT_NOFILE, (OPEN_FILES, OPEN_FILES)))
    try:
        assert server.stdout.readline().startswith(b"listening on ")
        client = Client()
        for request in ["DISC c cocr", "LOAD 1 ball 2000000", "JOB bar finish:c:ball:120000",
                        "START", "WAIT 1"]:
            assert client.ask(request).startswith("OK"), request
        client.hang_up()
        yield
    finally:
        server.kill()
        server.wait()


def abandoned_waits_leave_room_for_stop():
    with mill_in_long_pass():
        for _ in range(CROWD):
            client = Client()
            client.send("WAIT 3600")
            client.hang_up()
        expect(Client().ask("STOP"), "OK")


abandoned_waits_leave_room_for_stop()

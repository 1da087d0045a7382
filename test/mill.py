"""Starts the built server and talks to it, for the scripts in test/ and slow/."""
import contextlib
import os
import resource
import socket
import struct
import subprocess


class Server:
    def __init__(self, process, port, timeout):
        self.process = process
        self.port = port
        self.timeout = timeout

    def connect(self):
        return Client(self.port, self.timeout)

    def shut_down(self, seconds):
        """Sends SIGTERM, after which it has that long to exit cleanly."""
        self.process.terminate()
        assert self.process.wait(seconds) == 0


@contextlib.contextmanager
def running(data, *, program=None, timeout=300, memory=None, open_files=None, **options):
    """Runs a server with no flawed cutters on that folder, and kills it when the block ends.

    The test runner sets PROGRAM and PORT. Without it, pass `program`, and any free port is used.
    `timeout` is how many seconds clients wait for a reply. The other options are the server's own,
    as in `check_every=1000`.
    """
    command = [program or os.environ["PROGRAM"], "--data", data, "--flawed", "0",
               "--listen", f"127.0.0.1:{os.environ.get('PORT', 0)}"]
    for name, value in options.items():
        command += [f"--{name.replace('_', '-')}", str(value)]

    def limit_files():
        resource.setrlimit(resource.RLIMIT_NOFILE, (open_files, open_files))

    process = subprocess.Popen(
        command,
        stdout=subprocess.PIPE,
        env={**os.environ, "STET_MEMORY": memory} if memory else None,
        preexec_fn=limit_files if open_files else None)
    try:
        greeting = process.stdout.readline()
        assert greeting.startswith(b"listening on "), greeting
        yield Server(process, int(greeting.rsplit(b":", 1)[1]), timeout)
    finally:
        process.kill()
        process.wait()


class Client:
    def __init__(self, port, timeout):
        self.socket = socket.create_connection(("127.0.0.1", port), timeout)
        self.replies = self.socket.makefile("r")

    def send(self, *requests):
        self.socket.sendall("".join(f"{request}\n" for request in requests).encode())

    def read(self):
        return self.replies.readline().rstrip("\n")

    def ask(self, request):
        self.send(request)
        return self.read()

    def ask_all(self, requests):
        """Sends the requests together, and returns a line of reply for each."""
        self.send(*requests)
        return [self.read() for _ in requests]

    def ask_ok(self, request):
        """Sends a request that has to succeed, and returns what follows the OK."""
        reply = self.ask(request)
        assert reply.startswith("OK"), f"{request[:80]} got {reply!r}"
        return reply[3:]

    def listing(self, request):
        return [self.read() for _ in range(int(self.ask_ok(request)))]

    def hang_up(self):
        self.replies.close()
        self.socket.close()

    def reset(self):
        self.socket.setsockopt(socket.SOL_SOCKET, socket.SO_LINGER, struct.pack("ii", 1, 0))
        self.hang_up()

    def finish_sending(self):
        self.socket.shutdown(socket.SHUT_WR)


def longest_name(word):
    return word.ljust(64, "x")

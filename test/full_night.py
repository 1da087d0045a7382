#!/usr/bin/env python3
"""Runs the built server through the largest night that its limits allow, with a kill partway.

The test runner sets PROGRAM and PORT.
"""
import os
import socket
import subprocess
import time
from concurrent.futures import ThreadPoolExecutor

PORT = int(os.environ["PORT"])
JOBS = 1000
DESIGNERS = 20


def start_server():
    server = subprocess.Popen(
        [os.environ["PROGRAM"], "--listen", f"127.0.0.1:{PORT}", "--data", "night",
         "--speed", "1000000", "--flawed", "0"],
        stdout=subprocess.PIPE)
    assert server.stdout.readline().startswith(b"listening on ")
    return server


class Client:
    def __init__(self):
        self.stream = socket.create_connection(("127.0.0.1", PORT), timeout=300).makefile("rw")

    def ask(self, request):
        self.stream.write(request + "\n")
        self.stream.flush()
        reply = self.stream.readline().rstrip("\n")
        assert reply.startswith("OK"), f"{request[:80]} got {reply!r}"
        return reply[3:]

    def listing(self, request):
        began = time.monotonic()
        lines = [self.stream.readline().rstrip("\n") for _ in range(int(self.ask(request)))]
        print(f"{request}: {len(lines)} lines in {time.monotonic() - began:.2f} s")
        return lines


def longest_name(word):
    return word.ljust(64, "x")


DISC = longest_name("disc")
KINDS = [longest_name("ball"), longest_name("fine")]


def submit_jobs(designer):
    operations = [f"rough:{DISC}:{kind}:10" for kind in KINDS for _ in range(6)]
    operations += [f"finish:{DISC}:{kind}:{20 + n}" for kind in KINDS for n in range(10)]
    client = Client()
    return [int(client.ask(f"JOB {longest_name(f'job-{n}-')} {' '.join(operations)}"))
            for n in range(designer, JOBS, DESIGNERS)]


def plan_with_every_job_rushed(client):
    """That's the slowest plan, and other clients mustn't have to wait for it."""
    names = [longest_name(f"job-{n}-") for n in reversed(range(JOBS))]
    for name in names:
        client.ask(f"RUSH {name}")

    with ThreadPoolExecutor(1) as pool:
        planning = pool.submit(Client().listing, "PLAN")
        time.sleep(0.1)
        client.ask("STOP")
        assert not planning.done()
        plan = planning.result(timeout=30)
    assert [line.split()[:2] for line in plan[:-1]] == [["done", name] for name in names]

    for name in names[JOBS // 10:]:
        client.ask(f"UNRUSH {name}")


def main():
    server = start_server()
    try:
        client = Client()
        client.ask(f"DISC {DISC} wax")
        for pocket in range(1, 25):
            client.ask(f"LOAD {pocket} {KINDS[pocket % 2]} 32000")
        for pocket in (1, 4):
            client.ask(f"BREAK {pocket} 20000")

        with ThreadPoolExecutor(DESIGNERS) as pool:
            ids = sum(pool.map(submit_jobs, range(DESIGNERS)), [])
        assert sorted(ids) == list(range(1, JOBS + 1))
        assert len(client.listing("REPORT")) == 2  # Nothing is short.
        assert len(client.listing("PLAN")) == JOBS + 1
        plan_with_every_job_rushed(client)

        client.ask("START")
        client.ask("WAIT 1")
        server.kill()
        server.wait()
        server = start_server()
        client = Client()
        assert client.ask("WAIT 280") == "idle"

        report = client.listing("REPORT")
        assert report[1] == f"jobs queued 0 unchecked 0 done {JOBS} skipped 0", report[1]
        assert [line.split()[2] for line in report if line.endswith(" broken")] == ["1", "4"]
        jobs = client.listing("JOBS")
        assert len(jobs) == JOBS
        assert sum(line.endswith(" rush") for line in jobs) == JOBS // 10
        assert len(client.listing("LOG")) == 1000

        cutters = client.listing("CUTTERS") + client.listing("SCRAP")
        assert sorted(int(line.split()[1]) for line in cutters) == list(range(1, 25))

        server.terminate()
        assert server.wait(10) == 0
    finally:
        server.kill()


main()

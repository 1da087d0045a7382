#!/usr/bin/env python3
"""Runs the built server through the largest night that its limits allow, with a kill partway.
Then renews the disc under a full queue.

The test runner sets PROGRAM and PORT.
"""
import os
import socket
import subprocess
import time
from concurrent.futures import ThreadPoolExecutor

PORT = int(os.environ["PORT"])
JOBS = 1000
DESIGNERS = 20


def start_server(data="night", speed=1_000_000, check_every=50_000):
    server = subprocess.Popen(
        [os.environ["PROGRAM"], "--listen", f"127.0.0.1:{PORT}", "--data", data,
         "--speed", str(speed), "--check-every", str(check_every), "--flawed", "0"],
        stdout=subprocess.PIPE)
    assert server.stdout.readline().startswith(b"listening on ")
    return server


class Client:
    def __init__(self):
        self.stream = socket.create_connection(("127.0.0.1", PORT), timeout=300).makefile("rw")

    def ask(self, request):
        self.stream.write(request + "\n")
        self.stream.flush()
        reply = self.stream.readline().rstrip("\n")
        assert reply.startswith("OK"), f"{request[:80]} got {reply!r}"
        return reply[3:]

    def listing(self, request):
        began = time.monotonic()
        lines = [self.stream.readline().rstrip("\n") for _ in range(int(self.ask(request)))]
        print(f"{request}: {len(lines)} lines in {time.monotonic() - began:.2f} s")
        return lines


def longest_name(word):
    return word.ljust(64, "x")


DISC = longest_name("disc")
KINDS = [longest_name("ball"), longest_name("fine")]


def submit_jobs(designer):
    operations = [f"rough:{DISC}:{kind}:10" for kind in KINDS for _ in range(6)]
    operations += [f"finish:{DISC}:{kind}:{20 + n}" for kind in KINDS for n in range(10)]
    client = Client()
    return [int(client.ask(f"JOB {longest_name(f'job-{n}-')} {' '.join(operations)}"))
            for n in range(designer, JOBS, DESIGNERS)]


def plan_with_every_job_rushed(client):
    """Other clients mustn't have to wait for the plan."""
    names = [longest_name(f"job-{n}-") for n in reversed(range(JOBS))]
    for name in names:
        client.ask(f"RUSH {name}")

    with ThreadPoolExecutor(1) as pool:
        planning = pool.submit(Client().listing, "PLAN")
        time.sleep(0.02)  # The plan takes about a third of a second.
        client.ask("STOP")
        assert not planning.done()
        plan = planning.result(timeout=30)
    assert [line.split()[:2] for line in plan[:-1]] == [["done", name] for name in names]

    for name in names[JOBS // 10:]:
        client.ask(f"UNRUSH {name}")


def run_full_night():
    server = start_server()
    try:
        client = Client()
        client.ask(f"DISC {DISC} wax")
        for pocket in range(1, 25):
            client.ask(f"LOAD {pocket} {KINDS[pocket % 2]} 32000")
        for pocket in (1, 4):
            client.ask(f"BREAK {pocket} 20000")

        with ThreadPoolExecutor(DESIGNERS) as pool:
            ids = sum(pool.map(submit_jobs, range(DESIGNERS)), [])
        assert sorted(ids) == list(range(1, JOBS + 1))
        assert len(client.listing("REPORT")) == 2  # Nothing is short.
        assert len(client.listing("PLAN")) == JOBS + 1
        plan_with_every_job_rushed(client)

        client.ask("START")
        client.ask("WAIT 1")
        server.kill()
        server.wait()
        server = start_server()
        client = Client()
        assert client.ask("WAIT 280") == "idle"

        report = client.listing("REPORT")
        assert report[1] == f"jobs queued 0 unchecked 0 done {JOBS} skipped 0", report[1]
        assert [line.split()[2] for line in report if line.endswith(" broken")] == ["1", "4"]
        jobs = client.listing("JOBS")
        assert len(jobs) == JOBS
        assert sum(line.endswith(" rush") for line in jobs) == JOBS // 10
        assert len(client.listing("LOG")) == 1000

        cutters = client.listing("CUTTERS") + client.listing("SCRAP")
        assert sorted(int(line.split()[1]) for line in cutters) == list(range(1, 25))

        server.terminate()
        assert server.wait(10) == 0
    finally:
        server.kill()


def renew_under_a_full_queue():
    """Every job but the last is all cut in the old blank, and a breakage is found after a kill."""
    def start(speed):
        return start_server("renewal", speed, check_every=1_000_000_000)

    server = start(speed=1_000_000)
    try:
        client = Client()
        client.ask(f"DISC {DISC} wax")
        client.ask("DISC c cocr")
        for pocket, kind in enumerate(KINDS + ["long"], 1):
            client.ask(f"LOAD {pocket} {kind} 1000000000")
        client.ask("BREAK 2 0")
        operations = f"rough:{DISC}:{KINDS[0]}:1 " * 31 + f"finish:{DISC}:{KINDS[1]}:1"
        for n in range(JOBS - 1):
            client.ask(f"JOB {longest_name(f'job-{n}-')} {operations}")
        client.ask("JOB last " + "rough:c:long:10000000 " * 12)  # It holds off the checks for 18 s.

        client.ask("START")
        while client.listing("JOBS")[-1] == "job last queued cut 0/12":
            time.sleep(0.5)
        client.ask(f"RENEW {DISC}")
        server.kill()
        server.wait()

        server = start(speed=1)
        client = Client()
        assert all(line.endswith(" unchecked cut 32/32") for line in client.listing("JOBS")[:-1])
        client.ask("STOP")
        assert all(line.endswith(" cut 0/32 doubted 32") for line in client.listing("JOBS")[:-1])
    finally:
        server.kill()


run_full_night()
renew_under_a_full_queue()

#!/usr/bin/env python3
"""Has the built server plan full queues, each within ten seconds, before and after a restart.

The test runner sets PROGRAM and PORT.
"""
import os
import random
import socket
import subprocess
import time

PORT = int(os.environ["PORT"])
JOBS = 1000
MAX_SECONDS = 10


class Mill:
    def __init__(self, data):
        self.server = subprocess.Popen(
            [os.environ["PROGRAM"], "--listen", f"127.0.0.1:{PORT}", "--data", data,
             "--flawed", "0"],
            stdout=subprocess.PIPE)

    def __enter__(self):
        assert self.server.stdout.readline().startswith(b"listening on ")
        self.stream = socket.create_connection(("127.0.0.1", PORT), MAX_SECONDS).makefile("rw")
        return self

    def __exit__(self, *_):
        self.server.kill()
        self.server.wait()

    def ask(self, request):
        self.stream.write(request + "\n")
        self.stream.flush()
        reply = self.stream.readline().rstrip("\n")
        assert reply.startswith("OK"), f"{request[:80]} got {reply!r}"
        return reply[3:]

    def plan(self):
        began = time.monotonic()
        lines = [self.stream.readline().rstrip("\n") for _ in range(int(self.ask("PLAN")))]
        seconds = time.monotonic() - began
        print(f"  planned in {seconds:.2f} s")
        assert seconds < MAX_SECONDS
        return lines


def plan_full_queue(title, setup, operations, rushed):
    """Queues the same operations as every job, rushes those numbers, and returns the plan."""
    print(title, flush=True)
    with Mill(title) as mill:
        for request in setup:
            mill.ask(request)
        for n in range(JOBS):
            mill.ask(f"JOB j{n} {operations}")
        for n in rushed:
            mill.ask(f"RUSH j{n}")
        plan = mill.plan()

    with Mill(title) as mill:
        assert mill.plan() == plan
    assert len(plan) == JOBS + 1
    return plan


def plan_with_short_names():
    setup = ["DISC w wax", "LOAD 1 ball 900000000"]
    plan = plan_full_queue("roughing", setup, "rough:w:ball:3000 " * 32, range(JOBS))
    assert plan[-1] == "idle in 544:27:40"

    setup = ["DISC d wax"] + [f"LOAD {n} k{n} 10000000" for n in range(1, 5)]
    operations = "finish:d:k1:100 finish:d:k2:100 finish:d:k3:100 finish:d:k4:100 " * 8
    plan = plan_full_queue("finishing", setup, operations, range(JOBS))
    assert plan[-1] == "idle in 185:50:45"


def plan_drawn_queue(rng, name_size, rushes):
    disc = "d" * name_size
    kinds = [chr(ord("a") + n) * name_size for n in range(rng.randint(4, 24))]
    setup = [f"DISC {disc} wax"] + [f"LOAD {n} {kind} 1000000000" for n, kind in enumerate(kinds, 1)]
    operations = " ".join(
        f"{rng.choice(['rough', 'finish'])}:{disc}:{kinds[at % len(kinds)]}:{rng.randint(1, 5000)}"
        for at in range(32))
    rushed = rng.sample(range(JOBS), rushes)
    plan = plan_full_queue(f"{name_size} letters, {rushes} rushed", setup, operations, rushed)
    assert [line.split()[:2] for line in plan[:rushes]] == [["done", f"j{n}"] for n in rushed]


def plan_whatever_the_names_and_rush_marks():
    rng = random.Random(1)
    for name_size in (1, 8, 16, 64):
        for rushes in (0, rng.randint(1, JOBS - 1), JOBS):
            plan_drawn_queue(rng, name_size, rushes)


plan_whatever_the_names_and_rush_marks()
plan_with_short_names()

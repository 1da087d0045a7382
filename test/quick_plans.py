#!/usr/bin/env python3
"""Has the built server plan full queues, each within ten seconds, before and after a restart."""
import random
import time

import mill

JOBS = 1000
MAX_SECONDS = 10


def timed_plan(client):
    began = time.monotonic()
    lines = client.listing("PLAN")
    seconds = time.monotonic() - began
    print(f"  planned in {seconds:.2f} s")
    assert seconds < MAX_SECONDS
    return lines


def plan_full_queue(title, setup, operations, rushed):
    """Queues the same operations as every job, rushes those numbers, and returns the plan."""
    print(title, flush=True)
    with mill.running(title, timeout=MAX_SECONDS) as server:
        client = server.connect()
        for request in setup:
            client.ask_ok(request)
        for n in range(JOBS):
            client.ask_ok(f"JOB j{n} {operations}")
        for n in rushed:
            client.ask_ok(f"RUSH j{n}")
        plan = timed_plan(client)

    with mill.running(title, timeout=MAX_SECONDS) as server:
        assert timed_plan(server.connect()) == plan
    assert len(plan) == JOBS + 1
    return plan


def plan_with_short_names():
    setup = ["DISC w wax", "LOAD 1 ball 900000000"]
    plan = plan_full_queue("roughing", setup, "rough:w:ball:3000 " * 32, range(JOBS))
    assert plan[-1] == "idle in 544:27:40"

    setup = ["DISC d wax"] + [f"LOAD {n} k{n} 10000000" for n in range(1, 5)]
    operations = "finish:d:k1:100 finish:d:k2:100 finish:d:k3:100 finish:d:k4:100 " * 8
    plan = plan_full_queue("finishing", setup, operations, range(JOBS))
    assert plan[-1] == "idle in 185:50:45"


def plan_drawn_queue(rng, name_size, rushes):
    disc = "d" * name_size
    kinds = [chr(ord("a") + n) * name_size for n in range(rng.randint(4, 24))]
    setup = [f"DISC {disc} wax"] + [f"LOAD {n} {kind} 1000000000" for n, kind in enumerate(kinds, 1)]
    operations = " ".join(
        f"{rng.choice(['rough', 'finish'])}:{disc}:{kinds[at % len(kinds)]}:{rng.randint(1, 5000)}"
        for at in range(32))
    rushed = rng.sample(range(JOBS), rushes)
    plan = plan_full_queue(f"{name_size} letters, {rushes} rushed", setup, operations, rushed)
    assert [line.split()[:2] for line in plan[:rushes]] == [["done", f"j{n}"] for n in rushed]


def plan_whatever_the_names_and_rush_marks():
    rng = random.Random(1)
    for name_size in (1, 8, 16, 64):
        for rushes in (0, rng.randint(1, JOBS - 1), JOBS):
            plan_drawn_queue(rng, name_size, rushes)


plan_whatever_the_names_and_rush_marks()
plan_with_short_names()

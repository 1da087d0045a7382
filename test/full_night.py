#!/usr/bin/env python3
"""Runs the built server through the largest night that its limits allow, with a kill partway.
Then renews the disc under a full queue.
"""
import time
from concurrent.futures import ThreadPoolExecutor

import mill
from mill import longest_name

JOBS = 1000
DESIGNERS = 20
FASTEST = 1_000_000
UNNOTICED_SECONDS = 0.05

DISC = longest_name("disc")
KINDS = [longest_name("ball"), longest_name("fine")]


def submit_jobs(server, designer):
    operations = [f"rough:{DISC}:{kind}:10" for kind in KINDS for _ in range(6)]
    operations += [f"finish:{DISC}:{kind}:{20 + n}" for kind in KINDS for n in range(10)]
    client = server.connect()
    return [int(client.ask_ok(f"JOB {longest_name(f'job-{n}-')} {' '.join(operations)}"))
            for n in range(designer, JOBS, DESIGNERS)]


def plan_holds_nobody_up(server, client):
    """Sends one STOP after another for as long as a plan takes, and times them.

    If the plan held up the server, one would wait for nearly all of it. A wait that's too short to
    notice is fine, however quick the plan is.
    """
    longest_wait = 0
    began = time.monotonic()
    with ThreadPoolExecutor(1) as pool:
        planning = pool.submit(server.connect().listing, "PLAN")
        while not planning.done():
            asked = time.monotonic()
            client.ask_ok("STOP")
            longest_wait = max(longest_wait, time.monotonic() - asked)
        assert len(planning.result()) == JOBS + 1

    seconds = time.monotonic() - began
    print(f"planned in {seconds:.3f} s, and the slowest STOP took {longest_wait:.3f} s")
    assert seconds < 30
    return longest_wait < max(seconds / 2, UNNOTICED_SECONDS)


def plan_with_every_job_rushed(server, client):
    names = [longest_name(f"job-{n}-") for n in reversed(range(JOBS))]
    for name in names:
        client.ask_ok(f"RUSH {name}")

    plan = client.listing("PLAN")
    assert [line.split()[:2] for line in plan[:-1]] == [["done", name] for name in names]

    # A busy machine may delay a STOP once, but a plan that's in its way does so every time.
    assert any(plan_holds_nobody_up(server, client) for _ in range(3))

    for name in names[JOBS // 10:]:
        client.ask_ok(f"UNRUSH {name}")


def run_full_night():
    with mill.running("night", speed=FASTEST) as server:
        client = server.connect()
        client.ask_ok(f"DISC {DISC} wax")
        for pocket in range(1, 25):
            client.ask_ok(f"LOAD {pocket} {KINDS[pocket % 2]} 32000")
        for pocket in (1, 4):
            client.ask_ok(f"BREAK {pocket} 20000")

        with ThreadPoolExecutor(DESIGNERS) as pool:
            ids = sum(pool.map(lambda n: submit_jobs(server, n), range(DESIGNERS)), [])
        assert sorted(ids) == list(range(1, JOBS + 1))
        assert len(client.listing("REPORT")) == 2  # Nothing is short.
        assert len(client.listing("PLAN")) == JOBS + 1
        plan_with_every_job_rushed(server, client)

        client.ask_ok("START")
        client.ask_ok("WAIT 1")

    with mill.running("night", speed=FASTEST) as server:
        client = server.connect()
        assert client.ask_ok("WAIT 280") == "idle"

        report = client.listing("REPORT")
        assert report[1] == f"jobs queued 0 unchecked 0 done {JOBS} skipped 0", report[1]
        assert [line.split()[2] for line in report if line.endswith(" broken")] == ["1", "4"]
        jobs = client.listing("JOBS")
        assert len(jobs) == JOBS
        assert sum(line.endswith(" rush") for line in jobs) == JOBS // 10
        assert len(client.listing("LOG")) == 1000

        cutters = client.listing("CUTTERS") + client.listing("SCRAP")
        assert sorted(int(line.split()[1]) for line in cutters) == list(range(1, 25))

        server.shut_down(10)


def renew_under_a_full_queue():
    """Every job but the last is all cut in the old blank, and a breakage is found after a kill."""
    def start(speed):
        return mill.running("renewal", speed=speed, check_every=1_000_000_000)

    with start(speed=FASTEST) as server:
        client = server.connect()
        client.ask_ok(f"DISC {DISC} wax")
        client.ask_ok("DISC c cocr")
        for pocket, kind in enumerate(KINDS + ["long"], 1):
            client.ask_ok(f"LOAD {pocket} {kind} 1000000000")
        client.ask_ok("BREAK 2 0")
        operations = f"rough:{DISC}:{KINDS[0]}:1 " * 31 + f"finish:{DISC}:{KINDS[1]}:1"
        for n in range(JOBS - 1):
            client.ask_ok(f"JOB {longest_name(f'job-{n}-')} {operations}")
        # This job holds off the checks for 18 s.
        client.ask_ok("JOB last " + "rough:c:long:10000000 " * 12)

        client.ask_ok("START")
        while client.listing("JOBS")[-1] == "job last queued cut 0/12":
            time.sleep(0.5)
        client.ask_ok(f"RENEW {DISC}")

    with start(speed=1) as server:
        client = server.connect()
        assert all(line.endswith(" unchecked cut 32/32") for line in client.listing("JOBS")[:-1])
        client.ask_ok("STOP")
        assert all(line.endswith(" cut 0/32 doubted 32") for line in client.listing("JOBS")[:-1])


run_full_night()
renew_under_a_full_queue()

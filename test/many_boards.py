#!/usr/bin/env python3
"""Racks post 1,000 serials at a time, while 100,000 boards are listed, counted and repaired.

Nothing may be refused, and each board has to end up with the right status.
"""
import itertools
import random
import threading
from concurrent.futures import ThreadPoolExecutor

import lab

RACKS, LOTS, BUSY_LOTS, FAILING = 4, 100, 12, 50
STATUSES = ["scrapped", "held", "rework", "untested", "clear"]

with lab.server() as admin:
    racks = admin.add_racks(RACKS, 1000)

    def post(rack, lot, failing=0):
        """Posts a lot's boards in any order. The first `failing` of them are too hot."""
        order = random.sample(range(1000), 1000)
        racks[rack].post(lab.reading(at + 1, 90000 * (at < failing), serial=f"L{lot}-{at}") for at in order)

    def boards(filters):
        return admin.items(f"/boards?limit=500&{filters}")

    def count():
        counts = admin.call("GET", "/yield?product=PSU")
        assert sum(counts[status] for status in STATUSES) == counts["boards"], counts
        assert counts["boards"] % 1000 == 0, counts  # A post is counted whole or not at all.
        return counts

    with ThreadPoolExecutor(RACKS) as pool:
        list(pool.map(lambda lot: post(lot % RACKS, lot), range(LOTS)))

    # Each rack has new boards fail, and all of them post one old lot, each in its own order.
    def run_rack(rack):
        for lot in range(LOTS + rack, LOTS + BUSY_LOTS, RACKS):
            post(rack, lot, FAILING)
            post(rack, 0)

    repaired = []

    def repair_one():
        for failure in admin.call("GET", "/queues/1/failures?limit=1")["items"]:
            admin.close(failure["id"], verdict="rework")
            [board] = boards(f"serial={failure['serial']}")
            assert admin.call("POST", f"/boards/{board['id']}/repair")["status"] == "untested"
            repaired.append(board["serial"])

    is_over = threading.Event()

    def repeat(work):
        while not is_over.wait(0.05):
            work()

    def list_some():
        assert list(boards("status=scrapped")) == []
        assert len(list(itertools.islice(boards("product=PSU"), 1000))) == 1000

    with ThreadPoolExecutor(RACKS + 5) as pool:
        leads = [pool.submit(repeat, work) for work in [count, count, list_some, list_some, repair_one]]
        try:
            list(pool.map(run_rack, range(RACKS)))
        finally:
            is_over.set()

    for lead in leads:
        lead.result()

    total, failed = (LOTS + BUSY_LOTS) * 1000, BUSY_LOTS * FAILING
    assert count() == {
        "boards": total,
        "scrapped": 0,
        "held": failed - len(repaired),
        "rework": 0,
        "untested": len(repaired),
        "clear": total - failed,
        "first_pass": total - failed,
    }
    listed = [(board["serial"], board["status"]) for board in boards("")]
    assert len(listed) == len(dict(listed)) == total
    assert {serial for serial, status in listed if status == "untested"} == set(repaired)
    print(f"{total} boards have the right status, and {len(repaired)} were repaired")

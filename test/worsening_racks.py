#!/usr/bin/env python3
"""Whole racks get hotter with every post, while their failures are claimed, closed and reopened.

Nothing may be refused, and each failure has to end up with its worst value, in the right queue.
"""
import json
import os
import time
from concurrent.futures import ThreadPoolExecutor

import lab

RACKS, SLOTS, REVIEWERS = 4, 1000, 3
TEMPS = range(81000, 91000, 1000)
port = int(os.environ["PORT"])

with lab.server(port) as admin:
    admin.call("PUT", "/products/PSU", lab.BAND)
    thermal = admin.call("POST", "/queues", {"name": "thermal"})["id"]
    rule = {"name": "hot", "condition": "temp_mc > 85000", "priority": 0, "queue_id": thermal}
    admin.call("POST", "/rules", rule)
    racks = [admin.add_rack(f"rack {at}", SLOTS) for at in range(RACKS)]

    def post(rack, temps):
        path, key = rack
        for temp_mc in temps:
            readings = [{"slot": at + 1, "product": "PSU", "temp_mc": temp_mc} for at in range(SLOTS)]
            lab.Client(port, key).call("POST", path, {"readings": readings})

    for rack in racks:
        post(rack, TEMPS[:1])

    ids = [int(row["id"]) for row in admin.backlog(1)]
    assert len(ids) == RACKS * SLOTS
    claimed, closed = {}, {}

    def reopen(failure_id):
        status, reply = admin.send("POST", f"/failures/{failure_id}/reopen")
        if status == 200:
            del claimed[failure_id], closed[failure_id]
        else:  # Its slot has already failed again.
            assert (status, json.loads(reply).get("code")) == (409, "has_unclosed_failure"), reply

    # The step spreads each reviewer's failures over all of the racks.
    def review(reviewer):
        for turn in range(reviewer, len(ids), REVIEWERS):
            if all(rack.done() for rack in posting):
                return
            failure_id = ids[turn * 1009 % len(ids)]
            claimed[failure_id] = admin.call("POST", f"/failures/{failure_id}/claim")["queue_id"]
            if turn % 2:
                closed[failure_id] = admin.call("POST", f"/failures/{failure_id}/close", {})
            if turn % 4 == 3:
                reopen(failure_id)
            time.sleep(0.05)

    with ThreadPoolExecutor(RACKS + REVIEWERS) as pool:
        posting = [pool.submit(post, rack, TEMPS[1:]) for rack in racks]
        for work in posting + [pool.submit(review, at) for at in range(REVIEWERS)]:
            work.result()

    for queue in [1, thermal]:
        for row in admin.backlog(queue):
            assert int(row["temp_mc"]) == TEMPS[-1], row
            assert queue == claimed.get(int(row["id"]), thermal), row
    for failure_id, failure in closed.items():
        assert admin.call("GET", f"/failures/{failure_id}") == failure

    unclosed = {int(row["id"]) for queue in [1, thermal] for row in admin.backlog(queue)}
    assert unclosed >= set(ids) - set(closed)
    print(f"{len(claimed)} were claimed and {len(closed)} closed while their racks got worse")

#!/usr/bin/env python3
"""Whole racks get hotter with every post, while their failures are claimed, closed and reopened.

Nothing may be refused, and each failure has to end up with its worst value, in the right queue.
"""
import json
import time
from concurrent.futures import ThreadPoolExecutor

import lab

RACKS, SLOTS, REVIEWERS = 4, 1000, 3
TEMPS = range(81000, 91000, 1000)

with lab.server() as admin:
    thermal = admin.add_queue("thermal")
    admin.add_rule(lab.HOT, thermal)
    racks = admin.add_racks(RACKS, SLOTS)

    def post(rack, temps):
        for temp_mc in temps:
            rack.post(lab.reading(at + 1, temp_mc) for at in range(SLOTS))

    for rack in racks:
        post(rack, TEMPS[:1])

    ids = [int(row["id"]) for row in admin.backlog(lab.DEFAULT_QUEUE)]
    assert len(ids) == RACKS * SLOTS
    claimed, closed = {}, {}

    def reopen(failure_id):
        status, reply = admin.send("POST", f"/failures/{failure_id}/reopen")
        if status == 200:
            del claimed[failure_id], closed[failure_id]
        else:  # Its slot has already failed again.
            assert (status, json.loads(reply).get("code")) == (409, "has_unclosed_failure"), reply

    # The step spreads each reviewer's failures over all of the racks.
    def review(reviewer):
        for turn in range(reviewer, len(ids), REVIEWERS):
            if all(rack.done() for rack in posting):
                return
            failure_id = ids[turn * 1009 % len(ids)]
            claimed[failure_id] = admin.call("POST", f"/failures/{failure_id}/claim")["queue_id"]
            if turn % 2:
                closed[failure_id] = admin.close(failure_id)
            if turn % 4 == 3:
                reopen(failure_id)
            time.sleep(0.05)

    with ThreadPoolExecutor(RACKS + REVIEWERS) as pool:
        posting = [pool.submit(post, rack, TEMPS[1:]) for rack in racks]
        for work in posting + [pool.submit(review, at) for at in range(REVIEWERS)]:
            work.result()

    for queue in [lab.DEFAULT_QUEUE, thermal]:
        for row in admin.backlog(queue):
            assert int(row["temp_mc"]) == TEMPS[-1], row
            assert queue == claimed.get(int(row["id"]), thermal), row
    for failure_id, failure in closed.items():
        assert admin.call("GET", f"/failures/{failure_id}") == failure

    unclosed = {int(row["id"]) for queue in [lab.DEFAULT_QUEUE, thermal] for row in admin.backlog(queue)}
    assert unclosed >= set(ids) - set(closed)
    print(f"{len(claimed)} were claimed and {len(closed)} closed while their racks got worse")

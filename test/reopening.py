#!/usr/bin/env python3
"""Failures are reopened just as their slots fail again.

Whether the database sees such a conflict hangs on which indexes it reads, so this needs real tables.
"""
import json
import time
from concurrent.futures import ThreadPoolExecutor

import lab

SLOTS = 200

with lab.server() as admin:
    rack = admin.add_rack("A", 1000)

    def post(lot, slots):
        rack.post(lab.reading(slot, 90000, serial=f"{lot}{slot}") for slot in slots)

    post("X", range(1, 1001))
    ids = {int(row["slot"]): row["id"] for row in admin.backlog(lab.DEFAULT_QUEUE)}
    for slot in range(1, SLOTS + 1):
        admin.close(ids[slot], verdict="pass")

    # The same board fails again in the odd slots, and another in the even ones.
    with ThreadPoolExecutor(1) as pool:
        for slot in range(1, SLOTS + 1):
            is_same = slot % 2 == 1
            posting = pool.submit(post, "X" if is_same else "Y", [slot])
            time.sleep(slot % 7 / 1000)
            status, reply = admin.send("POST", f"/failures/{ids[slot]}/reopen")
            posting.result()

            [board] = admin.call("GET", f"/boards?serial=X{slot}")["items"]
            assert board["status"] == "held", board
            if is_same and len(board["failure_ids"]) == 2:
                assert (status, json.loads(reply)["code"]) == (409, "has_unclosed_failure"), reply
            else:
                assert (status, len(board["failure_ids"])) == (200, 1), (slot, reply, board)

    assert sorted(int(row["slot"]) for row in admin.backlog(lab.DEFAULT_QUEUE)) == list(range(1, 1001))

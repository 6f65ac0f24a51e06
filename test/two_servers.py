#!/usr/bin/env python3
"""Racks, a lead and a reviewer all work at once, through two copies of the server."""
from concurrent.futures import ThreadPoolExecutor

import lab

RACKS, SLOTS, POSTS = 12, 100, 20

with lab.server() as admin, lab.server(lab.PORT + 1) as other:
    for name in ["even edits", "odd edits"]:
        admin.add_queue(name)
    rule = admin.add_rule(lab.HOT, 2)
    racks = admin.add_racks(RACKS, SLOTS)

    # Five more slots fail with each post. The odd ones are hot enough for the rule.
    def run_rack(rack):
        for post in range(1, POSTS + 1):
            readings = [
                lab.reading(slot, 85000 + slot % 2 if slot <= post * 5 else 80000)
                for slot in range(1, SLOTS + 1)
            ]
            rack.through(lab.PORT + post % 2).post(readings)

    claimed = {}

    def claim_some():
        for failure in other.call("GET", "/queues/2/failures?limit=3&search=status='open'")["items"]:
            reply = other.call("POST", f"/failures/{failure['id']}/claim")
            claimed[reply["id"]] = reply["queue_id"]

    def edit_rule():
        rule.edit(queue_id=5 - rule.fields["queue_id"])

    with ThreadPoolExecutor(RACKS + 2) as pool:
        posting = [pool.submit(run_rack, rack) for rack in racks]
        while not all(rack.done() for rack in posting):
            for work in [pool.submit(claim_some), pool.submit(edit_rule)]:
                work.result()
        for rack in posting:
            rack.result()

    def expected_queue(row):
        return claimed.get(int(row["id"]), rule.fields["queue_id"] if int(row["slot"]) % 2 else 1)

    def is_settled():
        rows = [(queue, row) for queue in [1, 2, 3] for row in admin.backlog(queue)]
        slots = {(row["rack"], row["slot"]) for _, row in rows}
        return len(rows) == len(slots) == RACKS * SLOTS and all(
            queue == expected_queue(row) for queue, row in rows
        )

    lab.wait_until(60, is_settled)
    print(f"{RACKS * SLOTS} failures are in the right queues, and {len(claimed)} were claimed")

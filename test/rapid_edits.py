#!/usr/bin/env python3
"""A lead edits a rule every 0.3 seconds, while 20 racks all fail at once and then get worse.

No post may be refused, and the failures have to follow the last edit while a rack keeps posting.
"""
import itertools
import threading
from concurrent.futures import ThreadPoolExecutor

import lab

RACKS, SLOTS, TEMPS = 20, 1000, [90000, 91000]

with lab.server() as admin:
    thermal = admin.add_queue("thermal")
    rule = admin.add_rule(lab.HOT, lab.DEFAULT_QUEUE, priority=1)
    for at in range(41):
        admin.add_rule(f"product like '%X{at}'", lab.DEFAULT_QUEUE)
    racks = admin.add_racks(RACKS, SLOTS)
    is_over = threading.Event()

    def post(rack, temp_mc):
        return racks[rack].try_post(lab.whole_rack([f"R{rack}-{at}" for at in range(SLOTS)], temp_mc))

    def keep_editing():
        for limit in itertools.count(85000, -1):
            rule.edit(condition=f"temp_mc > {limit}")
            if is_over.wait(0.3):
                return

    with ThreadPoolExecutor(RACKS + 1) as pool:
        editing = pool.submit(keep_editing)
        try:
            statuses = [
                status for temp_mc in TEMPS for status in pool.map(post, range(RACKS), [temp_mc] * RACKS)
            ]
        finally:
            is_over.set()

    editing.result()
    assert set(statuses) == {201}, statuses

    # These posts overlap and change nothing, so only the job can move their rack's failures.
    def keep_posting():
        while not is_over.is_set():
            assert post(0, TEMPS[0]) == 201

    is_over.clear()
    with ThreadPoolExecutor(2) as pool:
        posting = [pool.submit(keep_posting) for _ in range(2)]
        try:
            rule.edit(condition=lab.HOT, queue_id=thermal)
            lab.wait_until(100, lambda: admin.call("GET", "/queues/1/failures?limit=1")["items"] == [])
        finally:
            is_over.set()

    for rack in posting:
        rack.result()
    assert [int(row["temp_mc"]) for row in admin.backlog(thermal)] == [TEMPS[-1]] * RACKS * SLOTS

#!/usr/bin/env python3
"""A lead edits a rule every 0.3 seconds, while 20 racks all fail at once and then get worse.

No post may be refused, and the failures have to follow the last edit while a rack keeps posting.
"""
import itertools
import os
import threading
from concurrent.futures import ThreadPoolExecutor

import lab

RACKS, SLOTS, TEMPS = 20, 1000, [90000, 91000]
port = int(os.environ["PORT"])

with lab.server(port) as admin:
    admin.call("PUT", "/products/PSU", lab.BAND)
    thermal = admin.call("POST", "/queues", {"name": "thermal"})["id"]
    rule = {"name": "hot", "condition": "temp_mc > 85000", "priority": 1, "queue_id": 1}
    admin.call("POST", "/rules", rule)
    for at in range(41):
        admin.call("POST", "/rules", rule | {"condition": f"product like '%X{at}'", "priority": 0})
    racks = [admin.add_rack(f"rack {at}", SLOTS) for at in range(RACKS)]
    is_over = threading.Event()

    def post(rack, temp_mc):
        path, key = racks[rack]
        reading = {"product": "PSU", "temp_mc": temp_mc}
        readings = [reading | {"slot": at + 1, "serial": f"R{rack}-{at}"} for at in range(SLOTS)]
        return lab.Client(port, key).send("POST", path, {"readings": readings})[0]

    def keep_editing():
        for limit in itertools.count(85000, -1):
            admin.call("PUT", "/rules/1", rule | {"condition": f"temp_mc > {limit}"})
            if is_over.wait(0.3):
                return

    with ThreadPoolExecutor(RACKS + 1) as pool:
        editing = pool.submit(keep_editing)
        try:
            statuses = [
                status for temp_mc in TEMPS for status in pool.map(post, range(RACKS), [temp_mc] * RACKS)
            ]
        finally:
            is_over.set()

    editing.result()
    assert set(statuses) == {201}, statuses

    # These posts overlap and change nothing, so only the job can move their rack's failures.
    def keep_posting():
        while not is_over.is_set():
            assert post(0, TEMPS[0]) == 201

    is_over.clear()
    with ThreadPoolExecutor(2) as pool:
        posting = [pool.submit(keep_posting) for _ in range(2)]
        try:
            admin.call("PUT", "/rules/1", rule | {"queue_id": thermal})
            lab.wait_until(100, lambda: admin.call("GET", "/queues/1/failures?limit=1")["items"] == [])
        finally:
            is_over.set()

    for rack in posting:
        rack.result()
    assert [int(row["temp_mc"]) for row in admin.backlog(thermal)] == [TEMPS[-1]] * RACKS * SLOTS

#!/usr/bin/env python3
"""The largest post, against the most and longest rules, while other racks go on failing."""
import os
import threading
from concurrent.futures import ThreadPoolExecutor

import lab

port = int(os.environ["PORT"])
PRODUCT = "PSU-".ljust(100, "0")


def hot(slots):
    return {"readings": [{"slot": slot, "product": PRODUCT, "temp_mc": 90000} for slot in slots]}


with lab.server(port) as admin:
    admin.call("PUT", f"/products/{PRODUCT}", lab.BAND)
    condition = " or ".join(f"product like '%X{at}'" for at in range(42))
    rule = {"name": "long", "condition": condition, "priority": 0, "queue_id": 1}
    for _ in range(200):
        admin.call("POST", "/rules", rule)

    is_over = threading.Event()

    def keep_failing(path, key):
        slot = 0
        while not is_over.wait(0.1):
            slot += 1
            lab.Client(port, key).call("POST", path, hot([slot]))
        return slot

    neighbors = [admin.add_rack(f"rack {at}", 10000) for at in range(4)]
    path, key = admin.add_rack("overheated", 3000)
    with ThreadPoolExecutor(len(neighbors)) as pool:
        traffic = [pool.submit(keep_failing, *rack) for rack in neighbors]
        try:
            for first in [1, 1001, 2001]:
                lab.Client(port, key).call("POST", path, hot(range(first, first + 1000)))
        finally:
            is_over.set()

    assert len(admin.backlog(1)) == 3000 + sum(rack.result() for rack in traffic)

#!/usr/bin/env python3
"""A failure is closed after its slot's next product has failed for three days, and still does."""
import os
import time
from concurrent.futures import ThreadPoolExecutor

import lab

port = int(os.environ["PORT"])

with lab.server(port) as admin:
    for product in ["PSU", "FAN"]:
        admin.call("PUT", f"/products/{product}", lab.BAND)
    fans = admin.call("POST", "/queues", {"name": "fans"})["id"]
    rule = {"name": "fans", "condition": "product = 'FAN'", "priority": 0, "queue_id": fans}
    admin.call("POST", "/rules", rule)
    path, key = admin.add_rack("A", 1)

    def post(product, count):
        readings = [{"slot": 1, "product": product, "temp_mc": 90000}] * count
        lab.Client(port, key).call("POST", path, {"readings": readings})

    post("PSU", 1)
    for _ in range(260):  # a reading a second
        post("FAN", 1000)

    [supply] = admin.backlog(1)
    with ThreadPoolExecutor(1) as pool:
        closing = pool.submit(admin.call, "POST", f"/failures/{supply['id']}/close", {})
        while not closing.done():
            post("FAN", 1)
            time.sleep(0.2)
        closing.result()

    assert admin.backlog(1) == []
    assert [row["product"] for row in admin.backlog(fans)] == ["FAN"]

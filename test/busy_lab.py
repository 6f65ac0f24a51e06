#!/usr/bin/env python3
"""Each change that can be large is made at its limit, while other racks go on failing.

A long transaction loses to short ones on every try, so none of these may be refused.
"""
import os
import threading
from concurrent.futures import ThreadPoolExecutor

import lab

port = int(os.environ["PORT"])
PRODUCT = "PSU-".ljust(100, "0")


def hot(slots, **measures):
    reading = {"product": PRODUCT, "temp_mc": 90000} | measures
    return {"readings": [reading | {"slot": slot} for slot in slots]}


with lab.server(port) as admin:
    admin.call("PUT", f"/products/{PRODUCT}", lab.BAND)
    second = admin.call("POST", "/queues", {"name": "second"})["id"]
    condition = " or ".join(f"product like '%X{at}'" for at in range(42))
    rule = {"name": "long", "condition": condition, "priority": 0, "queue_id": 1}
    for _ in range(200):
        admin.call("POST", "/rules", rule)

    account = {"name": "ann", "password": lab.PASSWORD}
    ann_id = admin.call("POST", "/people", account | {"role": "reviewer"})["id"]
    ann = lab.Client(port, admin.call("POST", "/login", account)["token"])
    seat = f"/queues/1/reviewers/{ann_id}"
    admin.call("PUT", seat)

    neighbors = [admin.add_rack(f"rack {at}", 1) for at in range(4)]
    path, key = admin.add_rack("overheated", 1000)
    is_over = threading.Event()

    # Each post opens a failure, since the last is closed first. It's also reopened once.
    def keep_failing(rack_id, path, key):
        while not is_over.wait(0.1):
            lab.Client(port, key).call("POST", path, hot([1]))
            [reading] = admin.call("GET", f"/readings?rack_id={rack_id}&limit=1")["items"]
            for step, body in [("close", {}), ("reopen", None), ("close", {})]:
                admin.call("POST", f"/failures/{reading['failure_id']}/{step}", body)

    def overheated(queue):
        return [row["id"] for row in admin.backlog(queue) if row["rack"] == "overheated"]

    def get_worse(measures):
        lab.Client(port, key).call("POST", path, hot(range(1, 1001), **measures))

    with ThreadPoolExecutor(len(neighbors) + 2) as pool:
        traffic = [pool.submit(keep_failing, at + 1, *rack) for at, rack in enumerate(neighbors)]
        try:
            lab.Client(port, key).call("POST", path, hot(range(1, 1001)))  # new failures
            lab.Client(port, key).call("POST", path, hot(range(1, 1001)))  # the same ones again
            get_worse({"temp_mc": 95000})

            # Whichever of these is saved second has routed ahead by values that no longer apply.
            list(pool.map(get_worse, [{"current_ma": 1}, {"cycles": 2}]))
            for failure_id in overheated(1):
                ann.call("POST", f"/failures/{failure_id}/claim")

            get_worse({"temp_mc": 99000})  # while they're all claimed
            admin.call("PUT", "/rules/1", rule | {"condition": "true", "queue_id": second})
            admin.call("DELETE", seat)  # releases 1,000 claims, which are then routed again
            lab.wait_until(200, lambda: len(overheated(second)) == 1000)
        finally:
            is_over.set()

    for rack in traffic:
        rack.result()
    assert admin.backlog(1) == [] and len(admin.backlog(second)) == 1000
    for row in admin.backlog(second):
        assert (row["temp_mc"], row["current_ma"], row["cycles"]) == ("99000", "1", "2"), row

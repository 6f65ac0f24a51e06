#!/usr/bin/env python3
"""Each change that can be large is made at its limit, while other racks go on failing.

A long transaction loses to short ones on every try, so none of these may be refused.
"""
import threading
from concurrent.futures import ThreadPoolExecutor

import lab

PRODUCT = "PSU-".ljust(100, "0")


def hot(slots, temp_mc=90000, **measures):
    return [lab.reading(slot, temp_mc, PRODUCT, **measures) for slot in slots]


with lab.server(product=PRODUCT) as admin:
    second = admin.add_queue("second")
    condition = " or ".join(f"product like '%X{at}'" for at in range(42))
    rules = [admin.add_rule(condition, lab.DEFAULT_QUEUE) for _ in range(200)]

    ann_id = admin.call("POST", "/people", {"name": "ann", "password": lab.PASSWORD, "role": "reviewer"})["id"]
    ann = lab.sign_in("ann")
    seat = f"/queues/1/reviewers/{ann_id}"
    admin.call("PUT", seat)

    neighbors = admin.add_racks(4, 1)
    rack = admin.add_rack("overheated", 1000)
    is_over = threading.Event()

    # Each post opens a failure, since the last is closed first. It's also reopened once.
    def keep_failing(neighbor):
        while not is_over.wait(0.1):
            neighbor.post(hot([1]))
            [reading] = admin.call("GET", f"/readings?rack_id={neighbor.id}&limit=1")["items"]
            for step, body in [("close", {}), ("reopen", None), ("close", {})]:
                admin.call("POST", f"/failures/{reading['failure_id']}/{step}", body)

    def overheated(queue):
        return [row["id"] for row in admin.backlog(queue) if row["rack"] == "overheated"]

    def get_worse(measures):
        rack.post(hot(range(1, 1001), **measures))

    with ThreadPoolExecutor(len(neighbors) + 2) as pool:
        traffic = [pool.submit(keep_failing, neighbor) for neighbor in neighbors]
        try:
            rack.post(hot(range(1, 1001)))  # new failures
            rack.post(hot(range(1, 1001)))  # the same ones again
            get_worse({"temp_mc": 95000})

            # Whichever of these is saved second has routed ahead by values that no longer apply.
            list(pool.map(get_worse, [{"current_ma": 1}, {"cycles": 2}]))
            for failure_id in overheated(lab.DEFAULT_QUEUE):
                ann.call("POST", f"/failures/{failure_id}/claim")

            get_worse({"temp_mc": 99000})  # while they're all claimed
            rules[0].edit(condition="true", queue_id=second)
            admin.call("DELETE", seat)  # releases 1,000 claims, which are then routed again
            lab.wait_until(200, lambda: len(overheated(second)) == 1000)
        finally:
            is_over.set()

    for work in traffic:
        work.result()
    assert admin.backlog(lab.DEFAULT_QUEUE) == [] and len(admin.backlog(second)) == 1000
    for row in admin.backlog(second):
        assert (row["temp_mc"], row["current_ma"], row["cycles"]) == ("99000", "1", "2"), row

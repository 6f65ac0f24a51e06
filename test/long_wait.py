#!/usr/bin/env python3
"""A failure is closed after its slot's next product has failed for three days, and still does."""
import time
from concurrent.futures import ThreadPoolExecutor

import lab

with lab.server() as admin:
    admin.add_product("FAN")
    fans = admin.add_queue("fans")
    admin.add_rule("product = 'FAN'", fans)
    rack = admin.add_rack("A", 1)

    def post(product, count):
        rack.post([lab.reading(1, 90000, product)] * count)

    post("PSU", 1)
    for _ in range(260):  # a reading a second
        post("FAN", 1000)

    [supply] = admin.backlog(lab.DEFAULT_QUEUE)
    with ThreadPoolExecutor(1) as pool:
        closing = pool.submit(admin.close, supply["id"])
        while not closing.done():
            post("FAN", 1)
            time.sleep(0.2)
        closing.result()

    assert admin.backlog(lab.DEFAULT_QUEUE) == []
    assert [row["product"] for row in admin.backlog(fans)] == ["FAN"]

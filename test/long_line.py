#!/usr/bin/env python3
"""Thousands of boards fail in one slot before anyone reviews it, and each waits its turn."""
import os
import time
from concurrent.futures import ThreadPoolExecutor

import lab

POSTS = 20
port = int(os.environ["PORT"])

with lab.server(port) as admin:
    admin.call("PUT", "/products/PSU", lab.BAND)
    path, key = admin.add_rack("A", 1)

    def post(lot, temp_mc):
        reading = {"slot": 1, "product": "PSU", "temp_mc": temp_mc}
        readings = [reading | {"serial": f"L{lot}-{at}"} for at in range(1000)]
        began = time.monotonic()
        lab.Client(port, key).call("POST", path, {"readings": readings})
        return time.monotonic() - began

    seconds = [post(lot, 90000) for lot in range(POSTS)]
    print(f"the first post took {seconds[0]:.1f} s, and the last {seconds[-1]:.1f} s")

    post(0, 95000)
    for at in range(3):
        [row] = admin.backlog(1)
        assert (row["serial"], row["temp_mc"]) == (f"L0-{at}", "95000"), row
        admin.call("POST", f"/failures/{row['id']}/close", {"verdict": "scrap"})

    counts = admin.call("GET", "/yield?product=PSU")
    assert (counts["scrapped"], counts["held"]) == (3, POSTS * 1000 - 3), counts

    # A reopened failure waits for the one that has its slot, and is then the oldest in the line.
    [passed] = admin.backlog(1)
    admin.call("POST", f"/failures/{passed['id']}/close", {"verdict": "pass"})
    began = time.monotonic()
    admin.call("POST", f"/failures/{passed['id']}/reopen")
    print(f"a reopen took {time.monotonic() - began:.2f} s")
    [ahead] = admin.backlog(1)
    admin.call("POST", f"/failures/{ahead['id']}/close", {"verdict": "pass"})
    admin.call("POST", f"/failures/{ahead['id']}/reopen")
    assert ahead["serial"] == "L0-4" and admin.backlog(1) == [passed]

    # Two posts overlap, and each is the first to fail in the same slots, with its own boards.
    path, key = admin.add_rack("B", 1000)

    def post_boards(lot, slots):
        reading = {"product": "PSU", "temp_mc": 90000}
        readings = [reading | {"slot": slot, "serial": f"{lot}{slot}"} for slot in slots]
        lab.Client(port, key).call("POST", path, {"readings": readings})

    with ThreadPoolExecutor(2) as pool:
        for first in range(1, 1001, 50):
            list(pool.map(post_boards, "XY", [range(first, first + 50)] * 2))

    assert len(admin.backlog(1)) == 1 + 1000
    assert admin.call("GET", "/yield?product=PSU")["held"] == counts["held"] + 2000

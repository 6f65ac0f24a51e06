#!/usr/bin/env python3
"""Thousands of boards fail in one slot before anyone reviews it, and each waits its turn."""
import os
import time

import lab

POSTS = 20
port = int(os.environ["PORT"])

with lab.server(port) as admin:
    admin.call("PUT", "/products/PSU", lab.BAND)
    path, key = admin.add_rack("A", 1)

    def post(lot, temp_mc):
        reading = {"slot": 1, "product": "PSU", "temp_mc": temp_mc}
        readings = [reading | {"serial": f"L{lot}-{at}"} for at in range(1000)]
        began = time.monotonic()
        lab.Client(port, key).call("POST", path, {"readings": readings})
        return time.monotonic() - began

    seconds = [post(lot, 90000) for lot in range(POSTS)]
    print(f"the first post took {seconds[0]:.1f} s, and the last {seconds[-1]:.1f} s")

    post(0, 95000)
    for at in range(3):
        [row] = admin.backlog(1)
        assert (row["serial"], row["temp_mc"]) == (f"L0-{at}", "95000"), row
        admin.call("POST", f"/failures/{row['id']}/close", {"verdict": "scrap"})

    counts = admin.call("GET", "/yield?product=PSU")
    assert (counts["scrapped"], counts["held"]) == (3, POSTS * 1000 - 3), counts

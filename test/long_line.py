#!/usr/bin/env python3
"""Thousands of boards fail in one slot before anyone reviews it, and each waits its turn."""
from concurrent.futures import ThreadPoolExecutor

import lab

POSTS = 20

with lab.server() as admin:
    a = admin.add_rack("A", 1)

    def post(lot, temp_mc):
        readings = [lab.reading(1, temp_mc, serial=f"L{lot}-{at}") for at in range(1000)]
        return lab.timed(lambda: a.post(readings))[1]

    seconds = [post(lot, 90000) for lot in range(POSTS)]
    print(f"the first post took {seconds[0]:.1f} s, and the last {seconds[-1]:.1f} s")

    post(0, 95000)
    for at in range(3):
        [row] = admin.backlog(lab.DEFAULT_QUEUE)
        assert (row["serial"], row["temp_mc"]) == (f"L0-{at}", "95000"), row
        admin.close(row["id"], verdict="scrap")

    counts = admin.call("GET", "/yield?product=PSU")
    assert (counts["scrapped"], counts["held"]) == (3, POSTS * 1000 - 3), counts

    # A reopened failure waits for the one that has its slot, and is then the oldest in the line.
    [passed] = admin.backlog(lab.DEFAULT_QUEUE)
    admin.close(passed["id"], verdict="pass")
    _, took = lab.timed(lambda: admin.call("POST", f"/failures/{passed['id']}/reopen"))
    print(f"a reopen took {took:.2f} s")
    [ahead] = admin.backlog(lab.DEFAULT_QUEUE)
    admin.close(ahead["id"], verdict="pass")
    admin.call("POST", f"/failures/{ahead['id']}/reopen")
    assert ahead["serial"] == "L0-4" and admin.backlog(lab.DEFAULT_QUEUE) == [passed]

    # Two posts overlap, and each is the first to fail in the same slots, with its own boards.
    b = admin.add_rack("B", 1000)

    def post_boards(lot, slots):
        b.post(lab.reading(slot, 90000, serial=f"{lot}{slot}") for slot in slots)

    with ThreadPoolExecutor(2) as pool:
        for first in range(1, 1001, 50):
            list(pool.map(post_boards, "XY", [range(first, first + 50)] * 2))

    assert len(admin.backlog(lab.DEFAULT_QUEUE)) == 1 + 1000
    assert admin.call("GET", "/yield?product=PSU")["held"] == counts["held"] + 2000

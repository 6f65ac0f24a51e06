#!/usr/bin/env python3
"""A large lab gets hotter at a steady pace, while a lead edits the rule that routes all of it.

Nothing may be refused, and each failure has to end up with its worst value, in the right queue.
It takes the number of racks, the seconds between a rack's posts and the number of edits. After
`stet build`, run it with none of those, and as:

    DATA=$(mktemp -d) PORT=8090 PROGRAM=tmp/main kit/bin/with-database slow/editing_rules.py 80 15 1
"""
import os
import sys
import time
from concurrent.futures import ThreadPoolExecutor

sys.path.append(os.path.join(os.path.dirname(__file__), "..", "test"))
import lab

RACKS, PERIOD, EDITS = map(int, sys.argv[1:] or [30, 10, 4])
SLOTS, TEMPS = 1000, range(81000, 81600, 100)

with lab.server() as admin:
    thermal = admin.add_queue("thermal")
    rule = admin.add_rule(lab.HOT, thermal)
    racks = admin.add_racks(RACKS, SLOTS)

    def post(rack, temp_mc, delay=0):
        time.sleep(delay)
        readings = lab.whole_rack([f"R{rack}-{at}" for at in range(SLOTS)], temp_mc)
        return lab.timed(lambda: racks[rack].try_post(readings))

    for rack in range(RACKS):
        assert post(rack, TEMPS[0])[0] == 201

    with ThreadPoolExecutor(RACKS * len(TEMPS)) as pool:
        posts = [
            pool.submit(post, rack, temp_mc, (turn + rack / RACKS) * PERIOD)
            for turn, temp_mc in enumerate(TEMPS[1:])
            for rack in range(RACKS)
        ]
        for edit in range(EDITS):
            rule.edit(condition=f"temp_mc > {80500 - edit}")
            time.sleep(PERIOD)

    statuses, seconds = zip(*(post.result() for post in posts))
    print(f"{statuses.count(201)} of {len(posts)} posts got 201, and the slowest took {max(seconds):.1f} s")
    assert set(statuses) == {201}
    assert sum(1 for _ in admin.items("/readings?limit=500")) == RACKS * SLOTS * len(TEMPS)
    assert admin.backlog(lab.DEFAULT_QUEUE) == []
    assert [int(row["temp_mc"]) for row in admin.backlog(thermal)] == [TEMPS[-1]] * RACKS * SLOTS

#!/usr/bin/env python3
"""Thousands of failures have one serial, among 100,000 boards, which are then counted and listed.

Postgres analyzes a table by itself a minute or so after it changes. This has it do so at once.
"""
import os
import subprocess
import time

import lab

BOARDS = 100_000
SECONDS = 15  # Each takes under a second on an idle machine.
port = int(os.environ["PORT"])


def run_sql(statements):
    subprocess.run(["psql", os.environ["DATABASE_URL"], "--quiet", "--command", statements], check=True)


with lab.server(port) as admin:
    admin.call("PUT", "/products/PSU", lab.BAND)
    racks = [admin.add_rack(f"rack {at}", 1000) for at in range(5)]

    def post(rack, serials, temp_mc):
        path, key = rack
        reading = {"product": "PSU", "temp_mc": temp_mc}
        readings = [reading | {"slot": at + 1, "serial": serial} for at, serial in enumerate(serials)]
        lab.Client(port, key).call("POST", path, {"readings": readings})

    def get_quickly(path):
        began = time.monotonic()
        reply = admin.call("GET", path)
        assert time.monotonic() - began < SECONDS, (path, time.monotonic() - began)
        return reply

    def check_counts(held):
        """`held` has the number of failures of each board that's held. The rest are clear."""
        clear = BOARDS + 1 - len(held)
        counts = {"boards": BOARDS + 1, "held": len(held), "clear": clear, "first_pass": clear}
        assert get_quickly("/yield?product=PSU") == counts | {"scrapped": 0, "rework": 0, "untested": 0}
        boards = get_quickly("/boards?status=held")["items"]
        assert {board["serial"]: len(board["failure_ids"]) for board in boards} == held

    for first in range(0, BOARDS, 1000):
        post(racks[0], [f"S{at}" for at in range(first, first + 1000)], 50000)
    for rack in racks:
        post(rack, ["UNKNOWN"] * 1000, 90000)

    check_counts({"UNKNOWN": 5000})
    run_sql("analyze")
    check_counts({"UNKNOWN": 5000})

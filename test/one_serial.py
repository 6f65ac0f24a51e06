#!/usr/bin/env python3
"""Thousands of failures have one serial, among 100,000 boards, which are then counted and listed.

Postgres analyzes a table by itself a minute or so after it changes. This has it do so at once.
"""
import itertools
import os
import subprocess

import lab

BOARDS = 100_000
SECONDS = 15  # Each takes under a second on an idle machine.


def run_sql(statements):
    subprocess.run(["psql", os.environ["DATABASE_URL"], "--quiet", "--command", statements], check=True)


with lab.server() as admin:
    racks = admin.add_racks(5, 1000)

    def get_quickly(path):
        reply, took = lab.timed(lambda: admin.call("GET", path))
        assert took < SECONDS, (path, took)
        return reply

    def check_counts(held):
        """`held` has the number of failures of each board that's held. The rest are clear."""
        clear = BOARDS + 1 - len(held)
        counts = {"boards": BOARDS + 1, "held": len(held), "clear": clear, "first_pass": clear}
        assert get_quickly("/yield?product=PSU") == counts | {"scrapped": 0, "rework": 0, "untested": 0}
        boards = get_quickly("/boards?status=held")["items"]
        assert {board["serial"]: len(board["failure_ids"]) for board in boards} == held

    for first in range(0, BOARDS, 1000):
        racks[0].post(lab.whole_rack([f"S{at}" for at in range(first, first + 1000)], 50000))
    for rack in racks:
        rack.post(lab.whole_rack(["UNKNOWN"] * 1000, 90000))

    check_counts({"UNKNOWN": 5000})
    run_sql("analyze board, failure")
    check_counts({"UNKNOWN": 5000})

    # Any other spread has to be as quick, whether Postgres has seen it or only the one before.
    # These are written directly, since the server never deletes a failure.
    run_sql("truncate reading, failure; update board set has_full_pass = true")
    for serials, without_serial in itertools.product([1, 2, 5, 400], [0, 20_000]):
        held = {f"S{at * 250}": 4000 // serials for at in range(serials)}
        run_sql(f"""
            delete from failure;
            insert into failure (rack_id, rack, slot, product, serial, out_of_band, queue_id, undecided_rule_ids)
            select 1 + at / 1000, 'rack', 1 + at % 1000, 'PSU', 'S' || at % {serials} * 250, '{{temp_mc}}', 1, '{{}}'
            from generate_series(0, 3999) at;
            insert into failure
              (rack_id, rack, slot, product, out_of_band, queue_id, undecided_rule_ids, status, reviewer_id)
            select 5, 'rack', 1, 'PSU', '{{temp_mc}}', 1, '{{}}', 'closed', (select id from st_member)
            from generate_series(1, {without_serial})
        """)
        check_counts(held)
        run_sql("analyze failure")
        check_counts(held)

#!/usr/bin/env python3
"""The largest post, against the most and costliest rules, and then the largest search and sheet."""
import os
import time
import urllib.parse

import lab

port = int(os.environ["PORT"])
PRODUCT = "\N{FIRE}" * 100


def timed(what, work):
    began = time.monotonic()
    result = work()
    print(f"{what}: {time.monotonic() - began:.1f} s", flush=True)
    return result


def longest(term, limit):
    """A condition whose every term has to be tried."""
    return " or ".join([term] * ((limit + 4) // len(f"{term} or ".encode())))


with lab.server(port) as admin:
    admin.call("PUT", f"/products/{urllib.parse.quote(PRODUCT)}", lab.BAND)
    admin.call("POST", "/queues", {"name": "second"})
    path, key = admin.add_rack(PRODUCT, 10000)

    def post(first_slot, **more):
        readings = [
            {"slot": slot, "product": PRODUCT, "temp_mc": 2**63 - 1, "current_ma": -(2**63)} | more
            for slot in range(first_slot, first_slot + 1000)
        ]
        assert lab.Client(port, key).call("POST", path, {"readings": readings})["failing"] == 1000

    def reroute_to(queue, count):
        admin.call("PUT", "/rules/1", rule | {"queue_id": queue})
        lab.wait_until(100, lambda: len(admin.backlog(queue)) == count)

    rule = {"name": PRODUCT, "condition": "slot > 0", "priority": 0, "queue_id": 1}
    admin.call("POST", "/rules", rule)
    terms = ["slot=0", "cycles=0", "rack like'%\N{FIRE}_x%'", "product contains'x'"]
    for at in range(199):
        admin.call("POST", "/rules", rule | {"condition": longest(terms[at % 4], 1000)})
    timed("1,000 failures with 200 rules", lambda: post(1))
    timed("routing them again", lambda: reroute_to(2, 1000))
    assert len(admin.call("GET", "/failures/1")["undecided_rule_ids"]) == 50
    timed("all of them getting new values", lambda: post(1, cycles=1))
    assert admin.call("GET", "/failures/1000")["undecided_rule_ids"] == []

    # JSON takes six bytes for each of these characters, so this is the largest reply to a post.
    unknown = [{"slot": 10000, "product": "\x01" * 100}] * 999
    body = {"readings": unknown + [{"slot": 1, "product": PRODUCT}]}
    retrying = lab.Client(port, key, idempotency_key="largest")
    receipt = timed("999 readings left out", lambda: retrying.call("POST", path, body))
    assert receipt["refused"] == [reading | {"index": at} for at, reading in enumerate(unknown)]
    assert receipt["logged"] == 1 and retrying.call("POST", path, body) == receipt

    for rule_id in range(2, 201):
        admin.call("DELETE", f"/rules/{rule_id}")
    timed("9,000 more with one rule", lambda: [post(first) for first in range(1001, 10000, 1000)])
    timed("routing all 10,000 again", lambda: reroute_to(1, 10000))

    search = urllib.parse.quote(" or ".join(["rack like '%x%'"] * 48 + ["slot = 10000"]))
    page = timed("a search", lambda: admin.call("GET", f"/queues/1/failures?sort=-rack&search={search}"))
    assert [failure["slot"] for failure in page["items"]] == [10000]
    assert len(timed("the sheet", lambda: admin.backlog(1))) == 10000

#!/usr/bin/env python3
"""The largest post, against the most and costliest rules, and then the largest search and sheet."""
import urllib.parse

import lab

PRODUCT = "\N{FIRE}" * 100


def report(what, work):
    result, seconds = lab.timed(work)
    print(f"{what}: {seconds:.1f} s", flush=True)
    return result


def longest(term, limit):
    """A condition whose every term has to be tried."""
    return " or ".join([term] * ((limit + 4) // len(f"{term} or ".encode())))


with lab.server(product=PRODUCT) as admin:
    second = admin.add_queue("second")
    rack = admin.add_rack(PRODUCT, 10000)

    def post(first_slot, **more):
        slots = range(first_slot, first_slot + 1000)
        readings = [lab.reading(slot, 2**63 - 1, PRODUCT, current_ma=-(2**63), **more) for slot in slots]
        assert rack.post(readings)["failing"] == 1000

    def reroute_to(queue, count):
        rule.edit(queue_id=queue)
        lab.wait_until(100, lambda: len(admin.backlog(queue)) == count)

    rule = admin.add_rule("slot > 0", lab.DEFAULT_QUEUE, name=PRODUCT)
    terms = ["slot=0", "cycles=0", "rack like'%\N{FIRE}_x%'", "product contains'x'"]
    for at in range(199):
        admin.add_rule(longest(terms[at % 4], 1000), lab.DEFAULT_QUEUE, name=PRODUCT)
    report("1,000 failures with 200 rules", lambda: post(1))
    report("routing them again", lambda: reroute_to(second, 1000))
    assert len(admin.call("GET", "/failures/1")["undecided_rule_ids"]) == 50
    report("all of them getting new values", lambda: post(1, cycles=1))
    assert admin.call("GET", "/failures/1000")["undecided_rule_ids"] == []

    # JSON takes six bytes for each of these characters, so this is the largest reply to a post.
    unknown = [{"slot": 10000, "product": "\x01" * 100}] * 999
    readings = unknown + [{"slot": 1, "product": PRODUCT}]
    retrying = rack.under("largest")
    receipt = report("999 readings left out", lambda: retrying.post(readings))
    assert receipt["refused"] == [reading | {"index": at} for at, reading in enumerate(unknown)]
    assert receipt["logged"] == 1 and retrying.post(readings) == receipt

    for rule_id in range(2, 201):
        admin.call("DELETE", f"/rules/{rule_id}")
    report("9,000 more with one rule", lambda: [post(first) for first in range(1001, 10000, 1000)])
    report("routing all 10,000 again", lambda: reroute_to(lab.DEFAULT_QUEUE, 10000))

    search = urllib.parse.quote(" or ".join(["rack like '%x%'"] * 48 + ["slot = 10000"]))
    page = report("a search", lambda: admin.call("GET", f"/queues/1/failures?sort=-rack&search={search}"))
    assert [failure["slot"] for failure in page["items"]] == [10000]
    assert len(report("the sheet", lambda: admin.backlog(lab.DEFAULT_QUEUE))) == 10000

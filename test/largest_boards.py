#!/usr/bin/env python3
"""The largest post of serials, and the largest replies that show them."""
import urllib.parse

import lab

# JSON takes twelve bytes for each of these characters.
PRODUCT = "\N{FIRE}" * 100
SERIALS = ["".join(chr(0x20000 + (at * 7919 + place**3) % 40000) for place in range(100)) for at in range(1000)]
MEASURES = {measure: -(2**63) for measure in ["temp_mc", "current_ma", "voltage_mv", "cycles"]}

with lab.server(product=PRODUCT) as admin:
    product, last = urllib.parse.quote(PRODUCT), urllib.parse.quote(SERIALS[-1])
    rack = admin.add_rack(PRODUCT, 10000)

    def post(sender, serials):
        readings = [
            lab.reading(10000 - at, product=PRODUCT, serial=serial, **MEASURES)
            for at, serial in enumerate(serials)
        ]
        assert sender.post(readings)["failing"] == 1000

    post(rack.under("largest"), SERIALS)
    post(admin.add_key(rack.id).under("largest"), SERIALS)
    assert admin.call("GET", "/readings?limit=1")["items"][0]["id"] == 1000

    page = admin.call("GET", f"/boards?product={product}&status=held&limit=500")
    assert [board["serial"] for board in page["items"]] == SERIALS[:500]
    assert [row["serial"] for row in admin.backlog(lab.DEFAULT_QUEUE)] == SERIALS

    page = admin.call("GET", "/queues/1/failures?sort=-serial,product,rack&limit=100")
    assert admin.call("GET", f"/queues/1/failures?sort=-serial,product,rack&after={page['next']}")["items"]

    post(rack, SERIALS[-1:] * 1000)  # One board fails in every slot.
    [board] = admin.call("GET", f"/boards?serial={last}")["items"]
    assert board["failure_ids"] == list(range(1000, 2000))
    assert len(admin.call("GET", f"/readings?serial={last}&limit=500")["items"]) == 500
    assert admin.call("GET", f"/yield?product={product}")["held"] == 1000

    admin.close(1, verdict="rework", note="\N{FIRE}" * 2000)
    retrying = admin.under("repair")
    repaired = retrying.call("POST", "/boards/1/repair")
    assert repaired["status"] == "untested" and retrying.call("POST", "/boards/1/repair") == repaired

    opened = admin.call("GET", "/failures/2")
    admin.close(2, verdict="pass", note="\N{FIRE}" * 2000)
    retrying = admin.under("reopen")
    assert [retrying.call("POST", "/failures/2/reopen") for _ in range(2)] == [opened | {"version": 2}] * 2

#!/usr/bin/env python3
"""Holds all that a customer's quotas allow on the built server, and releases it in one request."""
from client import MAX_CHANGES, MAX_WORKING, STAFF, SYSTEM, Customer, Server

olena = Customer("olena")


def large(id, kind, proofs):
    return dict(id=id, kind=kind, proofs=proofs, detail=id.ljust(500, "x"))


def sizes(reply):
    return len(reply["active"]), len(reply["held"])


with Server() as server:
    olena.add(STAFF, "passport", "identity_document", [])
    olena.add(STAFF, "hers", "session", ["passport"])
    devices = [f"{n:064}" for n in range(3, MAX_WORKING)]
    olena.add_all([large(id, "device", ["hers"]) for id in devices])
    since = olena.add(STAFF, "stolen", "session", ["passport"])["at"]

    # The intruder fills the history, and presents every device.
    addresses = [f"{n:064}" for n in range(MAX_WORKING, MAX_CHANGES)]
    shown = [[devices[n % len(devices)], "stolen"] for n in range(len(addresses))]
    olena.add_all([large(id, "address", proofs) for id, proofs in zip(addresses, shown)])

    # No quota stops a hold, or the revocation of what's held.
    everything = olena.timed("holds", {"all": True})
    assert sizes(everything) == (1, MAX_WORKING)
    assert sizes(olena.timed("releases", {"ids": ["stolen"]})) == (2, MAX_WORKING - 1)
    address = everything["held"][-1]["id"]
    olena.revoke(address, proofs=["stolen"])
    assert sizes(olena.timed("releases", {"all": True})) == (MAX_WORKING, 0)

    query = "stolen=stolen&hold_exposed=true" + f"&from={since}" * 10
    previews = olena.timed(f"preview?{query}")["previews"]
    report = {"stolen": ["stolen"], "from": since, "hold_exposed": True}
    outcome = olena.timed("thefts", report)["outcome"]
    assert outcome == previews[9]["outcome"] and sizes(outcome) == (2, len(devices))
    assert sorted(olena.timed("holds")["holds"][-1]["ids"]) == devices

    # What's held fills the quota of working credentials.
    olena.add(SYSTEM, "last", "device", ["hers"])
    refused = olena.add(SYSTEM, "more", "device", ["hers"], status=409)
    assert refused["error"] == "too_many_active"

    # Every reply lists all that's left, so this goes first to keep the next thousand short.
    olena.timed("thefts", {"stolen": ["hers"], "from": "2022-02-24T00:00:00Z"})
    for first in range(0, len(addresses), 100):
        olena.post("holds", {"ids": addresses[first : first + 100]})
    assert len(olena.timed("holds?limit=500")["holds"]) > 0

    server.kill_and_restart()
    again = dict(large(addresses[-1], "address", ["passport"]), id="again")
    assert olena.add(STAFF, **again, status=409)["error"] == "on_hold"
    olena.timed("releases", {"all": True})
    olena.add(STAFF, **again)

#!/usr/bin/env python3
"""Holds all that a customer's quotas allow on the built server, and releases it in one request."""
from client import STAFF, SYSTEM, add, add_all, call, start, timed

MAX_CHANGES, MAX_ACTIVE = 100_000, 5_000


def large(id, kind, proofs):
    return dict(id=id, kind=kind, proofs=proofs, detail=id.ljust(500, "x"))


def sizes(reply):
    return len(reply["active"]), len(reply["held"])


server = start()
try:
    add(STAFF, "passport", "identity_document", [])
    add(STAFF, "hers", "session", ["passport"])
    devices = [f"{n:064}" for n in range(3, MAX_ACTIVE)]
    add_all([large(id, "device", ["hers"]) for id in devices])
    since = add(STAFF, "stolen", "session", ["passport"])["at"]

    # The intruder fills the history, and presents every device.
    addresses = [f"{n:064}" for n in range(MAX_ACTIVE, MAX_CHANGES)]
    shown = [[devices[n % len(devices)], "stolen"] for n in range(len(addresses))]
    add_all([large(id, "address", proofs) for id, proofs in zip(addresses, shown)])

    # No quota stops a hold, or the revocation of what's held.
    everything = timed("holds", {"all": True})
    assert sizes(everything) == (1, MAX_ACTIVE)
    assert sizes(timed("releases", {"ids": ["stolen"]})) == (2, MAX_ACTIVE - 1)
    address = everything["held"][-1]["id"]
    call(SYSTEM, f"credentials/{address}/revocations", {"proofs": ["stolen"]}, 201)
    assert sizes(timed("releases", {"all": True})) == (MAX_ACTIVE, 0)

    previews = timed("preview?stolen=stolen&hold_exposed=true" + f"&from={since}" * 10)["previews"]
    outcome = timed("thefts", {"stolen": ["stolen"], "from": since, "hold_exposed": True})["outcome"]
    assert outcome == previews[9]["outcome"] and sizes(outcome) == (2, len(devices))
    assert sorted(timed("holds")["holds"][-1]["ids"]) == devices

    # What's held fills the quota of active credentials.
    add(SYSTEM, "last", "device", ["hers"])
    refused = call(SYSTEM, "credentials", dict(id="more", kind="device", proofs=["hers"]), 409)
    assert refused["error"] == "too_many_active"

    # Every reply lists all that's left, so this goes first to keep the next thousand short.
    timed("thefts", {"stolen": ["hers"], "from": "2022-02-24T00:00:00Z"})
    for first in range(0, len(addresses), 100):
        call(STAFF, "holds", {"ids": addresses[first : first + 100]}, 201)
    assert len(timed("holds?limit=500")["holds"]) > 0

    server.kill()
    server.wait()
    server = start()
    again = dict(large(addresses[-1], "address", ["passport"]), id="again")
    assert call(STAFF, "credentials", again, 409)["error"] == "on_hold"
    timed("releases", {"all": True})
    call(STAFF, "credentials", again, 201)
finally:
    server.kill()

#!/usr/bin/env python3
"""Unwinds the longest history that one takeover can make: a quota of sessions, all ended."""
from client import MAX_CHANGES, STAFF, SYSTEM, Customer, Server, ids

olena = Customer("olena")

with Server():
    olena.add(STAFF, "passport", "identity_document", [])
    olena.add(STAFF, "tablet", "device", ["passport"])
    olena.add(SYSTEM, "stolen", "session", ["tablet"])
    proofs = [f"device-{n}" for n in range(16)]
    times = [olena.add(SYSTEM, id, "device", ["stolen"])["at"] for id in proofs]

    sessions = [f"{n:064}" for n in range(3 + len(proofs), MAX_CHANGES)]
    for first in range(0, len(sessions), 4_000):
        new = sessions[first : first + 4_000]
        olena.add_all([dict(id=id, kind="session", proofs=proofs, detail="x" * 500) for id in new])
        olena.post_all([(f"credentials/{id}/revocations", {"proofs": proofs}) for id in new])

    hers = dict(id="hers", kind="session", proofs=["tablet"])
    assert olena.add(SYSTEM, **hers, status=409)["error"] == "history_full"

    olena.timed("history?limit=500")
    olena.timed("preview?stolen=stolen" + f"&from={times[0]}" * 10)
    outcome = olena.timed("thefts", {"stolen": ["stolen"], "from": times[0]})["outcome"]
    assert ids(outcome["active"]) == ["passport", "tablet"]
    olena.add(SYSTEM, **hers)

#!/usr/bin/env python3
"""Unwinds the longest history that one takeover can make: a quota of sessions, all ended."""
from client import STAFF, SYSTEM, add, add_all, call, post_all, start, timed

MAX_CHANGES = 100_000

server = start()
try:
    add(STAFF, "passport", "identity_document", [])
    add(STAFF, "tablet", "device", ["passport"])
    add(SYSTEM, "stolen", "session", ["tablet"])
    proofs = [f"device-{n}" for n in range(16)]
    times = [add(SYSTEM, id, "device", ["stolen"])["at"] for id in proofs]

    sessions = [f"{n:064}" for n in range(3 + len(proofs), MAX_CHANGES)]
    for first in range(0, len(sessions), 4_000):
        ids = sessions[first : first + 4_000]
        add_all([dict(id=id, kind="session", proofs=proofs, detail="x" * 500) for id in ids])
        post_all([(f"credentials/{id}/revocations", {"proofs": proofs}) for id in ids])

    hers = dict(id="hers", kind="session", proofs=["tablet"])
    assert call(SYSTEM, "credentials", hers, 409)["error"] == "history_full"

    timed("history?limit=500")
    timed("preview?stolen=stolen" + f"&from={times[0]}" * 10)
    outcome = timed("thefts", {"stolen": ["stolen"], "from": times[0]})["outcome"]
    assert [each["id"] for each in outcome["active"]] == ["passport", "tablet"]
    call(SYSTEM, "credentials", hers, 201)
finally:
    server.kill()

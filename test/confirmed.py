#!/usr/bin/env python3
"""Unwinds a run of 90,000 confirmations, which thousands of her own proofs rest on."""
from client import STAFF, SYSTEM, add, add_all, start, timed

CONFIRMATIONS, SESSIONS, NUMBER = 90_000, 4_000, "+380671234567"

server = start()
try:
    add(STAFF, "passport", "identity_document", [])
    add(STAFF, "pw", "password", ["passport"])
    add(STAFF, "sim", "phone", ["passport"], NUMBER)
    add(SYSTEM, "s1", "session", ["pw", "sim"])
    add(SYSTEM, "tablet", "device", ["s1"])

    since = add(SYSTEM, "sim-1", "phone", ["s1"], NUMBER)["at"]
    ids = [f"sim-{n}" for n in range(2, CONFIRMATIONS)]
    add_all([dict(id=id, kind="phone", proofs=["s1"], detail=NUMBER) for id in ids])
    add(SYSTEM, "last", "phone", ["s1"], NUMBER)

    # Following the run for each of these would take too long.
    hers = [f"hers-{n}" for n in range(SESSIONS)]
    add_all([dict(id=id, kind="session", proofs=["pw", "last"]) for id in hers])

    previews = timed("preview?stolen=s1" + f"&from={since}" * 10)["previews"]
    outcome = timed("thefts", {"stolen": ["s1"], "from": since})["outcome"]
    assert outcome == previews[9]["outcome"] and outcome["exposed"] == []
    assert [each["id"] for each in outcome["removed"]] == ["s1", "last"]
    assert [each["id"] for each in outcome["restored"]] == ["sim"]
    assert {each["id"] for each in outcome["active"]} == {"passport", "pw", "sim", "tablet", *hers}
    assert outcome["undone_changes"] == list(range(5, 5 + CONFIRMATIONS))

    changes = timed("history?limit=500")["changes"]
    assert not any(proof["is_tainted"] for change in changes for proof in change["proofs"])

    # A theft of the first id reaches to the end of the run.
    swapped = timed(f"preview?stolen=sim&from={since}")["previews"][0]["outcome"]
    assert {each["id"] for each in swapped["removed"]} == {"sim", *hers}
finally:
    server.kill()

#!/usr/bin/env python3
"""Unwinds a run of 90,000 confirmations, which thousands of her own proofs rest on."""
from client import HER_NUMBER, STAFF, SYSTEM, Customer, Server, ids

CONFIRMATIONS, SESSIONS = 90_000, 4_000
olena = Customer("olena")

with Server():
    olena.add(STAFF, "passport", "identity_document", [])
    olena.add(STAFF, "pw", "password", ["passport"])
    olena.add(STAFF, "sim", "phone", ["passport"], HER_NUMBER)
    olena.add(SYSTEM, "s1", "session", ["pw", "sim"])
    olena.add(SYSTEM, "tablet", "device", ["s1"])

    since = olena.add(SYSTEM, "sim-1", "phone", ["s1"], HER_NUMBER)["at"]
    run = [f"sim-{n}" for n in range(2, CONFIRMATIONS)]
    olena.add_all([dict(id=id, kind="phone", proofs=["s1"], detail=HER_NUMBER) for id in run])
    olena.add(SYSTEM, "last", "phone", ["s1"], HER_NUMBER)

    # Following the run for each of these would take too long.
    hers = [f"hers-{n}" for n in range(SESSIONS)]
    olena.add_all([dict(id=id, kind="session", proofs=["pw", "last"]) for id in hers])

    previews = olena.timed("preview?stolen=s1" + f"&from={since}" * 10)["previews"]
    outcome = olena.timed("thefts", {"stolen": ["s1"], "from": since})["outcome"]
    assert outcome == previews[9]["outcome"] and outcome["exposed"] == []
    assert ids(outcome["removed"]) == ["s1", "last"]
    assert ids(outcome["restored"]) == ["sim"]
    assert set(ids(outcome["active"])) == {"passport", "pw", "sim", "tablet", *hers}
    assert outcome["undone_changes"] == list(range(5, 5 + CONFIRMATIONS))

    changes = olena.timed("history?limit=500")["changes"]
    assert not any(proof["is_tainted"] for change in changes for proof in change["proofs"])

    # A theft of the first id reaches to the end of the run.
    swapped = olena.timed(f"preview?stolen=sim&from={since}")["previews"][0]["outcome"]
    assert set(ids(swapped["removed"])) == {"sim", *hers}

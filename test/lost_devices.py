#!/usr/bin/env python3
"""Revokes devices with as many sessions as the quota allows, until the history is full."""
import time
from client import MAX_CHANGES, MAX_WORKING, STAFF, SYSTEM, Customer, Server, ids

olena = Customer("olena")


def revoke(device, status=201):
    return olena.revoke(device, status, proofs=["hers"])


with Server() as server:
    olena.add(STAFF, "passport", "identity_document", [])
    olena.add(STAFF, "hers", "session", ["passport"])
    others = [f"other-{n}" for n in range(15)]
    for id in others:
        olena.add(SYSTEM, id, "device", ["hers"])
    kept = olena.active()

    def sign_in(device, first, count):
        new = [f"{n:064}" for n in range(first, first + count)]
        proofs = [*others, device]
        olena.add_all([dict(id=id, kind="session", proofs=proofs, detail="x" * 500) for id in new])
        return olena.active()[len(kept) + 1 :]

    size, most, ended, slowest = len(kept), MAX_WORKING - len(kept) - 1, [], 0
    while size + most + 2 < MAX_CHANGES:
        device = f"device-{size}"
        since = olena.add(SYSTEM, device, "device", ["hers"])["at"]
        sessions = sign_in(device, size, most)
        began = time.monotonic()
        reply = revoke(device)
        slowest = max(slowest, time.monotonic() - began)
        assert len(sessions) == most and reply["ended_sessions"] == sessions
        assert olena.active() == kept
        size = reply["number"] + 1
        ended.append((reply["number"], sessions))
    print(f"revocations: {slowest:.3f} s")

    # The last device fills the history. It's then reported stolen, which leaves its sessions.
    olena.add(SYSTEM, "last", "device", ["hers"])
    sessions = sign_in("last", size, MAX_CHANGES - size - 2)
    full = olena.add(SYSTEM, "mail", "email", ["hers"], "olena@ukr.net")["at"]
    outcome = olena.timed("thefts", {"stolen": ["last"], "from": full})["outcome"]
    assert ids(outcome["removed"]) == ["last"]

    # The quota stops a revocation only if it would end nothing.
    assert revoke(device, 409)["error"] == "history_full"
    assert sessions and revoke("last")["ended_sessions"] == sessions
    assert revoke("last", 409)["error"] == "history_full"

    server.kill_and_restart()
    assert olena.active() == [*kept, "mail"]
    page = olena.timed("history?limit=500")
    assert page["changes"][0]["ended_sessions"] == sessions
    number, sessions = ended[-1]
    while page["changes"][-1]["number"] > number:
        page = olena.get(f"history?limit=500&cursor={page['next']}")
    assert [it["ended_sessions"] for it in page["changes"] if it["number"] == number] == [sessions]

    # Undoing a revocation brings back none of its sessions, though their other proofs were enough.
    previews = olena.timed("preview?stolen=hers" + f"&from={since}" * 10)["previews"]
    outcome = olena.timed("thefts", {"stolen": ["hers"], "from": since})["outcome"]
    assert outcome == previews[9]["outcome"] and outcome["restored"] == []
    assert number in outcome["undone_changes"] and olena.active() == ["passport", *others]

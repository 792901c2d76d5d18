#!/usr/bin/env python3
"""Revokes devices with as many sessions as the quota allows, until the history is full."""
import time
from client import STAFF, SYSTEM, add, add_all, call, start, timed

MAX_CHANGES, MAX_ACTIVE = 100_000, 5_000


def revoke(device, status=201):
    return call(SYSTEM, f"credentials/{device}/revocations", {"proofs": ["hers"]}, status)


def active():
    return [each["id"] for each in call(SYSTEM, "credentials", None, 200)["active"]]


server = start()
try:
    add(STAFF, "passport", "identity_document", [])
    add(STAFF, "hers", "session", ["passport"])
    others = [f"other-{n}" for n in range(15)]
    for id in others:
        add(SYSTEM, id, "device", ["hers"])
    kept = active()

    def sign_in(device, first, count):
        ids = [f"{n:064}" for n in range(first, first + count)]
        proofs = [*others, device]
        add_all([dict(id=id, kind="session", proofs=proofs, detail="x" * 500) for id in ids])
        return active()[len(kept) + 1 :]

    size, most, ended, slowest = len(kept), MAX_ACTIVE - len(kept) - 1, [], 0
    while size + most + 2 < MAX_CHANGES:
        device = f"device-{size}"
        since = add(SYSTEM, device, "device", ["hers"])["at"]
        sessions = sign_in(device, size, most)
        began = time.monotonic()
        reply = revoke(device)
        slowest = max(slowest, time.monotonic() - began)
        assert len(sessions) == most and reply["ended_sessions"] == sessions and active() == kept
        size = reply["number"] + 1
        ended.append((reply["number"], sessions))
    print(f"revocations: {slowest:.3f} s")

    # The last device fills the history. It's then reported stolen, which leaves its sessions.
    add(SYSTEM, "last", "device", ["hers"])
    sessions = sign_in("last", size, MAX_CHANGES - size - 2)
    full = add(SYSTEM, "mail", "email", ["hers"], "olena@ukr.net")["at"]
    outcome = timed("thefts", {"stolen": ["last"], "from": full})["outcome"]
    assert [each["id"] for each in outcome["removed"]] == ["last"]

    # The quota stops a revocation only if it would end nothing.
    assert revoke(device, 409)["error"] == "history_full"
    assert sessions and revoke("last")["ended_sessions"] == sessions
    assert revoke("last", 409)["error"] == "history_full"

    server.kill()
    server.wait()
    server = start()
    assert active() == [*kept, "mail"]
    page = timed("history?limit=500")
    assert page["changes"][0]["ended_sessions"] == sessions
    number, sessions = ended[-1]
    while page["changes"][-1]["number"] > number:
        page = call(STAFF, f"history?limit=500&cursor={page['next']}", None, 200)
    assert [it["ended_sessions"] for it in page["changes"] if it["number"] == number] == [sessions]

    # Undoing a revocation brings back none of its sessions, though their other proofs were enough.
    previews = timed("preview?stolen=hers" + f"&from={since}" * 10)["previews"]
    outcome = timed("thefts", {"stolen": ["hers"], "from": since})["outcome"]
    assert outcome == previews[9]["outcome"] and outcome["restored"] == []
    assert number in outcome["undone_changes"] and active() == ["passport", *others]
finally:
    server.kill()

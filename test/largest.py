#!/usr/bin/env python3
"""Fills a customer's quotas on the built server, unwinds all of it, and kills the server."""
from client import HER_NUMBER, MAX_CHANGES, MAX_WORKING, STAFF, SYSTEM, Customer, Server, ids

EARLIER_THEFTS = 2_000
olena, taras = Customer("olena"), Customer("taras")

with Server() as server:
    olena.add(STAFF, "passport", "identity_document", [])
    olena.add(STAFF, "phone", "phone", ["passport"], HER_NUMBER)
    olena.add(STAFF, "stolen", "session", ["passport"])

    # Staff have reported many thefts before, which every replay has to allow for.
    lost = [f"lost-{n}" for n in range(EARLIER_THEFTS)]
    olena.add_all([dict(id=id, kind="device", proofs=["stolen"]) for id in lost])
    for first in range(0, len(lost), 20):
        olena.report(lost[first : first + 20], "2022-02-24T00:00:00Z")

    since = olena.add(SYSTEM, "burner", "phone", ["stolen"], "+380501111111")["at"]

    # The intruder fills the history with the largest changes that are allowed.
    proofs = ["stolen"]
    for n in range(4, 19):
        olena.add(SYSTEM, f"device-{n}", "device", ["stolen"])
        proofs.append(f"device-{n}")

    def large(kind, n):
        return dict(id=f"{n:064}", kind=kind, proofs=proofs, detail="x" * 500)

    def refusal(kind):
        return olena.add(SYSTEM, **large(kind, MAX_CHANGES), status=409)["error"]

    olena.add_all([large("device", n) for n in range(19, MAX_WORKING + 1)])
    assert refusal("device") == "too_many_active"
    addresses = range(MAX_WORKING + 1, MAX_CHANGES - EARLIER_THEFTS - 2)
    olena.add_all([large("address", n) for n in addresses])

    # The quota doesn't count a sheet that's used up, and doesn't stop one, even if it's revoked.
    olena.add(SYSTEM, "sheet-1", "recovery_codes", ["stolen"])
    olena.revoke("sheet-1", used_up=True)
    olena.add(SYSTEM, "sheet-2", "recovery_codes", ["stolen"])
    assert refusal("address") == "history_full"
    olena.revoke("sheet-2", proofs=["stolen"])
    olena.revoke("sheet-2", used_up=True)
    assert olena.revoke("sheet-2", status=409, used_up=True)["error"] == "already_ended"
    assert refusal("address") == "history_full"

    # Her quotas don't hold up another customer, and his report gives her no room.
    taras.add(STAFF, "passport", "identity_document", [])
    taras.add(STAFF, "his", "session", ["passport"])
    his = taras.report(["passport"], since)
    assert his["outcome"]["undone_changes"] == [1]
    assert refusal("address") == "history_full"

    # A credential can still be revoked, once.
    olena.revoke("device-4", proofs=["stolen"])
    olena.revoke("device-4", status=409, proofs=["stolen"])

    assert len(olena.timed("credentials")["active"]) == MAX_WORKING
    olena.timed("history?limit=500")
    olena.timed("sign-in")
    previews = olena.timed("preview?stolen=stolen" + f"&from={since}" * 10)["previews"]
    outcome = olena.timed("thefts", {"stolen": ["stolen"], "from": since})["outcome"]
    assert outcome == previews[9]["outcome"] and len(outcome["removed"]) == MAX_WORKING - 1
    page = olena.timed("thefts")
    while page["next"]:
        page = olena.get(f"thefts?cursor={page['next']}")
    assert page["reports"][-1]["outcome"] == outcome

    server.kill_and_restart()
    assert ids(olena.timed("credentials")["active"]) == ["passport", "phone"]
    olena.add(STAFF, "fresh", "session", ["passport"])  # The report has made room.
    server.stop_cleanly()

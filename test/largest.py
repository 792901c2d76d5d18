#!/usr/bin/env python3
"""Fills a customer's quotas on the built server, unwinds all of it, and kills the server."""
from client import STAFF, SYSTEM, add, add_all, call, start, timed

MAX_CHANGES, MAX_ACTIVE, EARLIER_THEFTS = 100_000, 5_000, 2_000

server = start()
try:
    add(STAFF, "passport", "identity_document", [])
    add(STAFF, "phone", "phone", ["passport"], "+380671234567")
    add(STAFF, "stolen", "session", ["passport"])

    # Staff have reported many thefts before, which every replay has to allow for.
    lost = [f"lost-{n}" for n in range(EARLIER_THEFTS)]
    add_all([dict(id=id, kind="device", proofs=["stolen"]) for id in lost])
    for first in range(0, len(lost), 20):
        report = {"stolen": lost[first : first + 20], "from": "2022-02-24T00:00:00Z"}
        call(STAFF, "thefts", report, 201)

    since = add(SYSTEM, "burner", "phone", ["stolen"], "+380501111111")["at"]

    # The intruder fills the history with the largest changes that are allowed.
    proofs = ["stolen"]
    for n in range(4, 19):
        add(SYSTEM, f"device-{n}", "device", ["stolen"])
        proofs.append(f"device-{n}")

    def large(kind, n):
        return dict(id=f"{n:064}", kind=kind, proofs=proofs, detail="x" * 500)

    def refusal(kind):
        return call(SYSTEM, "credentials", large(kind, MAX_CHANGES), 409)["error"]

    add_all([large("device", n) for n in range(19, MAX_ACTIVE + 1)])
    assert refusal("device") == "too_many_active"
    add_all([large("address", n) for n in range(MAX_ACTIVE + 1, MAX_CHANGES - EARLIER_THEFTS - 2)])

    # The quota doesn't count a sheet that's used up, and doesn't stop one, even if it's inactive.
    def use_up(id, status):
        return call(SYSTEM, f"credentials/{id}/revocations", {"used_up": True}, status)

    add(SYSTEM, "sheet-1", "recovery_codes", ["stolen"])
    use_up("sheet-1", 201)
    add(SYSTEM, "sheet-2", "recovery_codes", ["stolen"])
    assert refusal("address") == "history_full"
    call(SYSTEM, "credentials/sheet-2/revocations", {"proofs": ["stolen"]}, 201)
    use_up("sheet-2", 201)
    assert use_up("sheet-2", 409)["error"] == "already_ended"
    assert refusal("address") == "history_full"

    # Her quotas don't hold up another customer, and his report gives her no room.
    for id, kind, proof in [("passport", "identity_document", []), ("his", "session", ["passport"])]:
        call(STAFF, "credentials", dict(id=id, kind=kind, proofs=proof), 201, "taras")
    his = call(STAFF, "thefts", {"stolen": ["passport"], "from": since}, 201, "taras")
    assert his["outcome"]["undone_changes"] == [1]
    assert refusal("address") == "history_full"

    # A credential can still be revoked, once.
    call(SYSTEM, "credentials/device-4/revocations", {"proofs": ["stolen"]}, 201)
    call(SYSTEM, "credentials/device-4/revocations", {"proofs": ["stolen"]}, 409)

    assert len(timed("credentials")["active"]) == MAX_ACTIVE
    timed("history?limit=500")
    timed("sign-in")
    previews = timed("preview?stolen=stolen" + f"&from={since}" * 10)["previews"]
    outcome = timed("thefts", {"stolen": ["stolen"], "from": since})["outcome"]
    assert outcome == previews[9]["outcome"] and len(outcome["removed"]) == MAX_ACTIVE - 1
    page = timed("thefts")
    while page["next"]:
        page = call(STAFF, f"thefts?cursor={page['next']}", None, 200)
    assert page["reports"][-1]["outcome"] == outcome

    server.kill()
    server.wait()
    server = start()
    assert [each["id"] for each in timed("credentials")["active"]] == ["passport", "phone"]
    add(STAFF, "fresh", "session", ["passport"])  # The report has made room.
    server.terminate()
    assert server.wait(30) == 0, "the server didn't stop cleanly"
finally:
    server.kill()

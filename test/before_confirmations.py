#!/usr/bin/env python3
"""Opens data that was saved before additions confirmed anything.

The build of commit 38600bd wrote before_confirmations.tar.gz. In it, an intruder added `sim` again
as `sim2` with `s1`. Olena signed in with that as `s2`, added `laptop` and revoked `tablet`, in
change 8. Then staff reported `s1`, which undid all of that.
"""
from client import HER_NUMBER, SYSTEM, Customer, Server, lists

olena = Customer("olena")


def summary(outcome):
    return (*lists(outcome, "removed", "restored", "active", "exposed"), outcome["undone_changes"])


with Server("before_confirmations.tar.gz"):
    active = "passport pw sim tablet"
    assert olena.active() == active.split()
    [report] = olena.get("thefts")["reports"]
    expected = ("s1 sim2 s2 laptop", "sim tablet", active, "pw sim", [5, 6, 7, 8])
    assert summary(report["outcome"]) == expected

    last = olena.get("history")["changes"][0]
    assert last["number"] == 8 and last["is_undone"]
    outcome = olena.preview("tablet", last["at"])
    assert summary(outcome) == ("tablet", "", "passport pw sim", "pw sim", [])

    # A new addition confirms an old one. So s4 is kept, though all that opened it is exposed.
    olena.add(SYSTEM, "s3", "session", ["tablet"])
    since = olena.add(SYSTEM, "sim3", "phone", ["s3"], HER_NUMBER)["at"]
    olena.add(SYSTEM, "s4", "session", ["pw", "sim3"])
    outcome = olena.preview("s3", since)
    assert summary(outcome) == ("s3 sim3", "sim", f"{active} s4", "pw sim s4", [10])

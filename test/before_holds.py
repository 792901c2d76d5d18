#!/usr/bin/env python3
"""Opens data that was saved before there were holds.

The build of commit 14529d9 wrote before_holds.tar.gz. In it, an intruder signed in with `pw` and
`sim` as `s2`, and added `theirs` and `burner`. Then staff reported `s2` from its own addition.
"""
from client import SYSTEM, Customer, Server, lists

olena = Customer("olena")

with Server("before_holds.tar.gz"):
    active = "passport pw sim s1 tablet"
    assert lists(olena.get("credentials", SYSTEM), "active", "held") == [active, ""]
    assert olena.get("holds")["holds"] == []
    [report] = olena.get("thefts")["reports"]
    assert lists(report["outcome"], "removed", "restored") == ["s2 theirs burner", "sim"]
    assert lists(report["outcome"], "active", "held", "exposed") == [active, "", ""]

    outcome = olena.report(["s2"], report["stolen"][0]["from"], hold_exposed=True)["outcome"]
    assert lists(outcome, "removed", "restored") == ["", ""] and outcome["undone_changes"] == []
    assert lists(outcome, "active", "held", "exposed") == ["passport s1 tablet", "pw sim", "pw sim"]

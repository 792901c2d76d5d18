#!/usr/bin/env python3
"""Opens data that was saved before there were holds.

The build of commit 14529d9 wrote before_holds.tar.gz. In it, an intruder signed in with `pw` and
`sim` as `s2`, and added `theirs` and `burner`. Then staff reported `s2` from its own addition.
"""
import pathlib, subprocess
from client import STAFF, SYSTEM, call, start


def ids(reply, *lists):
    return [" ".join(each["id"] for each in reply[name]) for name in lists]


subprocess.run(["tar", "-xzf", pathlib.Path(__file__).with_name("before_holds.tar.gz")], check=True)
server = start()
try:
    active = "passport pw sim s1 tablet"
    assert ids(call(SYSTEM, "credentials", None, 200), "active", "held") == [active, ""]
    assert call(STAFF, "holds", None, 200)["holds"] == []
    [report] = call(STAFF, "thefts", None, 200)["reports"]
    assert ids(report["outcome"], "removed", "restored") == ["s2 theirs burner", "sim"]
    assert ids(report["outcome"], "active", "held", "exposed") == [active, "", ""]

    again = {"stolen": ["s2"], "from": report["stolen"][0]["from"], "hold_exposed": True}
    outcome = call(STAFF, "thefts", again, 201)["outcome"]
    assert ids(outcome, "removed", "restored") == ["", ""] and outcome["undone_changes"] == []
    assert ids(outcome, "active", "held", "exposed") == ["passport s1 tablet", "pw sim", "pw sim"]
finally:
    server.kill()

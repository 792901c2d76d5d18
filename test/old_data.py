#!/usr/bin/env python3
"""Opens data that was saved before additions confirmed anything.

The build of commit 38600bd wrote old_data.tar.gz. In it, an intruder added `sim` again as `sim2`
with `s1`. Olena signed in with that as `s2`, added `laptop` and revoked `tablet`, in change 8. Then
staff reported `s1`, which undid all of that.
"""
import pathlib, subprocess
from client import STAFF, SYSTEM, add, call, start


def ids(credentials):
    return " ".join(each["id"] for each in credentials)


def summary(outcome):
    lists = [ids(outcome[name]) for name in ["removed", "restored", "active", "exposed"]]
    return (*lists, outcome["undone_changes"])


def preview(stolen, since):
    reply = call(STAFF, f"preview?stolen={stolen}&from={since}", None, 200)
    return summary(reply["previews"][0]["outcome"])


subprocess.run(["tar", "-xzf", pathlib.Path(__file__).with_name("old_data.tar.gz")], check=True)
server = start()
try:
    active = "passport pw sim tablet"
    assert ids(call(SYSTEM, "credentials", None, 200)["active"]) == active
    [report] = call(STAFF, "thefts", None, 200)["reports"]
    expected = ("s1 sim2 s2 laptop", "sim tablet", active, "pw sim", [5, 6, 7, 8])
    assert summary(report["outcome"]) == expected

    last = call(STAFF, "history", None, 200)["changes"][0]
    assert last["number"] == 8 and last["is_undone"]
    assert preview("tablet", last["at"]) == ("tablet", "", "passport pw sim", "pw sim", [])

    # A new addition confirms an old one. So s4 is kept, though all that opened it is exposed.
    add(SYSTEM, "s3", "session", ["tablet"])
    since = add(SYSTEM, "sim3", "phone", ["s3"], "+380671234567")["at"]
    add(SYSTEM, "s4", "session", ["pw", "sim3"])
    assert preview("s3", since) == ("s3 sim3", "sim", f"{active} s4", "pw sim s4", [10])
finally:
    server.kill()

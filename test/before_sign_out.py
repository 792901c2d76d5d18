#!/usr/bin/env python3
"""Opens data that was saved before revoking a device ended its sessions.

The build of commit 8435691 wrote before_sign_out.tar.gz. In it, Olena signed in on `tablet` as
`t1`, and then revoked `tablet` with `s1`, in change 6.
"""
from client import Customer, Server, ids

olena = Customer("olena")


def check_active(expected):
    """The list comes from the table of working credentials, and a preview from the history."""
    assert olena.active() == ["passport", *expected]
    last = olena.get("history")["changes"][0]["at"]
    assert ids(olena.preview("passport", last)["active"]) == expected


def ended_in_history():
    return [each["ended_sessions"] for each in olena.get("history")["changes"]]


with Server("before_sign_out.tar.gz") as server:
    check_active(["pw", "sim", "s1", "t1"])
    assert ended_in_history() == [[]] * 7

    again = olena.revoke("tablet", proofs=["s1"])
    assert again["number"] == 7 and again["ended_sessions"] == ["t1"]

    server.kill_and_restart()
    check_active(["pw", "sim", "s1"])
    assert ended_in_history() == [["t1"]] + [[]] * 7

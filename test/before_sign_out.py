#!/usr/bin/env python3
"""Opens data that was saved before revoking a device ended its sessions.

The build of commit 8435691 wrote before_sign_out.tar.gz. In it, Olena signed in on `tablet` as
`t1`, and then revoked `tablet` with `s1`, in change 6.
"""
import pathlib, subprocess
from client import STAFF, SYSTEM, call, start


def ids(credentials):
    return " ".join(each["id"] for each in credentials)


def check_active(expected):
    """The list comes from the table of active credentials, and a preview from the history."""
    assert ids(call(SYSTEM, "credentials", None, 200)["active"]) == f"passport {expected}"
    last = call(STAFF, "history", None, 200)["changes"][0]["at"]
    reply = call(STAFF, f"preview?stolen=passport&from={last}", None, 200)
    assert ids(reply["previews"][0]["outcome"]["active"]) == expected


def ended_in_history():
    return [each["ended_sessions"] for each in call(STAFF, "history", None, 200)["changes"]]


archive = pathlib.Path(__file__).with_name("before_sign_out.tar.gz")
subprocess.run(["tar", "-xzf", archive], check=True)
server = start()
try:
    check_active("pw sim s1 t1")
    assert ended_in_history() == [[]] * 7

    again = call(SYSTEM, "credentials/tablet/revocations", {"proofs": ["s1"]}, 201)
    assert again["number"] == 7 and again["ended_sessions"] == ["t1"]

    server.kill()
    server.wait()
    server = start()
    check_active("pw sim s1")
    assert ended_in_history() == [["t1"]] + [[]] * 7
finally:
    server.kill()

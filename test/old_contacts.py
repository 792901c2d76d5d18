#!/usr/bin/env python3
"""Adds contacts again that an early build saved, when it compared them in another way.

The build of commit 246119b wrote old_contacts.tar.gz. For each text below it has four customers,
such as greek-1, with `passport`, `pw`, `sim`, `s1`, `tablet`, `t1` and that text as `c1`.

The build of commit 5bd6e35 opened that, and wrote old_contacts_held.tar.gz. There `c2` has the same
text, and was taken for another contact:
1. Staff held `c1`.
2. `c2` was added, and staff held both.
3. `c2` was added, and then displaced.
4. `c2` was added with `s1`, and a report of that restored `c1`.
"""
import pathlib, shutil, subprocess
from client import STAFF, SYSTEM, call, start

TEXTS = {
    "greek": ("email", "οδυσσέας@example.gr"),
    "decomposed": ("email", "андріи\u0306@пошта.укр"),
    "spaced": ("address", "Київ, вул.\u00a0Хрещатик, 1"),
}


class Customer:
    def __init__(self, name, kind, text):
        self.name, self.kind, self.text = name, kind, text

    def get(self, path):
        return call(STAFF, path, None, 200, self.name)

    def post(self, path, status=201, **body):
        return call(STAFF, path, body, status, self.name)

    def add(self, id, kind, proofs, detail=None, status=201):
        body = dict(id=id, kind=kind, proofs=proofs, detail=detail)
        return call(SYSTEM, "credentials", body, status, self.name)

    def add_again(self, id, proof="s1", status=201):
        return self.add(id, self.kind, [proof], self.text, status)

    def report(self, stolen, since, status=201):
        return self.post("thefts", status, stolen=[stolen], **{"from": since["at"]})


def unwound(report):
    outcome = report["outcome"]
    lists = [" ".join(each["id"] for each in outcome[name]) for name in ["removed", "restored"]]
    return (*lists, outcome["undone_changes"])


def check_old_contacts(first, second, third, fourth):
    first.add_again("c2")
    assert first.report("c1", first.add("z", "device", ["t1"]), 422)["error"] == "old_id"

    second.post("holds", ids=["c1"])
    assert second.add_again("c2", status=409)["error"] == "on_hold"

    since = third.add_again("c2")
    third.post("credentials/c2/revocations", proofs=["t1"])
    assert unwound(third.report("s1", since)) == ("s1", "", [7])

    if fourth.kind == "email":
        since = fourth.add_again("c2")
        fourth.add("pw2", "password", ["sim", "c2"])
        assert unwound(fourth.report("s1", since)) == ("s1 c2", "c1", [7])
        assert fourth.get("credentials/pw2")["is_active"]


def check_held_contacts(first, second, third, fourth):
    assert first.get("credentials/c1")["is_held"]
    assert first.get("history")["changes"][0]["detail"] == first.text
    assert first.add_again("c2", status=409)["error"] == "on_hold"
    first.post("releases", ids=["c1"])
    assert first.get("credentials/c1")["is_active"]
    first.add_again("c2")

    # A hold on either id stops another.
    for released, held in [("c1", "c2"), ("c2", "c1")]:
        second.post("holds", ids=[held])
        second.post("releases", ids=[released])
        assert second.add_again("c3", status=409)["error"] == "on_hold"

    # Otherwise it goes with the later id, unless the earlier one is active.
    third.add_again("c3")
    assert third.report("c2", third.add("z", "device", ["t1"]), 422)["error"] == "old_id"
    fourth.add_again("c3", "t1")
    assert fourth.report("c1", fourth.add("z", "device", ["t1"]), 422)["error"] == "old_id"


def check(archive, check_customers):
    subprocess.run(["tar", "-xzf", pathlib.Path(__file__).with_name(archive)], check=True)
    server = start()
    try:
        for name, (kind, text) in TEXTS.items():
            check_customers(*[Customer(f"{name}-{n}", kind, text) for n in range(1, 5)])
    finally:
        server.kill()
        server.wait()
    shutil.rmtree("data")


check("old_contacts.tar.gz", check_old_contacts)
check("old_contacts_held.tar.gz", check_held_contacts)

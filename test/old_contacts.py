#!/usr/bin/env python3
"""Adds contacts again that an early build saved, when it compared them in another way.

The build of commit 246119b wrote old_contacts.tar.gz. For each text below it has four customers,
such as greek-1, with `passport`, `pw`, `sim`, `s1`, `tablet`, `t1` and that text as `c1`.

The build of commit 5bd6e35 opened that, and wrote old_contacts_held.tar.gz. There `c2` has the same
text, and was taken for another contact:
1. Staff held `c1`.
2. `c2` was added, and staff held both.
3. `c2` was added, and then displaced.
4. `c2` was added with `s1`, and a report of that restored `c1`.
"""
from client import SYSTEM, Customer, Server, lists

TEXTS = {
    "greek": ("email", "οδυσσέας@example.gr"),
    "decomposed": ("email", "андріи\u0306@пошта.укр"),
    "spaced": ("address", "Київ, вул.\u00a0Хрещатик, 1"),
}


class CustomerWithContact(Customer):
    def __init__(self, name, kind, text):
        super().__init__(name)
        self.kind, self.text = kind, text

    def add_again(self, id, proof="s1", status=201):
        return self.add(SYSTEM, id, self.kind, [proof], self.text, status)

    def has_later_id(self, id):
        """Whether a report of this id from now on is refused, for leaving out a later one."""
        since = self.add(SYSTEM, "z", "device", ["t1"])["at"]
        return self.report([id], since, 422)["error"] == "old_id"


def unwound(report):
    outcome = report["outcome"]
    return (*lists(outcome, "removed", "restored"), outcome["undone_changes"])


def check_old_contacts(first, second, third, fourth):
    first.add_again("c2")
    assert first.has_later_id("c1")

    second.post("holds", {"ids": ["c1"]})
    assert second.add_again("c2", status=409)["error"] == "on_hold"

    since = third.add_again("c2")["at"]
    third.revoke("c2", proofs=["t1"])
    assert unwound(third.report(["s1"], since)) == ("s1", "", [7])

    if fourth.kind == "email":
        since = fourth.add_again("c2")["at"]
        fourth.add(SYSTEM, "pw2", "password", ["sim", "c2"])
        assert unwound(fourth.report(["s1"], since)) == ("s1 c2", "c1", [7])
        assert fourth.get("credentials/pw2")["is_active"]


def check_held_contacts(first, second, third, fourth):
    assert first.get("credentials/c1")["is_held"]
    assert first.get("history")["changes"][0]["detail"] == first.text
    assert first.add_again("c2", status=409)["error"] == "on_hold"
    first.post("releases", {"ids": ["c1"]})
    assert first.get("credentials/c1")["is_active"]
    first.add_again("c2")

    # A hold on either id stops another.
    for released, held in [("c1", "c2"), ("c2", "c1")]:
        second.post("holds", {"ids": [held]})
        second.post("releases", {"ids": [released]})
        assert second.add_again("c3", status=409)["error"] == "on_hold"

    # Otherwise it goes with the later id, unless the earlier one is active.
    third.add_again("c3")
    assert third.has_later_id("c2")
    fourth.add_again("c3", "t1")
    assert fourth.has_later_id("c1")


def check(archive, check_customers):
    with Server(archive):
        for name, (kind, text) in TEXTS.items():
            check_customers(*[CustomerWithContact(f"{name}-{n}", kind, text) for n in range(1, 5)])


check("old_contacts.tar.gz", check_old_contacts)
check("old_contacts_held.tar.gz", check_held_contacts)

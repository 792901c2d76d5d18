#!/usr/bin/env python3
"""One system sends over 100,000 writes in a day, each with an Idempotency-Key of its own."""
from client import HER_NUMBER, STAFF, SYSTEM, Customer, Server

olena, taras = Customer("olena"), Customer("taras")


def address(n):
    return dict(id=f"home-{n}", kind="address", detail=f"Rynok {n}", proofs=["s1"])


def her_first_write():
    return olena.add(SYSTEM, **address(0), key="first")


def his_last_write():
    return taras.revoke("s1", key="last")


def last_number(customer):
    return customer.get("history?limit=1")["changes"][0]["number"]


with Server() as server:
    for customer in [olena, taras]:
        customer.add(STAFF, "passport", "identity_document", [])
        customer.add(STAFF, "pw", "password", ["passport"])
        customer.add(STAFF, "sim", "phone", ["passport"], HER_NUMBER)
        customer.add(STAFF, "s1", "session", ["pw", "sim"])
        customer.add(STAFF, "tablet", "device", ["s1"])
        customer.add(STAFF, "t1", "session", ["tablet"])

    first = her_first_write()
    olena.add_all([address(n) for n in range(1, 99_990)], with_keys=True)
    for n in range(20):
        taras.add(SYSTEM, f"session-{n}", "session", ["pw", "sim"], key=f"sign-in-{n}")
    taras.revoke("tablet", key="lost", proofs=["s1"])
    last = his_last_write()

    server.kill_and_restart()
    assert her_first_write() == first and his_last_write() == last
    assert (last_number(olena), last_number(taras)) == (99_995, 27)

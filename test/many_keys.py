#!/usr/bin/env python3
"""One system sends over 100,000 writes in a day, each with an Idempotency-Key of its own."""
from client import STAFF, SYSTEM, add_all, call, start

ENROLLMENT = [
    dict(id="passport", kind="identity_document"),
    dict(id="pw", kind="password", proofs=["passport"]),
    dict(id="sim", kind="phone", detail="+380671234567", proofs=["passport"]),
    dict(id="s1", kind="session", proofs=["pw", "sim"]),
    dict(id="tablet", kind="device", proofs=["s1"]),
    dict(id="t1", kind="session", proofs=["tablet"]),
]


def address(n):
    return dict(id=f"home-{n}", kind="address", detail=f"Rynok {n}", proofs=["s1"])


def her_first_write():
    return call(SYSTEM, "credentials", address(0), 201, key="first")


def his_last_write():
    return call(SYSTEM, "credentials/s1/revocations", {}, 201, "taras", key="last")


def last_number(customer):
    return call(STAFF, "history?limit=1", None, 200, customer)["changes"][0]["number"]


server = start()
try:
    for customer in ["olena", "taras"]:
        for body in ENROLLMENT:
            call(STAFF, "credentials", body, 201, customer)

    first = her_first_write()
    add_all([address(n) for n in range(1, 99_990)], with_keys=True)
    for n in range(20):
        session = dict(id=f"session-{n}", kind="session", proofs=["pw", "sim"])
        call(SYSTEM, "credentials", session, 201, "taras", key=f"sign-in-{n}")
    call(SYSTEM, "credentials/tablet/revocations", {"proofs": ["s1"]}, 201, "taras", key="lost")
    last = his_last_write()

    server.kill()
    server.wait()
    server = start()
    assert her_first_write() == first and his_last_write() == last
    assert (last_number("olena"), last_number("taras")) == (99_995, 27)
finally:
    server.kill()
